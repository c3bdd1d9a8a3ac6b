// Finds the earlier links that a new table would lose. There's no end to the paths that a folder
// rule redirects, but those that no deeper rule tells apart all fare as their folder does.
import ./current { Current }
import ./lists { is_plain }
import ./lookup { Lookup }
import ./redirects { Rule, after, always_stop, applies, are_writable, is_folder, is_settled }

part proofs/links

// These don't end up where their old destinations do. A folder stands for its unlisted paths.
pub data Lost { folders: Set<Text>, pages: Set<Text> }

pub fn Lost.is_empty(self) -> Bool { @folders.is_empty() and @pages.is_empty() }

pub spec fn are_folders_and_pages(folders: Set<Text>, pages: Set<Text>) -> Bool {
  (every folder in folders { is_folder(folder.bytes) })
    and every page in pages { is_plain(page.bytes) }
}

pub spec fn end_alike(rules: [Rule], one: Str, other: Str) -> Bool {
  after(rules, one.bytes, one.size + 2) == after(rules, other.bytes, other.size + 2)
}

pub spec fn link_is_kept(now: Current, rules: [Rule], path: Str) -> Bool {
  every next: Text {
    if now.sends(path, next) { end_alike(rules, path, next) }
  }
}

// The links that a new table has to keep. Those are all that the current table has, apart from the
// `overruled` paths, which go where the lists say.
pub data EarlierLinks { now: read Current, overruled: Set<Text> }

pub fn EarlierLinks.has(self, path: Str) -> Bool {
  claim result == (@now.redirects(path) and not @overruled.has(path))

  not @overruled.has(path) and @now.resolve(path) is not none
}

pub spec fn EarlierLinks.are_kept_by(self, rules: [Rule]) -> Bool {
  every path: Text { @overruled.has(path) or link_is_kept(@now, rules, path) }
}

// Where one redirect takes the folder's unlisted paths, which may be nowhere else.
fn hop(new: Lookup, folder: Str) -> Text {
  proved require is_folder(folder.bytes)
  claim is_folder(result.bytes) and result.bytes == hop_of(new.rules, folder.bytes)

  new.folder_rule_for(folder)?.destination(folder) else folder
}

// A folder whose visitors haven't met by then counts as lost, which keeps the search finite.
const max_hops = 3

fn trail(new: Lookup, folder: Str) -> List<Text> {
  proved require is_folder(folder.bytes)
  claim every place in result { is_folder(place.bytes) }
  claim is_trail(new.rules, result) and result[0] == folder

  var places: List<Text> = [folder]
  for done in 0..max_hops { places.push(hop(new, places[done])) }
  places
}

// The folders that visitors to `one` and to `other` pass through before they meet, if they do.
fn before_meeting(new: Lookup, one: Str, other: Str) -> List<Text>? {
  proved require is_folder(one.bytes), is_folder(other.bytes), always_stop(new.rules)
  claim if result is some(places) { go_together(new.rules, one, other, places) }
  claim if result is some(places) {
    every place in places { is_folder(place.bytes) }
  }

  (first, second) = (trail(new, one), trail(new, other))
  for i, place in first {
    if second.find(place) is some(j) {
      proof trails_meet(new.rules, first, second, i, j)
      return first[..i] + second[..j]
    }
  }

  none
}

// The subfolders and pages that have to be looked at separately.
data Suspects { folders: Set<Text> = Set(), pages: Set<Text> = Set() }

// Paths in `folder` pass through `place`, where a deeper rule may send some of them another way.
fn Suspects.add(edit self, table: Lookup, folder: Str, place: Str) {
  proved require is_folder(folder.bytes), is_folder(place.bytes)
  proved require are_folders_and_pages(@folders, @pages)
  claim are_folders_and_pages(@folders, @pages)
  claim @has_all_of(old self)
  claim if (old self).are_below(folder) { @are_below(folder) }
  claim every path: Text {
    if path.starts_with(folder) {
      @match_path(path) or is_clear(table.rules, place.bytes, path.bytes[folder.size..])
    }
  }

  rules = table.rules_inside(place)
  for done, rule in rules {
    invariant are_folders_and_pages(@folders, @pages)
    invariant every path: Text {
      if path.starts_with(folder) {
        @match_path(path) or is_clear(rules[..done], place.bytes, path.bytes[folder.size..])
      }
    }

    rest = rule.source.strip_prefix(place) else continue
    proof redirects.moves_to_plain(rule.source.bytes, place.bytes, folder.bytes)
    if rule.kind == :page {
      @pages.add(folder + rest)
    } else if rest.find('/') is some(slash) {
      @folders.add(folder + rest[..slash + 1])
    }
  }
}

// Returns none if the folder itself is lost. `earlier` has the current table's folder rules.
fn suspects_in(earlier: Lookup, new: Lookup, folder: Str) -> Suspects? {
  proved require is_settled(earlier.rules), is_folder(folder.bytes), always_stop(new.rules)
  claim if result is some(found) {
    are_folders_and_pages(found.folders, found.pages) and found.are_below(folder)
  }

  claim if result is some(found) {
    every path: Text {
      if path.starts_with(folder) {
        found.match_path(path) or folder_link_is_kept(earlier.rules, new.rules, path)
      }
    }
  }

  var suspects = Suspects {}
  suspects.add(earlier, folder, folder)
  next = earlier.resolve(folder) else return suspects

  places = try before_meeting(new, folder, next)
  for done, place in places {
    invariant every path: Text {
      if path.starts_with(folder) and not suspects.match_path(path) {
        is_clear(earlier.rules, folder.bytes, path.bytes[folder.size..])
          and are_clear(new.rules, places[..done], path.bytes[folder.size..])
      }
    }

    suspects.add(new, folder, place)
  }

  prove every path: Text {
    if path.starts_with(folder) and not suspects.match_path(path) {
      folder_link_is_kept(earlier.rules, new.rules, path)
    }
  } by {
    goes_with_folder(earlier.rules, folder.bytes, path.bytes[folder.size..])
  }

  suspects
}

// The first place on the folder's trail where a deeper rule may part its paths, or else the last.
fn first_fork(new: Lookup, folder: Str) -> Text {
  proved require is_folder(folder.bytes), always_stop(new.rules)
  claim all_reach(new.rules, folder.bytes, result.bytes)

  places = trail(new, folder)
  hops = places.find_where(place => new.has_rules_inside(place)) else max_hops
  proof reaches_fork(new.rules, places, hops)
  places[hops]
}

// Two folders with the same route are twins: paths of the same name in them fare alike. That's what
// ends the search with `folder /en/en/ /` and `folder /en/ /`, where /en/en/en/en/ is a twin of
// /en/en/. Each earlier rule has its own routes, since its links are mended separately.
data Route { earlier_rule: Int, link_fork: Text, destination_fork: Text }

// Returns none unless one earlier rule redirects all of the folder.
fn route_of(earlier: Lookup, new: Lookup, folder: Str) -> Route? {
  proved require is_settled(earlier.rules), is_folder(folder.bytes), always_stop(new.rules)
  claim if result is some(route) { has_route(earlier.rules, new.rules, folder, route) }

  if earlier.has_rules_inside(folder) { return none }
  next = try earlier.resolve(folder)
  Route {
    earlier_rule: try earlier.first_folder(folder),
    link_fork: first_fork(new, folder),
    destination_fork: first_fork(new, next),
  }
}

// Returns the folders that are lost, and the pages outside those that may be.
//
// The `exempt` pages needn't go where the earlier folder rules send them, since the lists or a page
// rule decide those. So it looks inside a folder's twins only if the folder has one.
fn search(now: Current, new: Lookup, exempt: [Text]) -> (Set<Text>, Set<Text>) {
  proved require always_stop(new.rules)
  claim are_folders_and_pages(result.0, result.1)
  claim if result.0.is_empty() and are_kept_among(now.folders.rules, new.rules, exempt, result.1) {
    every path: Text {
      if path.starts_with("/") {
        exempt.has(path) or folder_link_is_kept(now.folders.rules, new.rules, path)
      }
    }
  }

  var folders = Set<Text>(), pages = Set<Text>(), searched = Map<Route, Text>()

  // The shallowest folders come first, so that the deeper ones are found to be their twins.
  var queue: List<Text> = ["/"], done = 0
  while done < queue.size {
    invariant 0 <= done <= queue.size and queue.size > 0 and queue[0] == "/"
    invariant are_folders_and_pages(folders, pages)
      and every each in queue { is_folder(each.bytes) }
    invariant every key, twin in searched {
      has_route(now.folders.rules, new.rules, twin, key)
        and has_none(twin, exempt)
        and is_searched(now.folders.rules, new.rules, pages, queue, twin)
    }

    invariant every each in queue[..done] {
      not folders.is_empty()
        or is_searched(now.folders.rules, new.rules, pages, queue, each)
        or has_twin(now.folders.rules, new.rules, searched, each)
    }

    folder = copy queue[done]
    done += 1

    route = route_of(now.folders, new, folder)
    if route is some(key) and searched.get(key) is some(twin) and twin.size <= folder.size {
      continue
    }

    suspects = suspects_in(now.folders, new, folder) else {
      folders.add(folder)
      continue
    }

    queue.append(suspects.folders.keys())
    pages.add_all(suspects.pages)
    if route is some(key) and not exempt.any(page => page.starts_with(folder)) {
      searched[key] = folder
    }
  }

  prove if folders.is_empty() and are_kept_among(now.folders.rules, new.rules, exempt, pages) {
    every path: Text {
      if path.starts_with("/") {
        exempt.has(path) or folder_link_is_kept(now.folders.rules, new.rules, path)
      }
    }
  } by {
    prove every path: Text {
      if path.starts_with("/") {
        exempt.has(path) or folder_link_is_kept(now.folders.rules, new.rules, path)
      }
    } by {
      if not exempt.has(path) {
        search_is_complete(
          now.folders.rules,
          new.rules,
          exempt,
          pages,
          queue,
          searched,
          queue[0],
          path,
          false,
        )
      }
    }
  }

  (folders, pages)
}

fn lost_among(pages: [Text], now: Current, new: Lookup) -> Set<Text> {
  proved require every page in pages { is_plain(page.bytes) }
  claim every page in result { pages.has(page) }
  claim every page in pages { result.has(page) or link_is_kept(now, new.rules, page) }

  var found = Set<Text>()
  for done, page in pages {
    invariant every each in pages[..done] { found.has(each) or link_is_kept(now, new.rules, each) }

    next = now.resolve(page) else continue
    if new.last_stop(page) != new.last_stop(next) { found.add(page) }
  }

  found
}

// Nothing is reported from inside a lost folder, apart from the current table's own pages.
pub fn EarlierLinks.lost_by(self, new: Lookup) -> Lost {
  proved require always_stop(new.rules)
  claim are_folders_and_pages(result.folders, result.pages)
  claim if result.is_empty() { @are_kept_by(new.rules) }

  exempt = @overruled.keys() + @now.moves.keys() + @now.kept.keys()
  (folders, suspects) = search(@now, new, exempt)
  pages = (@now.moves.keys() + suspects.keys()).filter(page => not @overruled.has(page))
  lost_pages = lost_among(pages, @now, new)
  prove every path: Text {
    exempt.has(path) == (@overruled.has(path) or @now.moves.has(path) or @now.kept.has(path))
  }

  prove if lost_pages.is_empty() {
    every page in pages { link_is_kept(@now, new.rules, page) }
  }

  prove if lost_pages.is_empty() {
    are_kept_among(@now.folders.rules, new.rules, exempt, suspects)
  }

  prove if lost_pages.is_empty() and folders.is_empty() {
    every path: Text {
      if not exempt.has(path) { folder_link_is_kept(@now.folders.rules, new.rules, path) }
    }
  }

  Lost { folders, pages: lost_pages }
}

// The folders that are lost, whichever page rules come before these rules.
pub fn lost_folders(now: Current, folders_only: Lookup) -> Set<Text> {
  proved require is_settled(folders_only.rules)
  claim every folder in result { is_folder(folder.bytes) }

  proof redirects.settled_rules_stop(folders_only.rules)
  search(now, folders_only, exempt: []).0
}
