part of links

spec fn hop_of(rules: [Rule], folder: [u8]) -> [u8] {
  first =
    rules.find_where(rule => rule.kind == :folder and applies(rule, folder)) else return folder
  target = rules[first].target else return folder
  target.bytes + folder[rules[first].source.size..]
}

spec fn is_trail(rules: [Rule], places: [Text]) -> Bool {
  places.size > 0
    and every i in 1..places.size { places[i].bytes == hop_of(rules, places[i - 1].bytes) }
}

// No rule tells `place + rest` apart from the other unlisted paths in `place`.
spec fn is_clear(rules: [Rule], place: [u8], rest: [u8]) -> Bool {
  every rule in rules {
    if applies(rule, place + rest) { rule.kind == :folder and applies(rule, place) }
  }
}

spec fn are_clear(rules: [Rule], places: [Text], rest: [u8]) -> Bool {
  every place in places { is_clear(rules, place.bytes, rest) }
}

// Paths of the same name in the two folders end alike, unless a rule in `places` parts them.
spec fn go_together(rules: [Rule], one: Str, other: Str, places: [Text]) -> Bool {
  every path: Text, next: Text {
    if path.starts_with(one)
        and next.bytes == other.bytes + path.bytes[one.size..]
        and are_clear(rules, places, path.bytes[one.size..]) {
      end_alike(rules, path, next)
    }
  }
}

spec fn folder_link_is_kept(earlier: [Rule], rules: [Rule], path: Str) -> Bool {
  every next: Text {
    if redirects.redirect(earlier, path.bytes) == next.bytes { end_alike(rules, path, next) }
  }
}

spec fn Suspects.match_path(self, path: Str) -> Bool {
  @pages.has(path) or any folder in @folders { path.starts_with(folder) }
}

spec fn Suspects.are_below(self, folder: Str) -> Bool {
  every subfolder in @folders { subfolder.size > folder.size }
}

spec fn Suspects.has_all_of(self, other: Suspects) -> Bool {
  (every folder in other.folders { @folders.has(folder) })
    and every page in other.pages { @pages.has(page) }
}

proof fn goes_with_folder(folder_rules: [Rule], folder: [u8], rest: [u8]) {
  require is_settled(folder_rules), is_clear(folder_rules, folder, rest)
  claim match redirects.redirect(folder_rules, folder) {
    some(next) => redirects.redirect(folder_rules, folder + rest) == next + rest
    none => redirects.redirect(folder_rules, folder + rest) is none
  }
}

proof fn takes_one_hop(rules: [Rule], place: [u8], rest: [u8]) {
  require is_clear(rules, place, rest)
  claim after(rules, place + rest, 1) == hop_of(rules, place) + rest
}

proof fn hops_add_up(rules: [Rule], path: [u8], first: Int, second: Int) {
  require first >= 0, second >= 0
  claim after(rules, after(rules, path, first), second) == after(rules, path, first + second)
  decreases first

  if first > 0 and redirects.redirect(rules, path) is some(next) {
    hops_add_up(rules, next, first - 1, second)
  }
}

proof fn goes_no_further(rules: [Rule], path: [u8], hops: Int, more: Int) {
  require redirects.stops_within(rules, path, hops), more >= hops
  claim after(rules, path, more) == after(rules, path, hops)
  decreases hops

  if hops > 0 and redirects.redirect(rules, path) is some(next) {
    goes_no_further(rules, next, hops - 1, more - 1)
  }
}

// After `hops` places that are clear, a path is where its folder is, and ends up where that path
// does.
proof fn follows_trail(rules: [Rule], places: [Text], rest: [u8], hops: Int) {
  require is_trail(rules, places), 0 <= hops < places.size
  require every i in 0..hops { is_clear(rules, places[i].bytes, rest) }
  claim after(rules, places[0].bytes + rest, hops) == places[hops].bytes + rest
  decreases hops

  if hops > 0 {
    follows_trail(rules, places, rest, hops - 1)
    takes_one_hop(rules, places[hops - 1].bytes, rest)
    hops_add_up(rules, places[0].bytes + rest, hops - 1, 1)
  }
}

proof fn meeting_ends_alike(rules: [Rule], one: Text, other: Text, i: Int, j: Int) {
  require always_stop(rules), i >= 0, j >= 0
  require after(rules, one.bytes, i) == after(rules, other.bytes, j)
  claim end_alike(rules, one, other)

  enough = one.size + other.size + 2
  hops_add_up(rules, one.bytes, i, enough)
  hops_add_up(rules, other.bytes, j, enough)
  goes_no_further(rules, one.bytes, one.size + 2, i + enough)
  goes_no_further(rules, other.bytes, other.size + 2, j + enough)
}

proof fn trails_meet(rules: [Rule], first: [Text], second: [Text], i: Int, j: Int) {
  require always_stop(rules), is_trail(rules, first), is_trail(rules, second)
  require 0 <= i < first.size, 0 <= j < second.size, first[i] == second[j]
  claim go_together(rules, first[0], second[0], first[..i] + second[..j])

  places = first[..i] + second[..j]
  prove every path: Text, next: Text {
    if path.starts_with(first[0])
        and next.bytes == second[0].bytes + path.bytes[first[0].size..]
        and are_clear(rules, places, path.bytes[first[0].size..]) {
      end_alike(rules, path, next)
    }
  } by {
    rest = path.bytes[first[0].size..]
    follows_trail(rules, first, rest, i)
    follows_trail(rules, second, rest, j)
    meeting_ends_alike(rules, path, next, i, j)
  }
}

// More redirects than any path takes.
const plenty = 1 << 60

// Each path in `folder` ends up where the path of the same name in `place` does.
spec fn all_reach(rules: [Rule], folder: [u8], place: [u8]) -> Bool {
  every path: Text {
    if folder.is_prefix_of(path.bytes) {
      after(rules, path.bytes, path.size + 2)
        == after(rules, place + path.bytes[folder.size..], plenty)
    }
  }
}

spec fn are_none_inside(rules: [Rule], folder: [u8]) -> Bool {
  every rule in rules { not lookup.is_inside(rule, folder) }
}

proof fn reaches_fork(rules: [Rule], places: [Text], hops: Int) {
  require always_stop(rules), is_trail(rules, places), 0 <= hops < places.size
  require every i in 0..hops {
    is_folder(places[i].bytes) and are_none_inside(rules, places[i].bytes)
  }

  claim all_reach(rules, places[0].bytes, places[hops].bytes)

  prove every path: Text {
    if places[0].bytes.is_prefix_of(path.bytes) {
      after(rules, path.bytes, path.size + 2)
        == after(rules, places[hops].bytes + path.bytes[places[0].size..], plenty)
    }
  } by {
    rest = path.bytes[places[0].size..]

    follows_trail(rules, places, rest, hops)
    hops_add_up(rules, path.bytes, hops, plenty)
    goes_no_further(rules, path.bytes, path.size + 2, hops + plenty)
  }
}

// Where the route's earlier rule sends a path that it matches.
spec fn sent_by(rule: Rule, path: [u8]) -> [u8] {
  target = rule.target else return path
  if rule.source.size <= path.size { target.bytes + path[rule.source.size..] } else { path }
}

spec fn has_route(earlier: [Rule], rules: [Rule], folder: Str, route: Route) -> Bool {
  opaque
  is_folder(folder.bytes)
    and are_none_inside(earlier, folder.bytes)
    and 0 <= route.earlier_rule < earlier.size
    and applies(earlier[route.earlier_rule], folder.bytes)
    and earlier[route.earlier_rule].target is not none
    and redirects.redirect(earlier, folder.bytes)
      == sent_by(earlier[route.earlier_rule], folder.bytes)
    and all_reach(rules, folder.bytes, route.link_fork.bytes)
    and all_reach(
      rules,
      sent_by(earlier[route.earlier_rule], folder.bytes),
      route.destination_fork.bytes,
    )
}

// A path and its old destination end up where their names at the route's forks do.
proof fn takes_route(earlier: [Rule], rules: [Rule], route: Route, folder: Str, path: Text) {
  require is_settled(earlier), has_route(earlier, rules, folder, route), path.starts_with(folder)
  claim 0 <= route.earlier_rule < earlier.size
  claim applies(earlier[route.earlier_rule], folder.bytes)
    and earlier[route.earlier_rule].target is not none
  claim redirects.redirect(earlier, path.bytes) == sent_by(earlier[route.earlier_rule], path.bytes)
  claim after(rules, path.bytes, path.size + 2)
    == after(rules, route.link_fork.bytes + path.bytes[folder.size..], plenty)
  claim every next: Text {
    if redirects.redirect(earlier, path.bytes) == next.bytes {
      after(rules, next.bytes, next.size + 2)
        == after(rules, route.destination_fork.bytes + path.bytes[folder.size..], plenty)
    }
  }

  rest = path.bytes[folder.size..]
  prove path.bytes == folder.bytes + rest
  goes_with_folder(earlier, folder.bytes, rest)
  destination = sent_by(earlier[route.earlier_rule], folder.bytes)
  prove redirects.redirect(earlier, path.bytes) == destination + rest
}

proof fn link_ends_alike(earlier: [Rule], rules: [Rule], path: Text, next: Text) {
  require folder_link_is_kept(earlier, rules, path),
    redirects.redirect(earlier, path.bytes) == next.bytes
  claim end_alike(rules, path, next)
}

proof fn twins_fare_alike(
  earlier: [Rule],
  rules: [Rule],
  route: Route,
  twin: Str,
  twin_path: Text,
  folder: Str,
  path: Text,
) {
  require is_settled(earlier), are_writable(earlier), twin.size <= folder.size
  require has_route(earlier, rules, twin, route), has_route(earlier, rules, folder, route)
  require path.starts_with(folder),
    twin_path.starts_with(twin),
    twin_path.bytes[twin.size..] == path.bytes[folder.size..]
  require folder_link_is_kept(earlier, rules, twin_path)
  claim folder_link_is_kept(earlier, rules, path)

  takes_route(earlier, rules, route, folder, path)
  takes_route(earlier, rules, route, twin, twin_path)
  rule = earlier[route.earlier_rule]
  prove every next: Text {
    if redirects.redirect(earlier, path.bytes) == next.bytes { end_alike(rules, path, next) }
  } by {
    if rule.target is some(target) {
      twin_next: Text = target + twin_path[rule.source.size..]
      prove redirects.redirect(earlier, twin_path.bytes) == twin_next.bytes
      prove twin_next.size <= next.size
      link_ends_alike(earlier, rules, twin_path, twin_next)
    }
  }
}

spec fn has_none(folder: Str, pages: [Text]) -> Bool {
  every page in pages { not page.starts_with(folder) }
}

spec fn are_kept_among(earlier: [Rule], rules: [Rule], exempt: [Text], pages: Set<Text>) -> Bool {
  every page in pages {
    exempt.has(page) or folder_link_is_kept(earlier, rules, page)
  }
}

// Each path in the folder is kept, or is to be looked at alone or with a subfolder.
spec fn is_searched(
  earlier: [Rule],
  rules: [Rule],
  pages: Set<Text>,
  queue: [Text],
  folder: Str,
) -> Bool {
  every path: Text {
    if path.starts_with(folder) {
      folder_link_is_kept(earlier, rules, path)
        or pages.has(path)
        or any subfolder in queue { subfolder.size > folder.size and path.starts_with(subfolder) }
    }
  }
}

spec fn has_twin(earlier: [Rule], rules: [Rule], searched: Map<Route, Text>, folder: Str) -> Bool {
  any route, twin in searched {
    twin.size <= folder.size and has_route(earlier, rules, folder, route)
  }
}

// What's known once the search has ended with no folder lost, and the pages have been checked.
spec fn is_finished(
  earlier: [Rule],
  rules: [Rule],
  exempt: [Text],
  pages: Set<Text>,
  queue: [Text],
  searched: Map<Route, Text>,
) -> Bool {
  is_settled(earlier)
    and are_writable(earlier)
    and are_kept_among(earlier, rules, exempt, pages)
    and (every route, twin in searched {
      has_route(earlier, rules, twin, route)
        and has_none(twin, exempt)
        and is_searched(earlier, rules, pages, queue, twin)
    })
    and every folder in queue {
      is_folder(folder.bytes)
        and (is_searched(earlier, rules, pages, queue, folder)
          or has_twin(earlier, rules, searched, folder))
    }
}

// Each step to a subfolder uses up some of the path, and a step to a twin is followed by one.
proof fn search_is_complete(
  earlier: [Rule],
  rules: [Rule],
  exempt: [Text],
  pages: Set<Text>,
  queue: [Text],
  searched: Map<Route, Text>,
  folder: Text,
  path: Text,
  is_direct: Bool,
) {
  require is_finished(earlier, rules, exempt, pages, queue, searched)
  require path.starts_with(folder), not exempt.has(path)
  require if is_direct {
    is_searched(earlier, rules, pages, queue, folder)
  } else {
    queue.has(folder)
  }

  claim folder_link_is_kept(earlier, rules, path)
  decreases (path.size - folder.size, if is_direct { 0 } else { 1 })

  if is_direct or is_searched(earlier, rules, pages, queue, folder) {
    if queue.first_where(each => each.size > folder.size and path.starts_with(each))
        is some(subfolder) {
      search_is_complete(earlier, rules, exempt, pages, queue, searched, subfolder, path, false)
    }
  } else {
    prove every route, twin in searched {
      if twin.size <= folder.size and has_route(earlier, rules, folder, route) {
        folder_link_is_kept(earlier, rules, path)
      }
    } by {
      twin_path: Text = twin + path[folder.size..]
      search_is_complete(earlier, rules, exempt, pages, queue, searched, twin, twin_path, true)
      twins_fare_alike(earlier, rules, route, twin, twin_path, folder, path)
    }
  }
}
