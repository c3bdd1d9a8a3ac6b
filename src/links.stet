// Finds the earlier links that a new table would lose. There's no end to the paths that a folder
// rule redirects, but those that no deeper rule tells apart all fare as their folder does.
import ./current { Current }
import ./lists { is_plain }
import ./redirects { Rule, are_writable, is_folder, is_settled }

// These don't end up where their old destinations do. A folder stands for its unlisted paths.
pub data Lost { folders: Set<Text>, pages: Set<Text> }

pub fn Lost.is_empty(self) -> Bool { @folders.is_empty() and @pages.is_empty() }

pub spec fn are_plain(folders: Set<Text>, pages: Set<Text>) -> Bool {
  (every folder in folders { is_folder(folder.bytes) })
    and every page in pages { is_plain(page.bytes) }
}

// Where a visitor ends up. No table that we write takes more redirects than this.
pub fn last_stop(rules: [Rule], path: Str) -> Text {
  proved require are_writable(rules), is_plain(path.bytes)
  claim is_plain(result.bytes)
  claim if is_settled(rules) and is_folder(path.bytes) { is_folder(result.bytes) }

  var at = copy path
  for _ in 0..path.size + 2 {
    invariant is_plain(at.bytes)
    invariant if is_settled(rules) and is_folder(path.bytes) { is_folder(at.bytes) }

    proof redirects.stays_plain(rules, at.bytes)
    at = redirects.resolve(rules, at) else break
  }

  at
}

// Where one redirect takes the folder's unlisted paths, which may be nowhere else.
fn hop(rules: [Rule], folder: Str) -> Text {
  proved require are_writable(rules), is_folder(folder.bytes)
  claim is_folder(result.bytes)

  first = rules.find_where(rule => rule.kind == :folder and rule.matches(folder)) else return folder
  target = rules[first].target else return folder
  proof redirects.moves_to_plain(folder.bytes, rules[first].source.bytes, target.bytes)
  target + folder[rules[first].source.size..]
}

// A folder whose visitors haven't met by then counts as lost, which keeps the search finite.
const max_hops = 3

fn trail(rules: [Rule], folder: Str) -> List<Text> {
  proved require are_writable(rules), is_folder(folder.bytes)
  claim every place in result { is_folder(place.bytes) }

  var places: List<Text> = [folder]
  for done in 0..max_hops {
    invariant every place in places { is_folder(place.bytes) }

    places.push(hop(rules, places[done]))
  }

  places
}

// The folders that visitors to `one` and to `other` pass through before they meet, if they do.
fn before_meeting(rules: [Rule], one: Str, other: Str) -> List<Text>? {
  proved require are_writable(rules), is_folder(one.bytes), is_folder(other.bytes)
  claim if result is some(places) {
    every place in places { is_folder(place.bytes) }
  }

  (first, second) = (trail(rules, one), trail(rules, other))
  for i, place in first {
    if second.find(place) is some(j) { return first[..i] + second[..j] }
  }

  none
}

// The subfolders and pages that have to be looked at separately.
data Suspects { folders: Set<Text> = Set(), pages: Set<Text> = Set() }

// Paths in `folder` pass through `place`, where a deeper rule may send some of them another way.
fn Suspects.add(edit self, rules: [Rule], folder: Str, place: Str) {
  proved require are_writable(rules), is_folder(folder.bytes), is_folder(place.bytes)
  proved require are_plain(@folders, @pages)
  claim are_plain(@folders, @pages)

  for rule in rules {
    invariant are_plain(@folders, @pages)

    rest = rule.source.strip_prefix(place) else continue
    proof redirects.moves_to_plain(rule.source.bytes, place.bytes, folder.bytes)
    if rule.kind == :page {
      @pages.add(folder + rest)
    } else if rest.find('/') is some(slash) {
      @folders.add(folder + rest[..slash + 1])
    }
  }
}

// Returns none if the folder itself is lost.
fn suspects_in(now: Current, rules: [Rule], folder: Str) -> Suspects? {
  proved require are_writable(rules), is_folder(folder.bytes)
  claim if result is some(found) { are_plain(found.folders, found.pages) }

  proof redirects.stays_plain(now.folders, folder.bytes)
  var suspects = Suspects {}
  suspects.add(now.folders, folder, folder)
  if redirects.resolve(now.folders, folder) is some(next) {
    for place in try before_meeting(rules, folder, next) {
      invariant are_plain(suspects.folders, suspects.pages)

      suspects.add(rules, folder, place)
    }
  }

  suspects
}

fn is_lost(now: Current, named: Set<Text>, rules: [Rule], page: Str) -> Bool {
  proved require are_writable(rules), is_plain(page.bytes)

  not named.has(page)
    and now.resolve(page) is some(next)
    and last_stop(rules, page) != last_stop(rules, next)
}

// `named` has the pages on the lists, which go where those say. Nothing is reported from inside a
// lost folder, apart from the current table's own pages.
pub fn lost(now: Current, named: Set<Text>, rules: [Rule]) -> Lost {
  proved require are_writable(rules)
  claim are_plain(result.folders, result.pages)

  var folders = Set<Text>(), pages = Set.of(now.moves.keys()), waiting: List<Text> = ["/"]
  while waiting.pop() is some(folder) {
    invariant are_plain(folders, pages) and every each in waiting { is_folder(each.bytes) }

    match suspects_in(now, rules, folder) {
      some(suspects) => {
        waiting.append(suspects.folders.keys())
        pages.add_all(suspects.pages)
      }
      none => folders.add(folder)
    }
  }

  Lost { folders, pages: pages.filter(page => is_lost(now, named, rules, page)) }
}
