// Finds the earlier links that a new table would lose. There's no end to the paths that a folder
// rule redirects, but those that no deeper rule tells apart all fare as their folder does.
import ./current { Current }
import ./redirects { Rule }

// These don't end up where their old destinations do. A folder stands for its unlisted paths.
pub data Lost { folders: Set<Text>, pages: Set<Text> }

pub fn Lost.is_empty(self) -> Bool { @folders.is_empty() and @pages.is_empty() }

// Where a visitor ends up. No table that we write takes more redirects than this.
pub fn last_stop(rules: [Rule], path: Str) -> Text {
  var at = "{path}"
  for _ in 0..path.size + 2 { at = redirects.resolve(rules, at) else break }
  at
}

// Where one redirect takes the folder's unlisted paths, which may be nowhere else.
fn hop(rules: [Rule], folder: Str) -> Text {
  first = rules.find_where(rule => rule.kind == :folder and rule.matches(folder)) else return folder
  target = rules[first].target else return folder
  target + folder[rules[first].source.size..]
}

// A folder whose visitors haven't met by then counts as lost, which keeps the search finite.
const max_hops = 3

fn trail(rules: [Rule], folder: Str) -> List<Text> {
  var places: List<Text> = [folder]
  for done in 0..max_hops { places.push(hop(rules, places[done])) }
  places
}

// The folders that visitors to `one` and to `other` pass through before they meet, if they do.
fn before_meeting(rules: [Rule], one: Str, other: Str) -> List<Text>? {
  (first, second) = (trail(rules, one), trail(rules, other))
  for i, place in first {
    if second.find(place) is some(j) { return first[..i] + second[..j] }
  }

  none
}

// The subfolders and pages that have to be looked at separately.
data Suspects { folders: Set<Text> = Set(), pages: Set<Text> = Set() }

// Paths in `folder` pass through `place`, where a deeper rule may send some of them another way.
fn Suspects.add(edit self, rules: [Rule], folder: Str, place: Str) {
  for rule in rules {
    rest = rule.source.strip_prefix(place) else continue
    if rule.kind == :page {
      @pages.add(folder + rest)
    } else if rest.find('/') is some(slash) {
      @folders.add(folder + rest[..slash + 1])
    }
  }
}

// Returns none if the folder itself is lost.
fn suspects_in(now: Current, rules: [Rule], folder: Str) -> Suspects? {
  var suspects = Suspects {}
  suspects.add(now.folders, folder, folder)
  if redirects.resolve(now.folders, folder) is some(next) {
    for place in try before_meeting(rules, folder, next) { suspects.add(rules, folder, place) }
  }

  suspects
}

fn is_lost(now: Current, named: Set<Text>, rules: [Rule], page: Str) -> Bool {
  not named.has(page)
    and now.resolve(page) is some(next)
    and last_stop(rules, page) != last_stop(rules, next)
}

// `named` has the pages on the lists, which go where those say. Nothing is reported from inside a
// lost folder, apart from the current table's own pages.
pub fn lost(now: Current, named: Set<Text>, rules: [Rule]) -> Lost {
  var folders = Set<Text>(), pages = Set.of(now.moves.keys()), waiting: List<Text> = ["/"]
  while waiting.pop() is some(folder) {
    match suspects_in(now, rules, folder) {
      some(suspects) => {
        waiting.append(suspects.folders.keys())
        pages.add_all(suspects.pages)
      }
      none => folders.add(folder)
    }
  }

  Lost { folders, pages: pages.filter(page => is_lost(now, named, rules, page)) }
}
