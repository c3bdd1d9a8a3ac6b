part of links

spec fn hop_of(rules: [Rule], folder: [u8]) -> [u8] {
  first =
    rules.find_where(rule => rule.kind == :folder and applies(rule, folder)) else return folder
  target = rules[first].target else return folder
  target.bytes + folder[rules[first].source.size..]
}

spec fn is_trail(rules: [Rule], places: [Text]) -> Bool {
  places.size > 0
    and every i in 1..places.size { places[i].bytes == hop_of(rules, places[i - 1].bytes) }
}

// No rule tells `place + rest` apart from the other unlisted paths in `place`.
spec fn is_clear(rules: [Rule], place: [u8], rest: [u8]) -> Bool {
  every rule in rules {
    if applies(rule, place + rest) { rule.kind == :folder and applies(rule, place) }
  }
}

spec fn are_clear(rules: [Rule], places: [Text], rest: [u8]) -> Bool {
  every place in places { is_clear(rules, place.bytes, rest) }
}

// Paths of the same name in the two folders end alike, unless a rule in `places` parts them.
spec fn go_together(rules: [Rule], one: Str, other: Str, places: [Text]) -> Bool {
  every path: Text, next: Text {
    if path.starts_with(one)
        and next.bytes == other.bytes + path.bytes[one.size..]
        and are_clear(rules, places, path.bytes[one.size..]) {
      end_alike(rules, path, next)
    }
  }
}

spec fn folder_link_is_kept(earlier: [Rule], rules: [Rule], path: Str) -> Bool {
  every next: Text {
    if redirects.redirect(earlier, path.bytes) == next.bytes { end_alike(rules, path, next) }
  }
}

spec fn Suspects.cover(self, path: Str) -> Bool {
  @pages.has(path) or any folder in @folders { path.starts_with(folder) }
}

spec fn Suspects.includes(self, other: Suspects) -> Bool {
  (every folder in other.folders { @folders.has(folder) })
    and every page in other.pages { @pages.has(page) }
}

proof fn goes_with_folder(folder_rules: [Rule], folder: [u8], rest: [u8]) {
  require is_settled(folder_rules), is_clear(folder_rules, folder, rest)
  claim match redirects.redirect(folder_rules, folder) {
    some(next) => redirects.redirect(folder_rules, folder + rest) == next + rest
    none => redirects.redirect(folder_rules, folder + rest) is none
  }
}

proof fn takes_one_hop(rules: [Rule], place: [u8], rest: [u8]) {
  require is_clear(rules, place, rest)
  claim after(rules, place + rest, 1) == hop_of(rules, place) + rest
}

proof fn hops_add_up(rules: [Rule], path: [u8], first: Int, second: Int) {
  require first >= 0, second >= 0
  claim after(rules, after(rules, path, first), second) == after(rules, path, first + second)
  decreases first

  if first > 0 and redirects.redirect(rules, path) is some(next) {
    hops_add_up(rules, next, first - 1, second)
  }
}

proof fn goes_no_further(rules: [Rule], path: [u8], hops: Int, more: Int) {
  require redirects.stops_within(rules, path, hops), more >= hops
  claim after(rules, path, more) == after(rules, path, hops)
  decreases hops

  if hops > 0 and redirects.redirect(rules, path) is some(next) {
    goes_no_further(rules, next, hops - 1, more - 1)
  }
}

// After `hops` places that are clear, a path is where its folder is, and ends up where that path
// does.
proof fn follows_trail(rules: [Rule], places: [Text], rest: [u8], hops: Int) {
  require is_trail(rules, places), 0 <= hops < places.size
  require every i in 0..hops { is_clear(rules, places[i].bytes, rest) }
  claim after(rules, places[0].bytes + rest, hops) == places[hops].bytes + rest
  decreases hops

  if hops > 0 {
    follows_trail(rules, places, rest, hops - 1)
    takes_one_hop(rules, places[hops - 1].bytes, rest)
    hops_add_up(rules, places[0].bytes + rest, hops - 1, 1)
  }
}

proof fn meeting_ends_alike(rules: [Rule], one: Text, other: Text, i: Int, j: Int) {
  require always_stop(rules), i >= 0, j >= 0
  require after(rules, one.bytes, i) == after(rules, other.bytes, j)
  claim end_alike(rules, one, other)

  enough = one.size + other.size + 2
  hops_add_up(rules, one.bytes, i, enough)
  hops_add_up(rules, other.bytes, j, enough)
  goes_no_further(rules, one.bytes, one.size + 2, i + enough)
  goes_no_further(rules, other.bytes, other.size + 2, j + enough)
}

proof fn trails_meet(rules: [Rule], first: [Text], second: [Text], i: Int, j: Int) {
  require always_stop(rules), is_trail(rules, first), is_trail(rules, second)
  require 0 <= i < first.size, 0 <= j < second.size, first[i] == second[j]
  claim go_together(rules, first[0], second[0], first[..i] + second[..j])

  places = first[..i] + second[..j]
  prove every path: Text, next: Text {
    if path.starts_with(first[0])
        and next.bytes == second[0].bytes + path.bytes[first[0].size..]
        and are_clear(rules, places, path.bytes[first[0].size..]) {
      end_alike(rules, path, next)
    }
  } by {
    rest = path.bytes[first[0].size..]
    follows_trail(rules, first, rest, i)
    follows_trail(rules, second, rest, j)
    meeting_ends_alike(rules, path, next, i, j)
  }
}
