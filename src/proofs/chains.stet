part of chains

proof fn leads_in(moves: Map<Text, Text>, path: Str, steps: Steps) {
  require steps.count >= 0
  claim leads_to(moves, path, after(moves, path, steps.count))
}

proof fn one_move(moves: Map<Text, Text>, path: Str, next: Str) {
  require moves.get(path) == next
  claim leads_to(moves, path, next)

  prove after(moves, path, 0) == path

  leads_in(moves, path, Steps { count: 1 })
}

proof fn steps_add_up(moves: Map<Text, Text>, path: Str, first: Int, second: Int) {
  require first >= 0, second >= 0
  claim after(moves, after(moves, path, first), second) == after(moves, path, first + second)

  if second > 0 { steps_add_up(moves, path, first, second - 1) }
}

proof fn joined(moves: Map<Text, Text>, path: Str, middle: Str, end: Str) {
  require leads_to(moves, path, middle), leads_to(moves, middle, end)
  claim leads_to(moves, path, end)

  prove every first: Steps, second: Steps {
    if first.count >= 0 and second.count >= 0 {
      leads_to(moves, path, after(moves, after(moves, path, first.count), second.count))
    }
  } by {
    steps_add_up(moves, path, first.count, second.count)
  }
}

proof fn steps_stay_in_circle(moves: Map<Text, Text>, circle: [Text], path: Str, steps: Int) {
  require is_circle(moves, circle), circle.has(path)
  claim circle.has(after(moves, path, steps))

  if steps > 0 { steps_stay_in_circle(moves, circle, path, steps - 1) }
}

proof fn stays_in_circle(moves: Map<Text, Text>, circle: [Text], path: Str, later: Str) {
  require is_circle(moves, circle), circle.has(path), leads_to(moves, path, later)
  claim circle.has(later) and moves.has(later)

  prove every steps: Steps { circle.has(after(moves, path, steps.count)) } by {
    steps_stay_in_circle(moves, circle, path, steps.count)
  }
}

proof fn circle_has_no_end(moves: Map<Text, Text>, circle: [Text], path: Str, end: Str) {
  require is_circle(moves, circle), circle.has(path)
  claim not ends_at(moves, path, end)

  if leads_to(moves, path, end) { stays_in_circle(moves, circle, path, end) }
}

proof fn shares_later_paths(
  moves: Map<Text, Text>,
  one: [Text],
  other: [Text],
  from: Int,
  to: Int,
) {
  require is_circle(moves, one), is_circle(moves, other)
  require 0 <= from <= to < one.size, other.has(one[from])
  claim other.has(one[to])

  if to > from { shares_later_paths(moves, one, other, from, to - 1) }
}

// A path has only one move, so circles that share a path share them all.
proof fn circles_that_meet(moves: Map<Text, Text>, one: [Text], other: [Text], path: Str) {
  require is_circle(moves, one), is_circle(moves, other), one.has(path), other.has(path)
  claim every each in one { other.has(each) }

  // Follow `one` from that path to its last, which moves to its first, and then all the way along.
  if one.find(path) is some(at) { shares_later_paths(moves, one, other, at, one.size - 1) }
  prove every i in 0..one.size { other.has(one[i]) } by {
    shares_later_paths(moves, one, other, 0, i)
  }
}

// Each circle that goes through one of these paths has been found.
spec fn has_circles_through(moves: Map<Text, Text>, paths: Set<Text>, found: [List<Text>]) -> Bool {
  every circle: List<Text> {
    if is_circle(moves, circle) and any path in circle { paths.has(path) } {
      is_among(circle, found)
    }
  }
}
