part of chains

proof fn leads_in(moves: Map<Text, Text>, path: Str, steps: Steps) {
  require steps.count >= 0
  claim leads_to(moves, path, after(moves, path, steps.count))
}

proof fn one_move(moves: Map<Text, Text>, path: Str, next: Str) {
  require moves.get(path) == next
  claim leads_to(moves, path, next)

  prove after(moves, path, 0) == path

  leads_in(moves, path, Steps { count: 1 })
}

proof fn steps_add_up(moves: Map<Text, Text>, path: Str, first: Int, second: Int) {
  require first >= 0, second >= 0
  claim after(moves, after(moves, path, first), second) == after(moves, path, first + second)

  if second > 0 { steps_add_up(moves, path, first, second - 1) }
}

proof fn joined(moves: Map<Text, Text>, path: Str, middle: Str, end: Str) {
  require leads_to(moves, path, middle), leads_to(moves, middle, end)
  claim leads_to(moves, path, end)

  prove every first: Steps, second: Steps {
    if first.count >= 0 and second.count >= 0 {
      leads_to(moves, path, after(moves, after(moves, path, first.count), second.count))
    }
  } by {
    steps_add_up(moves, path, first.count, second.count)
  }
}

proof fn stays_in_circle(moves: Map<Text, Text>, circle: [Text], steps: Int) {
  require is_circle(moves, circle)
  claim circle.has(after(moves, circle[0], steps))

  if steps > 0 { stays_in_circle(moves, circle, steps - 1) }
}

pub proof fn circle_has_no_end(moves: Map<Text, Text>, circle: [Text], end: Str) {
  require is_circle(moves, circle)
  claim moves.has(circle[0]) and not ends_at(moves, circle[0], end)

  prove every steps: Steps { moves.has(after(moves, circle[0], steps.count)) } by {
    stays_in_circle(moves, circle, steps.count)
  }
}
