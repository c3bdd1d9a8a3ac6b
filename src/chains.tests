test "a chain is collapsed, in whichever order it's listed" {
  pairs: List<(Text, Text)> = [("/a", "/b"), ("/b", "/c"), ("/x", "/b"), ("/c", "/d")]
  chains = follow(Map.of_pairs(if each(true, false) { pairs } else { pairs.reversed() }))
  expect chains.ends == Map.of_pairs([("/a", "/d"), ("/b", "/d"), ("/c", "/d"), ("/x", "/d")])
  expect chains.circles.is_empty()
}

test "each circle is found once, without the paths that only lead into it" {
  pairs: List<(Text, Text)> = [
    ("/in", "/a"),
    ("/a", "/b"),
    ("/b", "/c"),
    ("/c", "/a"),
    ("/also", "/b"),
    ("/self", "/self"),
  ]
  expect follow(Map.of_pairs(pairs)).circles == [["/a", "/b", "/c"], ["/self"]]
}

type Page = a | b | c | d | e | f

test "it agrees with following each move in turn" (pairs: List<(Page, Page)>) {
  var moves = Map<Text, Text>()
  for (from, to) in pairs { moves[from.name] = to.name }
  chains = follow(moves)

  for start, _ in moves {
    var at = copy start, came_back = false
    for _ in Page.all {
      at = moves.get(at) else break
      if at == start { came_back = true }
    }

    if moves.has(at) { expect not chains.ends.has(start) } else { expect chains.ends[start] == at }
    times_shown = chains.circles.sum(circle => circle.count(path => path == start))
    expect times_shown == if came_back { 1 } else { 0 }
  }
}
