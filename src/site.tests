fn refusal(moves_text: Str, live_text: Str) -> List<Text> {
  listed = lists.read(moves_text, live_text)
  _ = Site(listed) catch e { return e.messages(listed.spellings) }
  []
}

test "a final destination stays, even if it isn't listed as live" {
  site = Site(lists.read("/a /b\n/b /c", "/home"))
  expect site.moved == Map.of_pairs([("/a", "/c"), ("/b", "/c")])
  expect site.staying.keys() == ["/home", "/c"]
  expect site.known_paths() == ["/a", "/b", "/home", "/c"]
}

test "every circle is shown, with every page that's both moved and live" {
  expect refusal("/a /b\n/b /c\n/c /a\n/self /self\n/d /e", "/d\n/e") == [
    "these moves go in a circle: /a -> /b -> /c -> /a",
    "these moves go in a circle: /self -> /self",
    "/d is listed both as moved and as still live",
  ]
}

test "a live page in the middle of a chain is refused" {
  expect refusal("/a /b\n/b /c", "/b") == ["/b is listed both as moved and as still live"]
}
