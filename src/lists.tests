fn mistakes_in(moves_text: Str, live_text: Str) -> List<Mistake> {
  _ = read(moves_text, live_text) catch e { return e.mistakes }
  []
}

test "lists may have comments, tabs, repeats, a byte-order mark and Windows line endings" {
  lists = read("\u{feff}/a\t/b\r\n\r\n  # May\r\n /c   /d/ \r\n/a /b", "# live\n/\n/café\n/\n")
  expect lists.moves == Map.of_pairs([("/a", "/b"), ("/c", "/d/")])
  expect lists.live.keys() == ["/", "/caf%C3%A9"]
}

expect read("", "") == Lists { moves: Map(), live: Set(), empty: [:moves, :live] }
expect read("# none", "\n #") == Lists { moves: Map(), live: Set() }

test "every wrong line of both lists is reported" {
  expect mistakes_in("/a\n/a /b\n\n/a /c\n/d e\n/f /g /h", "/x /y\nz") == [
    Mistake { list: :moves, line_number: 1, reason: :not_two_paths },
    Mistake { list: :moves, line_number: 4, reason: :moved_twice("/a", "/b", "/c") },
    Mistake { list: :moves, line_number: 5, reason: :bad_path("e", :no_leading_slash) },
    Mistake { list: :moves, line_number: 6, reason: :not_two_paths },
    Mistake { list: :live, line_number: 1, reason: :not_one_path },
    Mistake { list: :live, line_number: 2, reason: :bad_path("z", :no_leading_slash) },
  ]
}

test "a comment can't hide the lines of a list that ends them with CR alone" {
  expect mistakes_in("# moved\r/a /b\r", "# live\r/b/about\r/home\r") == [
    Mistake { list: :moves, line_number: 1, reason: :stray_break },
    Mistake { list: :live, line_number: 1, reason: :stray_break },
  ]
}

// Everything that ends a line in Unicode's rules for showing text (UAX #14).
const line_ends = ["\n", "\r\n", "\r", "\x0b", "\x0c", "\u{85}", "\u{2028}", "\u{2029}"]

test "each path that an editor shows on a line is read, or else the list is refused" {
  (start, first_end, second_end) = (each("", "#", "  # note "), each(line_ends), each(line_ends))
  live_text = "{start}{first_end}/a\n# note{second_end}/b\n"
  if mistakes_in("", live_text).is_empty() {
    live = read("", live_text).live
    expect live.has("/a") and live.has("/b")
  }

  moves_text = "{start}{first_end}/a /new\n# note{second_end}/b /new\n"
  if mistakes_in(moves_text, "").is_empty() {
    moves = read(moves_text, "").moves
    expect moves.has("/a") and moves.has("/b")
  }
}

test "a CR at either end of a line hides nothing, so it's allowed" {
  expect read("", "# live\r\r\n\r/a\r").live.keys() == ["/a"]
}

test "a comment may have tabs, and the marks that right-to-left text needs" {
  expect read("", "#\tlive \u{200f}\u{a0}…\n/a").live.keys() == ["/a"]
}

test "a path that a browser would change is refused" {
  expect flaw_in(each("keep", "https://example.com/a")) == :no_leading_slash
  expect flaw_in(each("/a?id=1", "/a#top")) == :query
  expect flaw_in(each("//example.com", "/a//b", `/\example.com`)) == :double_slash
  expect flaw_in(each("/a/../b", "/.", "/a/%2E%2e/b")) == :dot_segment
  expect flaw_in(each("/a\u{a0}", "/a\u{200b}", "/a\x1b[0m", "/a\0")) == :invisible
}

test "an unusual path is accepted" {
  expect flaw_in(each("/", "/.well-known/", "/a..b", "/...", "/a%20b", "/~ann,1", "/日本")) is none
}

test "any text is either read or refused" (moves_text: Text, live_text: Text) {
  _ = mistakes_in(moves_text, live_text)
}

// Generated lists are short and plain, so this one is long, with paths that differ only in ways
// that a reader might be tempted to tidy.
test "long lists are read whole, with each path as a browser sends it" {
  names = [
    ("about", "about"),
    ("About", "About"),
    ("about/", "about/"),
    ("café", "caf%C3%A9"),
    ("cafe\u{301}", "cafe%CC%81"),
    ("caf%C3%A9", "caf%C3%A9"),
    ("caf%c3%a9", "caf%c3%a9"),
  ]

  var moves_text = "", live_text = "", moves = Map<Text, Text>(), live = Set<Text>()
  for number in 0..100 {
    for (typed, sent) in names {
      moves_text.add("/old/{number}/{typed} /New/{number}/{typed}\n")
      live_text.add("/Live/{number}/{typed}\n")
      moves["/old/{number}/{sent}"] = "/New/{number}/{sent}"
      live.add("/Live/{number}/{sent}")
    }
  }

  listed = read(moves_text, live_text)
  expect listed.moves == moves and listed.live == live
}

test "an invisible character is refused as it's typed, and accepted as escapes" {
  path = each("/a\u{200c}b", "/❤\u{fe0f}")
  expect mistakes_in("{path} /b", path).map(mistake => mistake.reason)
    == [:bad_path(path, :invisible), :bad_path(path, :invisible)]
  expect read("/é%E2%80%8C /❤%EF%B8%8F", "/").moves
    == Map.of_pairs([("/%C3%A9%E2%80%8C", "/%E2%9D%A4%EF%B8%8F")])
}
