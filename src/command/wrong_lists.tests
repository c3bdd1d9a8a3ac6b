// Circles and wrong lines are refused, with a message for each.
import server/scenarios { CommandResult, read_file, run_command, write_file }
import ../main { failure, with_lists }
import ../sample_sites { moves_between }

test "a circle is refused, with each of its paths" with scenarios {
  with_lists("/in /a\n/a /b\n/b /c\n/c /a\n", "# none\n", () => {
    expect run_command("moves live")
      == failure(1, ["these moves go in a circle: /a -> /b -> /c -> /a"])
  })
}

test "every circle is shown, and no table is written" with scenarios {
  with_lists("/a /b\n/x /y\n/b /a\n/in /y\n/y /z\n/z /x\n/ok /new\n", "/ok\n", () => {
    expect run_command("moves live --out table") == failure(1, [
      "these moves go in a circle: /a -> /b -> /a",
      "these moves go in a circle: /x -> /y -> /z -> /x",
      "/ok is listed both as moved and as still live",
    ])
    expect read_file("table") is none
  })
}

test "wrong lines are named by file and number, and made safe to show" with scenarios {
  with_lists("/a /b\n/a /c\n", "/ok\n/bell\x07\n", () => {
    expect run_command("moves live") == failure(1, [
      "moves:2: /a moves to /c, but it already moved to /b",
      `live:2: /bell\x07 has an invisible character`,
    ])
  })
}

test "a wrong line doesn't hide a later one" with scenarios {
  with_lists("/a /b\n/c /d?x=1\n/a /e\n", "/\n", () => {
    expect run_command("moves live") == failure(1, [
      "moves:2: /d?x=1 has a ? or a #, but rules only match paths",
      "moves:3: /a moves to /e, but it already moved to /b",
    ])
  })
}

test "a color code in a path is shown, so it can't hide the messages after it" with scenarios {
  with_lists("/a\x1b[8m /b\n/c d\n", "# none\n", () => {
    expect run_command("moves live") == failure(1, [
      `moves:1: /a\x1b[8m has an invisible character`,
      "moves:2: d doesn't start with /",
    ])
  })
}

test "a line of the wrong shape is told what's expected" with scenarios {
  with_lists("/a\n", "/a /b\n# live\r/b/about\r", () => {
    expect run_command("moves live") == failure(1, [
      "moves:1: expected an old path and a new path, with spaces or a tab between them",
      "live:1: expected one path",
      "live:2: has a line break inside it, but lines have to end with LF or CR LF",
    ])
  })
}

test "a live page isn't lost when a soft line break follows a comment" with scenarios {
  with_lists(moves_between("/blog/", "/news/"), "# still live\u{2028}/blog/about\n", () => {
    expect run_command("moves live") is CommandResult { exit_code: 1, stdout: "", .. }
  })
}

test "a list that isn't UTF-8 is refused, and not read in part" with scenarios {
  with_lists("/a /b\n", "# none\n", () => {
    write_file("live", concat(["/caf", [0xe9], "\n"]))
    expect run_command("moves live") is CommandResult { exit_code: 2, stdout: "", .. }
  })
}
