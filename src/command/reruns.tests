// Running the same lists again on their own table doesn't make it longer.
import server/scenarios { read_file, run_command, write_file }
import ../main { expect_table, move_again, with_table }
import ../sample_sites { moves_between, numbered_names }

test "moves that are run again on their own table add no rule" with scenarios {
  moves = moves_between("/en/", "/", numbered_names(300))
  with_table("folder /en/ /\n", moves, each("/\n", "# none\n"), () => {
    expect_table(move_again, ["folder /en/ /"])
  })
}

// A blog drops the dates from three posts a month. Returns the moves, and the rules that they need.
fn undated_posts(first_year: Int, months: Int) -> (Text, List<Text>) {
  dates = List.filled_by(months, i => "{first_year + i / 12}/{(i % 12 + 1).zero_pad(2)}/")
  moves = dates.map(date => {
    names = ["1", "2", "3"].map(post => "p{date.replace("/", "")}{post}")
    moves_between("/blog/{date}", "/blog/", names)
  })

  (moves.join(""), dates.map(date => "folder /blog/{date} /blog/"))
}

test "a blog that dropped its dates keeps its 24 rules, however often it's run" with scenarios {
  (moves, rules) = undated_posts(2025, 24)
  with_table("# none\n", moves, "/\n", () => {
    command = "{move_again} --out table --max-rules 24{each("", " --either-slash")}"
    for _ in 0..3 {
      expect run_command(command).exit_code == 0
      expect read_file("table") == rules.join("\n") + "\n"
    }
  })
}

test "a line that's added gets its rules under each old name, and the others get none"
    with scenarios {
  (moves, rules) = undated_posts(2026, 3)
  with_table(rules.join("\n"), moves + "/blog/hello /story\n", "/\n", () => {
    expect_table(move_again, [
      "page /blog/2026/01/hello /story",
      "page /blog/2026/02/hello /story",
      "page /blog/2026/03/hello /story",
      "page /blog/hello /story",
      "folder /blog/2026/01/ /blog/",
      "folder /blog/2026/02/ /blog/",
      "folder /blog/2026/03/ /blog/",
    ])
  })
}

test "a corrected line's old name and a page rule still take one redirect" with scenarios {
  old_table = "page /news/d /story\npage /news/e /old\npage /x /news/d\nfolder /blog/ /news/\n"
  with_table(old_table, "/news/d /story\n/news/e /tale\n", "/\n", () => {
    expect_table(move_again, [
      "page /blog/e /tale",
      "page /news/d /story",
      "page /news/e /tale",
      "page /x /story",
      "folder /blog/ /news/",
    ])
  })
}

test "a move isn't already made if its chain now goes further" with scenarios {
  old_table = "page /news/d /story\nfolder /blog/ /news/\n"
  with_table(old_table, "/news/d /story\n/story /tale\n", "/\n", () => {
    expect_table(move_again, [
      "page /blog/d /tale",
      "page /news/d /tale",
      "page /story /tale",
      "folder /blog/ /news/",
    ])
  })
}

test "a move isn't already made if it takes two redirects, or ends at the other form"
    with scenarios {
  old_rules = each("page /news/d /x\npage /x /story\n", "page /news/d /story/\n")
  with_table("{old_rules}folder /blog/ /news/\n", "/news/d /story\n", "/\n", () => {
    written = run_command("{move_again}{each("", " --either-slash")}")
    expect written.stdout.starts_with("page /blog/d /story\n")
  })
}

test "a move is already made in either of a page's spellings" with scenarios {
  old_table = "page /news/d {each("/café", "/caf%C3%A9")}\nfolder /blog/ /news/\n"
  with_table(old_table, "/news/d {each("/café", "/caf%C3%A9")}\n", "/\n", () => {
    expect_table(move_again, ["page /news/d /caf%C3%A9", "folder /blog/ /news/"])
  })
}

test "the old names of a made move's form get no rules either" with scenarios {
  old_table = "page /en/old /story\npage /en/old/ /story\nfolder /en/ /\n"
  moves = moves_between("/en/", "/", ["a", "b", "c"]) + "/en/old /story\n"
  with_table(old_table, moves, "/\n", () => {
    expect_table("{move_again} --either-slash", old_table.lines())
  })
}

test "a made move's old name gets no rule for being on a page rule's way" with scenarios {
  old_table = "page /news/d /story\npage /x /blog/d\nfolder /blog/ /news/\n"
  with_table(old_table, "/news/d /story\n", "/\n", () => {
    expect_table(move_again, ["page /news/d /story", "page /x /story", "folder /blog/ /news/"])
  })
}

test "a made move's old name gets a rule if its link would be lost" with scenarios {
  moves = moves_between("/news/", "/press/", ["a", "b", "c"]) + "/news/d /story\n"
  with_table("page /news/d /story\nfolder /blog/ /news/\n", moves, "/\n", () => {
    expect_table(move_again, [
      "page /blog/d /story",
      "page /news/d /story",
      "folder /blog/ /press/",
      "folder /news/ /press/",
    ])
  })
}

test "with either slash, a rerun doesn't take folder rules whose forms cost more" with scenarios {
  (old_table, moves, live) = each(
    ("folder /a/ /\n", moves_between("/a/a/", "/", ["", "1", "2", "3", "a"]), "#"),
    ("folder /a/ /\n", moves_between("/", "/b/", ["", "4", "a"]), "#"),
    (
      "page /a /\npage /b /\nfolder /a/ /\nfolder /b/ /\n",
      "/ /b/\n/1 /b/1\n/2 /b/1\n",
      "/b/\n/b/1\n",
    ),
  )
  with_table(old_table, moves, live, () => {
    command = "{move_again} --either-slash"
    first = run_command(command).stdout
    write_file("table", first)
    expect_table(command, first.lines())
  })
}

test "a form that was held back may gain its rule on a rerun, and nothing else does"
    with scenarios {
  with_table("page /about/ keep\nfolder /blog/ /\n", "/about /company\n", "/\n", () => {
    command = "{move_again} --either-slash"
    first = run_command(command)
    expect first.stderr.starts_with("redirects: /about/ doesn't follow")
    expect first.stdout == "page /about /company\npage /blog/about /company\nfolder /blog/ /\n"

    write_file("table", first.stdout)
    expect_table(command, [
      "page /about /company",
      "page /about/ /company",
      "page /blog/about /company",
      "folder /blog/ /",
    ])
  })
}
