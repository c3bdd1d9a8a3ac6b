// What a first table does, and how long it is.
import server/scenarios { CommandResult, read_file, run_command, write_file }
import ../main { expect_table, failure, list_of, with_lists }
import ../old_module { OldModule }
import ../sample_sites { Change, moves_between }

test "a chain takes one redirect" with scenarios {
  with_lists("/a /b\n/b /c\n", "/\n", () => {
    expect run_command("moves live") == CommandResult {
      stdout: "page /a /c\npage /b /c\n",
      stderr: "redirects: 2 rules for 2 moves. The old reader passed 4 known paths.\n",
    }
  })
}

test "no moves need no rules" with scenarios {
  with_lists("# none\n", "# none\n", () => {
    expect run_command("moves live") == CommandResult {
      stdout: "# none\n",
      stderr: "redirects: 0 rules for 0 moves. The old reader passed 0 known paths.\n",
    }
  })
}

test "a folder that moved takes one rule, after an exception for its live page" with scenarios {
  with_lists("/blog/a /news/a\n/blog/b /news/b\n/blog/c /news/c\n", "/blog/about\n", () => {
    expect run_command("moves live") == CommandResult {
      stdout: "page /blog/about keep\nfolder /blog/ /news/\n",
      stderr: "redirects: 2 rules for 3 moves. The old reader passed 7 known paths.\n",
    }
  })
}

test "a subfolder of live pages takes one exception" with scenarios {
  moves = moves_between("/blog/", "/news/", ["a", "b", "c", "d"])
  with_lists(moves, "/blog/about\n/blog/team/ann\n/blog/team/bob\n", () => {
    expect_table("moves live", [
      "page /blog/about keep",
      "folder /blog/team/ keep",
      "folder /blog/ /news/",
    ])
  })
}

test "a whole site can move into a folder" with scenarios {
  with_lists(moves_between("/", "/en/", ["", "a", "b", "c"]), "# none\n", () => {
    expect_table("moves live", ["folder /en/ keep", "folder / /en/"])
  })
}

test "pages that enter a redirected folder get page rules" with scenarios {
  moves = moves_between("/docs/", "/archive/", ["a", "b", "c", "d"])
    + moves_between("/beta/", "/docs/", ["x", "y"])
  with_lists(moves, "/\n", () => {
    expect_table("moves live", [
      "page /beta/x /docs/x",
      "page /beta/y /docs/y",
      "page /docs/x keep",
      "page /docs/y keep",
      "folder /docs/ /archive/",
    ])
  })
}

test "hundreds of lines give just the rules that they need, printed or saved" with scenarios {
  var moves = "", live = "", page_rules = "", folder_rules = ""
  for number in 0..each(1, 15, 150) {
    (old_folder, new_folder) = ("/Old{number.zero_pad(3)}/", "/new/é{number}/")
    for page in ["about", "Index.html", "caf%C3%A9"] {
      moves.add("{old_folder}{page} {new_folder}{page}\n")
    }

    live.add("{new_folder}about\n{old_folder}About\n")
    moves.add("{old_folder} {new_folder}\n")
    page_rules.add("page {old_folder}About keep\n")
    folder_rules.add("folder {old_folder} /new/%C3%A9{number}/\n")
  }

  with_lists(moves, live, () => {
    expect_table("moves live", (page_rules + folder_rules).lines())
    expect run_command("moves live --out table").exit_code == 0
    expect read_file("table") == page_rules + folder_rules
  })
}

test "one redirect goes where all the old writer's went, and live pages stay" (
  changes: List<Change>,
) with scenarios {
  listed = sample_sites.lists_after(changes)
  old_paths = listed.moves.keys()
  old_table = OldModule.write_table(listed.moves.map((from, to) => (from, to)))
  var last_places = copy old_paths
  for _ in old_paths {
    for i, next in OldModule.resolve_all(old_table, copy last_places) {
      if next is some(place) { last_places[i] = place }
    }
  }

  moves_text = list_of(listed.moves.map((from, to) => "{from} {to}"))
  with_lists(moves_text, list_of(listed.live.keys()), () => {
    written = run_command("moves live")
    expect written.exit_code == 0
    expect OldModule.resolve_all(written.stdout, old_paths) == last_places.map(place => some(place))
    expect OldModule.resolve_all(written.stdout, listed.live.keys() + last_places)
      .all(to => to is none)
  })
}

test "the order of the lines doesn't change the table" (changes: List<Change>) with scenarios {
  listed = sample_sites.lists_after(changes)
  moves = listed.moves.map((from, to) => "{from} {to}")
  with_lists(list_of(moves), list_of(listed.live.keys()), () => {
    forward = run_command("moves live")
    write_file("moves", list_of(moves.reversed()))
    write_file("live", list_of(listed.live.keys().reversed()))
    expect run_command("moves live") == forward
  })
}

test "the real reader sends no unlisted path around forever" (changes: List<Change>)
    with scenarios {
  listed = sample_sites.lists_after(changes)
  moves_text = list_of(listed.moves.map((from, to) => "{from} {to}"))
  with_lists(moves_text, list_of(listed.live.keys()), () => {
    written = run_command("moves live")
    expect written.exit_code == 0

    // Each redirect after the first uses up one of a path's folders, and these have at most four.
    var visitors =
      sample_sites.Folder.all.flat_map(folder => ["{folder.path}x", "{folder.path}a/b/x"])
    for _ in 0..6 {
      visitors = OldModule.resolve_all(written.stdout, copy visitors).filter_map(to => to)
    }

    expect visitors.is_empty()
  })
}

test "a table may have as many rules as --max-rules, and no more" with scenarios {
  with_lists("/a /b\n/c /d\n", "# none\n", () => {
    expect_table("moves live --max-rules 2", ["page /a /b", "page /c /d"])
    expect run_command("moves live --max-rules 1")
      == failure(1, ["the table needs 2 rules, but --max-rules is 1"])
    expect run_command("moves live --max-rules 0").exit_code == 2
  })
}
