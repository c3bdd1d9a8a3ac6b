// With `--current`, the new table serves the earlier redirects too, and the lists come first.
import server/scenarios { CommandResult, read_file, run_command, write_file }
import ../main { expect_table, failure, move_again, with_table }
import ../sample_sites { moves_between, numbered_names }

test "carried page rules take one redirect, and fold into folder rules" with scenarios {
  blog = "page /blog/a /news/a\npage /blog/b /news/b\npage /blog/c /news/c\n"
  with_table(blog + "page /menü /food\npage /food /eat\n", "/eat /dine\n", "/blog/about\n", () => {
    expect run_command(move_again) == CommandResult {
      stdout: """
        page /blog/about keep
        page /eat /dine
        page /food /dine
        page /men%C3%BC /dine
        folder /blog/ /news/

        """,
      stderr: "redirects: 5 rules for 6 moves. The old reader passed 11 known paths.\n",
    }

    expect run_command("{move_again} --max-rules 4")
      == failure(1, ["the table needs 5 rules, but --max-rules is 4"])
  })
}

test "the lists come before a table that was written by hand" with scenarios {
  by_hand = """
    # by hand
    folder /shop/img/ keep
    folder /shop/ /store/
    page /shop/x /never
    page /sale /shop/offers
    page /a /wrong

    """
  with_table(by_hand, "/a /b\n", "/shop/cart\n", () => {
    expect_table(move_again, [
      "page /a /b",
      "page /sale /store/offers",
      "page /shop/cart keep",
      "folder /shop/img/ keep",
      "folder /shop/ /store/",
    ])
    expect run_command(move_again).stderr.lines()[0]
      == "redirects: /shop/cart is listed as live, so it no longer goes to /store/cart"
  })
}

test "a destination that the table redirects is refused, until it's listed as live" with scenarios {
  with_table("page /team /people\n", "/staff /team\n", "/\n", () => {
    expect run_command(move_again) == failure(1, [
      "a move ends at /team, which the current table sends to /people, "
        + "so list it as live or correct the move",
    ])

    write_file("live", "/team\n")
    expect_table(move_again, ["page /staff /team"])
  })
}

test "the table's circles are shown as it spells them, along with the lists'" with scenarios {
  with_table("page /b/x /a/x\nfolder /a/ /b/\n", "/old /new\n", "/\n", () => {
    expect run_command(move_again)
      == failure(1, ["these moves go in a circle: /b/x -> /a/x -> /b/x"])

    write_file("table", "page /é /é\npage /%C3%B1 /z\n")
    write_file("moves", "/ñ /ñ\n")
    expect run_command(move_again) == failure(1, [
      "these moves go in a circle: /ñ -> /ñ",
      "these moves go in a circle: /é -> /é",
    ])
  })
}

test "the table's wrong lines are reported along with whatever else is wrong" with scenarios {
  wrong = "table:1: this leads to /b/, which the table's folder rules redirect to /c/"
  with_table("folder /a/ /b/\nfolder /b/ /c/\n", "/old /new\n", "/\n", () => {
    expect run_command(move_again) == failure(1, [wrong])

    write_file("moves", "/x /x\n")
    expect run_command(move_again) == failure(1, [wrong, "these moves go in a circle: /x -> /x"])

    write_file("moves", "/x y\n")
    write_file("table", "\npage /a\x1b[8m /b\n")
    expect run_command(move_again) == failure(1, [
      "moves:1: y doesn't start with /",
      `table:2: /a\x1b[8m has an invisible character`,
    ])
  })
}

test "a folder that moves again keeps both of its old names, in place too" with scenarios {
  moves = "/news/a /press/a\n/news/b /press/b\n/news/c /press/c\n/news/d /story\n"
  with_table("page /blog/about keep\nfolder /blog/ /news/\n", moves, "/\n", () => {
    new_table = """
      page /blog/about keep
      page /blog/d /story
      page /news/d /story
      folder /blog/ /press/
      folder /news/ /press/

      """
    expect run_command("{move_again} --out table") is CommandResult { exit_code: 0, stdout: "", .. }
    expect read_file("table") == new_table
    expect_table(move_again, new_table.lines())

    write_file("moves", "# none\n")
    expect_table(move_again, new_table.lines())
  })
}

test "when a folder moves back, its earlier rule goes, and so do its exceptions" with scenarios {
  (moves, live) =
    ("/news/a /blog/a\n/news/b /blog/b\n/news/c /blog/c\n", "/blog/a\n/blog/b\n/blog/c\n")
  with_table("page /blog/about keep\nfolder /blog/ /news/\n", moves, live, () => {
    expect_table(move_again, ["folder /news/ /blog/"])
    expect run_command(move_again).stderr
      .contains("/blog/b is listed as live, so it no longer goes to /news/b\n")
  })
}

test "a site that moved into a folder can move to another" with scenarios {
  moves = moves_between("/en/", "/de/", ["", "a", "b", "c"])
  with_table("folder /en/ keep\nfolder / /en/\n", moves, "/de/\n/de/a\n/de/b\n/de/c\n", () => {
    expect_table(move_again, [
      "folder /de/de/ /de/",
      "folder /de/ keep",
      "folder /en/ /de/",
      "folder / /de/",
    ])
  })
}

test "when a subfolder moves again, its old name takes one rule" with scenarios {
  moves = moves_between("/news/2020/", "/archive/", numbered_names(300))
  with_table("folder /blog/ /news/\n", moves, "/news/index\n", () => {
    expect_table("{move_again} --max-rules 50", [
      "folder /blog/2020/ /archive/",
      "folder /news/2020/ /archive/",
      "folder /blog/ /news/",
    ])
  })
}
