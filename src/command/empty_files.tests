// An empty file never produces a table or replaces one.
import server/scenarios { CommandResult, read_file, run_command, write_file }
import ../main { expect_table, failure, move_again, with_lists, with_table }

fn is_empty_message(file: Str) -> Text {
  "{file} is empty, but a list that's meant to be empty needs a comment, such as `# none`"
}

test "an empty list of live pages doesn't let them move with their folder" with scenarios {
  with_lists("/blog/a /news/a\n/blog/b /news/b\n/blog/c /news/c\n", "", () => {
    expect run_command("moves live") == failure(1, [is_empty_message("live")])
  })
}

test "an empty list of moves doesn't replace a working table" with scenarios {
  with_lists(each("", "\n  \r\n"), "/\n", () => {
    write_file("table", "page /a /b\n")
    refused = run_command("moves live --out table")
    expect read_file("table") == "page /a /b\n"
    expect refused == failure(1, [is_empty_message("moves")])
  })
}

table Blank | text: Str {
  space     | " "
  tab       | "\t"
  line_feed | "\n"
  windows   | "\r\n"
}

test "a list of only blank lines is refused, until it has a comment" (
  has_mark: Bool,
  blanks: List<Blank>,
) with scenarios {
  text = (if has_mark { "\u{feff}" } else { "" }) + blanks.map(blank => blank.text).join("")
  (file, new_table) = each(("moves", "# none\n"), ("live", "page /a /b\n"))
  with_lists("/a /b\n", "/\n", () => {
    write_file("table", "page /old /older\n")
    write_file(file, text)
    expect run_command("moves live") == failure(1, [is_empty_message(file)])
    expect run_command("moves live --out table") == failure(1, [is_empty_message(file)])
    expect read_file("table") == "page /old /older\n"

    write_file(file, text + "#")
    expect run_command("moves live --out table").exit_code == 0
    expect read_file("table") == new_table
  })
}

test "an empty list is reported along with whatever else is wrong" with scenarios {
  with_lists("", "\u{feff}", () => {
    expect run_command("moves live")
      == failure(1, [is_empty_message("moves"), is_empty_message("live")])

    write_file("moves", "/a /b\n/b /a\n")
    expect run_command("moves live")
      == failure(1, [is_empty_message("live"), "these moves go in a circle: /a -> /b -> /a"])

    write_file("moves", "/a b\n")
    expect run_command("moves live")
      == failure(1, [is_empty_message("live"), "moves:1: b doesn't start with /"])

    write_file("moves", "\n")
    write_file("live", "/a /b\n")
    expect run_command("moves live")
      == failure(1, [is_empty_message("moves"), "live:1: expected one path"])
  })
}

test "a list with only comments is accepted" with scenarios {
  with_lists("/blog/a /news/a\n/blog/b /news/b\n/blog/c /news/c\n", "# none\n", () => {
    expect_table("moves live", ["folder /blog/ /news/"])
  })
}

test "an empty or unreadable table is treated as such a list is" with scenarios {
  with_table(each("", "\n \r\n"), "/a /b\n", "/\n", () => {
    expect run_command(move_again) == failure(1, [
      "table is empty, but a table that's meant to be empty needs a comment, such as `# none`",
    ])
    expect run_command("moves live --current typo")
      == failure(2, [`"typo": no such file or folder`])

    write_file("table", concat(["page /caf", [0xe9], " /a\n"]))
    expect run_command(move_again) is CommandResult { exit_code: 2, stdout: "", .. }

    write_file("table", "# none\n")
    expect run_command(move_again) == run_command("moves live")
  })
}

test "a table with no rules can be the current one" with scenarios {
  with_table("page /x /y\n", "# none\n", "/x\n", () => {
    expect run_command("{move_again} --out table") is CommandResult { exit_code: 0, stdout: "", .. }
    expect read_file("table") == "# none\n"
    expect_table(move_again, ["# none"])
  })
}
