// Runs the real main on a simulated machine, with the real Python module. This file has the helpers
// for that, and the tests of the arguments. Each other subject has a file in command/.
import server/scenarios {
  CommandResult, check_all_or_nothing, read_file, run_command, start_command, write_file,
}
import ./old_module { OldModule }
import ./sample_sites { Change, moves_between, numbered_names }

pub const move_again = "moves live --current table"
pub const either_slash = "moves live --either-slash"

pub fn with_lists(moves: Str, live: Str, scene: fn()) {
  scenarios.run(main, autostart: false, files: [("moves", moves), ("live", live)], scene)
}

pub fn with_table(table_text: Str, moves: Str, live: Str, scene: fn()) {
  with_lists(moves, live, () => {
    write_file("table", table_text)
    scene()
  })
}

pub fn list_of(lines: [Text]) -> Text {
  if lines.is_empty() { "# none" } else { lines.join("\n") }
}

pub fn failure(exit_code: u8, messages: [Str]) -> CommandResult {
  CommandResult { exit_code, stderr: messages.map(message => "redirects: {message}\n").join("") }
}

// The command succeeds and prints just these rules.
pub fn expect_table(command: Str, rules: [Str]) {
  written = run_command(command)
  expect written.exit_code == 0
  expect written.stdout == rules.join("\n") + "\n"
}

test "the list of live pages can't be left out" with scenarios {
  with_lists("/a /b\n", "# none\n", () => {
    expect run_command("moves").exit_code == 2
    expect run_command("moves typo") == failure(2, [`"typo": no such file or folder`])
  })
}

test "each form goes to its old path's final destination, as that's spelled" with scenarios {
  with_lists("/about /about-us\n/team/ /people/\n/a /b\n/b /c/\n", "/\n", () => {
    expect_table(either_slash, [
      "page /a /c/",
      "page /a/ /c/",
      "page /about /about-us",
      "page /about/ /about-us",
      "page /b /c/",
      "page /b/ /c/",
      "page /team /people/",
      "page /team/ /people/",
    ])
  })
}

test "a form gets no rule if its folder's is enough" with scenarios {
  moves = "/docs/ /help/\n/docs/a /help/a\n/docs/b/ /help/b/\n/docs/c /help/c\n/docs/old /story\n"
  with_lists(moves, "/docs/about\n", () => {
    expect_table(either_slash, [
      "page /docs /help/",
      "page /docs/about keep",
      "page /docs/about/ keep",
      "page /docs/old /story",
      "page /docs/old/ /story",
      "folder /docs/ /help/",
    ])
  })
}

test "a folder's rule isn't enough for a form that would be sent on" with scenarios {
  moves = "/blog/a /news/a\n/blog/b /news/b\n/news/a/ /story\n"
  with_lists(moves, "/news/a\n", () => {
    expect_table(either_slash, [
      "page /blog/a/ /news/a",
      "page /news/a/ /story",
      "folder /blog/ /news/",
    ])
  })
}

test "the root and a file have no other form" with scenarios {
  moves = "/ /home\n/guide.pdf /files/manual.pdf\n/v1.2/ /latest\n/v1.3/faq /questions\n"
  with_lists(moves, "# none\n", () => {
    expect_table(either_slash, [
      "page / /home",
      "page /guide.pdf /files/manual.pdf",
      "page /v1.2 /latest",
      "page /v1.2/ /latest",
      "page /v1.3/faq /questions",
      "page /v1.3/faq/ /questions",
    ])
  })
}

test "forms are sorted by the browser's spelling" with scenarios {
  with_lists("/café /coffee\n/café-bar/ /\n", "/\n", () => {
    expect_table(either_slash, [
      "page /caf%C3%A9 /coffee",
      "page /caf%C3%A9-bar /",
      "page /caf%C3%A9-bar/ /",
      "page /caf%C3%A9/ /coffee",
    ])
  })
}

test "a form that the lists name does what they say" with scenarios {
  with_lists("/a /a/\n/b /1\n/b/ /2\n/café /3\n/d/ /4\n/e.pdf /d\n", "/caf%C3%A9/\n/d\n", () => {
    expect run_command(either_slash) == CommandResult {
      stdout: run_command("moves live").stdout,
      stderr: "redirects: 6 rules for 6 moves. The old reader passed 17 known paths.\n",
    }
  })
}

test "--max-rules counts the forms' rules" with scenarios {
  with_lists("/a /b\n", "/\n", () => {
    expect run_command("{either_slash} --max-rules 1")
      == failure(1, ["the table needs 2 rules, but --max-rules is 1"])
    expect_table("{either_slash} --max-rules 2", ["page /a /b", "page /a/ /b"])
  })
}

test "a page that was carried over has no other form" with scenarios {
  with_table("page /x /a\n", "/a /b\n", "/\n", () => {
    expect_table("{move_again} --either-slash", ["page /a /b", "page /a/ /b", "page /x /b"])
  })
}

test "a form that the current table redirects elsewhere, keeps or ends at is left alone"
    with scenarios {
  old_table = each(
    "page /blog/a/ /other",
    "page /blog/a /x\nfolder /blog/ /news/",
    "page /blog/a/ keep",
    "page /blog/a keep\npage /blog/a/ keep",
    "page /x /blog/a/",
  )
  with_table(old_table, "/blog/a /story\n", "/\n", () => {
    command = "{move_again} --either-slash"
    expect_table(command, run_command(move_again).stdout.lines())
    expect run_command(command).stderr.lines()[0]
      == "redirects: /blog/a/ doesn't follow /blog/a to /story, "
        + "since the current table has a use for it, so list it as moved if it should"

    write_file("moves", "/blog/a /story\n/blog/a/ /story\n")
    written = run_command(command)
    expect written.stdout.contains("page /blog/a/ /story\n") and written.stderr.lines().size == 1
  })
}

test "a form whose earlier link leads to the moved page takes one redirect" with scenarios {
  with_table("folder /blog/ /news/\n", "/blog/a /news/a\n/news/a /story\n", "/\n", () => {
    expect_table("{move_again} --either-slash", [
      "page /blog/a /story",
      "page /blog/a/ /story",
      "page /news/a /story",
      "page /news/a/ /story",
      "folder /blog/ /news/",
    ])
  })
}

test "--help gives --either-slash" with scenarios {
  with_lists("", "", () => {
    expect run_command("--help").stdout.contains("--either-slash")
  })
}

test "an earlier link to a form follows it, when its folder moves again" with scenarios {
  moves = "/news/a /press/a\n/news/b /press/b\n/news/c /press/c\n/news/d /story\n"
  with_table("folder /blog/ /news/\n", moves, "/\n", () => {
    expect_table("{move_again} --either-slash", [
      "page /blog/d /story",
      "page /blog/d/ /story",
      "page /news/d /story",
      "page /news/d/ /story",
      "folder /blog/ /press/",
      "folder /news/ /press/",
    ])
  })
}

test "an earlier link that still passes through a form needs no rule" with scenarios {
  with_table("folder /blog/ /news/\n", "/news/d /story\n", "/\n", () => {
    expect_table("{move_again} --either-slash", [
      "page /blog/d /story",
      "page /news/d /story",
      "page /news/d/ /story",
      "folder /blog/ /news/",
    ])
  })
}

test "a form in a folder that moves back has no earlier link to lose" with scenarios {
  moves = "/news/a /blog/a\n/news/b /blog/b\n/news/c /blog/c\n/blog/d /story\n"
  with_table("folder /blog/ /news/\n", moves, "/blog/a\n/blog/b\n/blog/c\n", () => {
    expect_table("{move_again} --either-slash", [
      "page /blog/d /story",
      "page /blog/d/ /story",
      "folder /news/ /blog/",
    ])
  })
}

test "in a folder that moves back, a form follows its old destination's form, unless it's tied"
    with scenarios {
  moves = "/news/a /blog/a\n/news/b /blog/b\n/news/c /blog/c\n/blog/d /story\n/news/d /tale\n"
  (page_rule, end) = each(("page /blog/d /x\n", "/tale"), ("", "/story"))
  with_table("{page_rule}folder /blog/ /news/\n", moves, "/blog/a\n/blog/b\n/blog/c\n", () => {
    expect_table("{move_again} --either-slash", [
      "page /blog/d /story",
      "page /blog/d/ {end}",
      "page /news/d /tale",
      "page /news/d/ /tale",
      "folder /news/ /blog/",
    ])
  })
}

test "a live page's or a destination's form is kept, where it would be redirected" with scenarios {
  moves = moves_between("/blog/", "/news/", ["a", "b", "c", "d", "e", "f"]) + "/x /blog/new\n"
  with_lists(moves, "/blog/about\n/blog/team/\n/blog/cv.pdf\n/contact\n", () => {
    expect_table(either_slash, [
      "page /blog/about keep",
      "page /blog/about/ keep",
      "page /blog/cv.pdf keep",
      "page /blog/new keep",
      "page /blog/new/ keep",
      "page /blog/team keep",
      "page /x /blog/new",
      "page /x/ /blog/new",
      "folder /blog/team/ keep",
      "folder /blog/ /news/",
    ])
    expect OldModule.resolve_all.calls[0].args.paths.has(each("/blog/about/", "/contact/"))
    expect run_command("{either_slash} --max-rules 9")
      == failure(1, ["the table needs 10 rules, but --max-rules is 9"])
  })
}

test "an earlier link to a live page's form still reaches it" with scenarios {
  moves = moves_between("/news/", "/press/", ["a", "b", "c", "d"])
  with_table("folder /blog/ /news/\n", moves, "/news/about\n", () => {
    expect_table("{move_again} --either-slash", [
      "page /blog/about /news/about",
      "page /blog/about/ /news/about/",
      "page /news/about keep",
      "page /news/about/ keep",
      "folder /blog/ /press/",
      "folder /news/ /press/",
    ])
  })
}

test "a live page's form is named if the current table still redirects it" with scenarios {
  old_table = "page /blog/about keep\nfolder /blog/ /news/\n"
  with_table(old_table, "#\n", "/blog/about\n", () => {
    command = "{move_again} --either-slash"
    expect_table(command, old_table.lines())
    expect run_command(command).stderr.lines()[0]
      == "redirects: /blog/about/ doesn't stay with /blog/about, "
        + "since the current table redirects it, so list it as live if it should"
  })
}

fn unclear_end(end: Str, old_path: Str) -> Text {
  "a move ends at {end}, which is the other form of the old path {old_path}, "
    + "so list it as live or correct the move"
}

test "a chain that breaks at a slash is refused, until its end is listed as live" with scenarios {
  with_lists("/old /team/\n/team /people\n/about /about/\n", "/\n", () => {
    expect run_command(either_slash) == failure(1, [unclear_end("/team/", "/team")])
    expect run_command("moves live").exit_code == 0

    write_file("live", "/team/\n")
    expect_table(either_slash, [
      "page /about /about/",
      "page /old /team/",
      "page /old/ /team/",
      "page /team /people",
    ])
  })
}

test "each break at a slash is named as it's typed, along with any circle" with scenarios {
  with_lists("/é /b/\n/b /é/\n", "/\n", () => {
    expect run_command(either_slash)
      == failure(1, [unclear_end("/é/", "/é"), unclear_end("/b/", "/b")])

    write_file("moves", "/a/ /a/\n/x /a\n")
    expect run_command(either_slash)
      == failure(1, [unclear_end("/a", "/a/"), "these moves go in a circle: /a/ -> /a/"])
  })
}

test "a form may be its own page's final destination, or move on" with scenarios {
  moves = each("/a /b\n/b /a/\n/x /a/\n", "/a /b\n/x /a/\n/a/ /c\n", "/v1.2 /b\n/x /v1.2/\n")
  with_lists(moves, "/\n", () => { expect run_command(either_slash).exit_code == 0 })
}

test "a form follows a correction, if the table sent it where it sent its page" with scenarios {
  old_table = """
    page /about /about-us
    page /about/ /about-us
    page /faq /help
    page /faq/ /questions
    folder /blog/ /news/
    """
  with_table(old_table, "/about /company\n/faq /support\n/blog/a /story\n", "/\n", () => {
    command = "{move_again} --either-slash"
    expect_table(command, [
      "page /about /company",
      "page /about/ /company",
      "page /blog/a /story",
      "page /blog/a/ /story",
      "page /faq /support",
      "page /faq/ /questions",
      "folder /blog/ /news/",
    ])
    expect run_command(command).stderr.lines().map(line => line.words().get(1)) == ["/faq/", "7"]
    expect run_command(move_again).stdout.contains("page /about/ /about-us\n")
  })
}

test "a tied form stays with a page that's live again" with scenarios {
  old_table = "page /blog/about keep\npage /shop /store\npage /shop/ /store\nfolder /blog/ /news/\n"
  with_table(old_table, "# none\n", "/blog/about\n/blog/back\n/shop\n", () => {
    command = "{move_again} --either-slash"
    expect_table(command, [
      "page /blog/about keep",
      "page /blog/back keep",
      "page /blog/back/ keep",
      "folder /blog/ /news/",
    ])
    expect run_command(command).stderr.contains("/blog/about/ doesn't stay")
  })
}

test "earlier links to a tied form end up where it does" with scenarios {
  old_table = "page /a /old\npage /a/ /old/\npage /x /y\npage /y /a/\n"
  with_table(old_table, "/a /new\n", "/\n", () => {
    command = "{move_again} --either-slash"
    expect_table(command, ["page /a /new", "page /a/ /new", "page /x /new", "page /y /new"])
    expect OldModule.resolve_all.calls[0].args.paths.sorted()
      == ["/", "/a", "/a/", "/new", "/new/", "/x", "/y"]

    write_file("moves", "# none\n")
    write_file("live", "/a\n")
    expect_table(command, ["page /x /a/", "page /y /a/"])
  })
}

test "a tied form's earlier rule has no say in the folders, and keeps no page live" with scenarios {
  old_table = ["a", "a/", "b", "b/"]
    .map(name => "page /shop/{name} /store/{name.trim_suffix("/")}/\n")
    .join("")
  moves = "/shop/a /1\n/shop/b /2\n" + moves_between("/store/", "/mall/", ["c", "d"])
  with_table(old_table, moves, "/\n", () => {
    expect_table("{move_again} --either-slash", [
      "page /shop/a /1",
      "page /shop/a/ /1",
      "page /shop/b /2",
      "page /shop/b/ /2",
      "folder /store/ /mall/",
    ])
  })
}
