// With `--either-slash`, a listed page's other form moves or stays with it.
import server/scenarios { CommandResult, run_command, write_file }
import ../main { either_slash, expect_table, failure, with_lists }
import ../old_module { OldModule }
import ../sample_sites { moves_between }

test "each form goes to its old path's final destination, as that's spelled" with scenarios {
  with_lists("/about /about-us\n/team/ /people/\n/a /b\n/b /c/\n", "/\n", () => {
    expect_table(either_slash, [
      "page /a /c/",
      "page /a/ /c/",
      "page /about /about-us",
      "page /about/ /about-us",
      "page /b /c/",
      "page /b/ /c/",
      "page /team /people/",
      "page /team/ /people/",
    ])
  })
}

test "a form gets no rule if its folder's is enough" with scenarios {
  moves = "/docs/ /help/\n/docs/a /help/a\n/docs/b/ /help/b/\n/docs/c /help/c\n/docs/old /story\n"
  with_lists(moves, "/docs/about\n", () => {
    expect_table(either_slash, [
      "page /docs /help/",
      "page /docs/about keep",
      "page /docs/about/ keep",
      "page /docs/old /story",
      "page /docs/old/ /story",
      "folder /docs/ /help/",
    ])
  })
}

test "a folder's rule isn't enough for a form that would be sent on" with scenarios {
  moves = "/blog/a /news/a\n/blog/b /news/b\n/news/a/ /story\n"
  with_lists(moves, "/news/a\n", () => {
    expect_table(either_slash, [
      "page /blog/a/ /news/a",
      "page /news/a/ /story",
      "folder /blog/ /news/",
    ])
  })
}

test "a live page's or a destination's form is kept, where it would be redirected" with scenarios {
  moves = moves_between("/blog/", "/news/", ["a", "b", "c", "d", "e", "f"]) + "/x /blog/new\n"
  with_lists(moves, "/blog/about\n/blog/team/\n/blog/cv.pdf\n/contact\n", () => {
    expect_table(either_slash, [
      "page /blog/about keep",
      "page /blog/about/ keep",
      "page /blog/cv.pdf keep",
      "page /blog/new keep",
      "page /blog/new/ keep",
      "page /blog/team keep",
      "page /x /blog/new",
      "page /x/ /blog/new",
      "folder /blog/team/ keep",
      "folder /blog/ /news/",
    ])
    expect OldModule.resolve_all.calls[0].args.paths.has(each("/blog/about/", "/contact/"))
    expect run_command("{either_slash} --max-rules 9")
      == failure(1, ["the table needs 10 rules, but --max-rules is 9"])
  })
}

test "the root and a file have no other form" with scenarios {
  moves = "/ /home\n/guide.pdf /files/manual.pdf\n/v1.2/ /latest\n/v1.3/faq /questions\n"
  with_lists(moves, "# none\n", () => {
    expect_table(either_slash, [
      "page / /home",
      "page /guide.pdf /files/manual.pdf",
      "page /v1.2 /latest",
      "page /v1.2/ /latest",
      "page /v1.3/faq /questions",
      "page /v1.3/faq/ /questions",
    ])
  })
}

test "forms are sorted by the browser's spelling" with scenarios {
  with_lists("/café /coffee\n/café-bar/ /\n", "/\n", () => {
    expect_table(either_slash, [
      "page /caf%C3%A9 /coffee",
      "page /caf%C3%A9-bar /",
      "page /caf%C3%A9-bar/ /",
      "page /caf%C3%A9/ /coffee",
    ])
  })
}

test "a form that the lists name does what they say" with scenarios {
  with_lists("/a /a/\n/b /1\n/b/ /2\n/café /3\n/d/ /4\n/e.pdf /d\n", "/caf%C3%A9/\n/d\n", () => {
    expect run_command(either_slash) == CommandResult {
      stdout: run_command("moves live").stdout,
      stderr: "redirects: 6 rules for 6 moves. The old reader passed 17 known paths.\n",
    }
  })
}

test "--max-rules counts the forms' rules" with scenarios {
  with_lists("/a /b\n", "/\n", () => {
    expect run_command("{either_slash} --max-rules 1")
      == failure(1, ["the table needs 2 rules, but --max-rules is 1"])
    expect_table("{either_slash} --max-rules 2", ["page /a /b", "page /a/ /b"])
  })
}

fn unclear_end(end: Str, old_path: Str) -> Text {
  "a move ends at {end}, which is the other form of the old path {old_path}, "
    + "so list it as live or correct the move"
}

test "a chain that breaks at a slash is refused, until its end is listed as live" with scenarios {
  with_lists("/old /team/\n/team /people\n/about /about/\n", "/\n", () => {
    expect run_command(either_slash) == failure(1, [unclear_end("/team/", "/team")])
    expect run_command("moves live").exit_code == 0

    write_file("live", "/team/\n")
    expect_table(either_slash, [
      "page /about /about/",
      "page /old /team/",
      "page /old/ /team/",
      "page /team /people",
    ])
  })
}

test "each break at a slash is named as it's typed, along with any circle" with scenarios {
  with_lists("/é /b/\n/b /é/\n", "/\n", () => {
    expect run_command(either_slash)
      == failure(1, [unclear_end("/é/", "/é"), unclear_end("/b/", "/b")])

    write_file("moves", "/a/ /a/\n/x /a\n")
    expect run_command(either_slash)
      == failure(1, [unclear_end("/a", "/a/"), "these moves go in a circle: /a/ -> /a/"])
  })
}

test "a form may be its own page's final destination, or move on" with scenarios {
  moves = each("/a /b\n/b /a/\n/x /a/\n", "/a /b\n/x /a/\n/a/ /c\n", "/v1.2 /b\n/x /v1.2/\n")
  with_lists(moves, "/\n", () => { expect run_command(either_slash).exit_code == 0 })
}
