// With `--either-slash` and `--current`: held-back forms, earlier links to forms, and tied forms.
import server/scenarios { run_command, write_file }
import ../main { expect_table, move_again, with_table }
import ../old_module { OldModule }
import ../sample_sites { moves_between }

test "a page that was carried over has no other form" with scenarios {
  with_table("page /x /a\n", "/a /b\n", "/\n", () => {
    expect_table("{move_again} --either-slash", ["page /a /b", "page /a/ /b", "page /x /b"])
  })
}

test "a form that the current table redirects elsewhere, keeps or ends at is left alone"
    with scenarios {
  old_table = each(
    "page /blog/a/ /other",
    "page /blog/a /x\nfolder /blog/ /news/",
    "page /blog/a/ keep",
    "page /blog/a keep\npage /blog/a/ keep",
    "page /x /blog/a/",
  )
  with_table(old_table, "/blog/a /story\n", "/\n", () => {
    command = "{move_again} --either-slash"
    expect_table(command, run_command(move_again).stdout.lines())
    expect run_command(command).stderr.lines()[0]
      == "redirects: /blog/a/ doesn't follow /blog/a to /story, "
        + "since the current table has a use for it, so list it as moved if it should"

    write_file("moves", "/blog/a /story\n/blog/a/ /story\n")
    written = run_command(command)
    expect written.stdout.contains("page /blog/a/ /story\n") and written.stderr.lines().size == 1
  })
}

test "a form stays behind if the current table keeps both it and its page" with scenarios {
  with_table("page /about keep\npage /about/ keep\n", "/about /company\n", "/\n", () => {
    command = "{move_again} --either-slash"
    expect_table(command, ["page /about /company"])
    expect run_command(command).stderr.starts_with("redirects: /about/ doesn't follow")
  })
}

test "a live page's form is named if the current table still redirects it" with scenarios {
  old_table = "page /blog/about keep\nfolder /blog/ /news/\n"
  with_table(old_table, "#\n", "/blog/about\n", () => {
    command = "{move_again} --either-slash"
    expect_table(command, old_table.lines())
    expect run_command(command).stderr.lines()[0]
      == "redirects: /blog/about/ doesn't stay with /blog/about, "
        + "since the current table redirects it, so list it as live if it should"
  })
}

test "a form whose earlier link leads to the moved page takes one redirect" with scenarios {
  with_table("folder /blog/ /news/\n", "/blog/a /news/a\n/news/a /story\n", "/\n", () => {
    expect_table("{move_again} --either-slash", [
      "page /blog/a /story",
      "page /blog/a/ /story",
      "page /news/a /story",
      "page /news/a/ /story",
      "folder /blog/ /news/",
    ])
  })
}

test "an earlier link to a form follows it, when its folder moves again" with scenarios {
  moves = "/news/a /press/a\n/news/b /press/b\n/news/c /press/c\n/news/d /story\n"
  with_table("folder /blog/ /news/\n", moves, "/\n", () => {
    expect_table("{move_again} --either-slash", [
      "page /blog/d /story",
      "page /blog/d/ /story",
      "page /news/d /story",
      "page /news/d/ /story",
      "folder /blog/ /press/",
      "folder /news/ /press/",
    ])
  })
}

test "an earlier link that still passes through a form needs no rule" with scenarios {
  with_table("folder /blog/ /news/\n", "/news/d /story\n", "/\n", () => {
    expect_table("{move_again} --either-slash", [
      "page /blog/d /story",
      "page /news/d /story",
      "page /news/d/ /story",
      "folder /blog/ /news/",
    ])
  })
}

test "an earlier link to a live page's form still reaches it" with scenarios {
  moves = moves_between("/news/", "/press/", ["a", "b", "c", "d"])
  with_table("folder /blog/ /news/\n", moves, "/news/about\n", () => {
    expect_table("{move_again} --either-slash", [
      "page /blog/about /news/about",
      "page /blog/about/ /news/about/",
      "page /news/about keep",
      "page /news/about/ keep",
      "folder /blog/ /press/",
      "folder /news/ /press/",
    ])
  })
}

test "a form in a folder that moves back has no earlier link to lose" with scenarios {
  moves = "/news/a /blog/a\n/news/b /blog/b\n/news/c /blog/c\n/blog/d /story\n"
  with_table("folder /blog/ /news/\n", moves, "/blog/a\n/blog/b\n/blog/c\n", () => {
    expect_table("{move_again} --either-slash", [
      "page /blog/d /story",
      "page /blog/d/ /story",
      "folder /news/ /blog/",
    ])
  })
}

test "in a folder that moves back, a form follows its old destination's form, unless it's tied"
    with scenarios {
  moves = "/news/a /blog/a\n/news/b /blog/b\n/news/c /blog/c\n/blog/d /story\n/news/d /tale\n"
  (page_rule, end) = each(("page /blog/d /x\n", "/tale"), ("", "/story"))
  with_table("{page_rule}folder /blog/ /news/\n", moves, "/blog/a\n/blog/b\n/blog/c\n", () => {
    expect_table("{move_again} --either-slash", [
      "page /blog/d /story",
      "page /blog/d/ {end}",
      "page /news/d /tale",
      "page /news/d/ /tale",
      "folder /news/ /blog/",
    ])
  })
}

test "a form follows a correction, if the table sent it where it sent its page" with scenarios {
  old_table = """
    page /about /about-us
    page /about/ /about-us
    page /faq /help
    page /faq/ /questions
    folder /blog/ /news/
    """
  with_table(old_table, "/about /company\n/faq /support\n/blog/a /story\n", "/\n", () => {
    command = "{move_again} --either-slash"
    expect_table(command, [
      "page /about /company",
      "page /about/ /company",
      "page /blog/a /story",
      "page /blog/a/ /story",
      "page /faq /support",
      "page /faq/ /questions",
      "folder /blog/ /news/",
    ])
    expect run_command(command).stderr.lines().map(line => line.words().get(1)) == ["/faq/", "7"]
    expect run_command(move_again).stdout.contains("page /about/ /about-us\n")
  })
}

test "a tied form stays with a page that's live again" with scenarios {
  old_table = "page /blog/about keep\npage /shop /store\npage /shop/ /store\nfolder /blog/ /news/\n"
  with_table(old_table, "# none\n", "/blog/about\n/blog/back\n/shop\n", () => {
    command = "{move_again} --either-slash"
    expect_table(command, [
      "page /blog/about keep",
      "page /blog/back keep",
      "page /blog/back/ keep",
      "folder /blog/ /news/",
    ])
    expect run_command(command).stderr.contains("/blog/about/ doesn't stay")
  })
}

test "earlier links to a tied form end up where it does" with scenarios {
  old_table = "page /a /old\npage /a/ /old/\npage /x /y\npage /y /a/\n"
  with_table(old_table, "/a /new\n", "/\n", () => {
    command = "{move_again} --either-slash"
    expect_table(command, ["page /a /new", "page /a/ /new", "page /x /new", "page /y /new"])
    expect OldModule.resolve_all.calls[0].args.paths.sorted()
      == ["/", "/a", "/a/", "/new", "/new/", "/x", "/y"]

    write_file("moves", "# none\n")
    write_file("live", "/a\n")
    expect_table(command, ["page /x /a/", "page /y /a/"])
  })
}

test "a tied form's earlier rule has no say in the folders, and keeps no page live" with scenarios {
  old_table = ["a", "a/", "b", "b/"]
    .map(name => "page /shop/{name} /store/{name.trim_suffix("/")}/\n")
    .join("")
  moves = "/shop/a /1\n/shop/b /2\n" + moves_between("/store/", "/mall/", ["c", "d"])
  with_table(old_table, moves, "/\n", () => {
    expect_table("{move_again} --either-slash", [
      "page /shop/a /1",
      "page /shop/a/ /1",
      "page /shop/b /2",
      "page /shop/b/ /2",
      "folder /store/ /mall/",
    ])
  })
}
