import ./site { Site }

fn carried_site(table_text: Str, moves_text: Str, live_text: Str = "") -> Site {
  Site(into_lists(lists.read(moves_text, live_text), current.read(table_text)))
}

test "a page rule is followed through the table and the lists" {
  site = carried_site("page /a /b/x\nfolder /b/ /c/\npage /c/x /d\npage /k keep", "/d /e")
  expect site.moved == Map.of_pairs([("/a", "/e"), ("/b/x", "/e"), ("/c/x", "/e"), ("/d", "/e")])
  expect site.staying == Set.of(["/e", "/k"])
}

test "the lists come first" {
  site =
    carried_site("page /a /wrong\npage /b keep\npage /c /d\npage /d /wrong", "/a /x\n/b /y", "/d")
  expect site.moved == Map.of_pairs([("/a", "/x"), ("/b", "/y"), ("/c", "/d")])
}

test "a path that a folder rule sent straight to a listed page goes where that page does" {
  site = carried_site("folder /blog/ /news/", "/news/d /story\n/x /news/e", "/news/f")
  expect site.moved.filter((from, _) => from.starts_with("/blog/"))
    == Map.of_pairs([("/blog/d", "/story"), ("/blog/e", "/news/e"), ("/blog/f", "/news/f")])
}

test "a path isn't a listed page's old name if an earlier rule catches it" {
  site =
    carried_site("folder /blog/x/ {each("keep", "/y/")}\nfolder /blog/ /news/", "/news/x/1 /story")
  expect site.moved.keys() == ["/news/x/1"]
}

test "a circle through a folder rule is found, unless the lists break it" {
  table_text = "page /b/x /a/x\nfolder /a/ /b/"
  expect carried_site(table_text, "") fails site.Contradictions { circles: [["/b/x", "/a/x"]], .. }
  expect carried_site(table_text, "", "/a/x").moved == Map.of_pairs([("/b/x", "/a/x")])
  expect carried_site(table_text, "/a/x /z").moved == Map.of_pairs([("/a/x", "/z"), ("/b/x", "/z")])
}

test "a redirected destination is in doubt, unless it's listed as live or moves on" {
  listed = lists.read("/1 /a/1\n/2 /a/1\n/3 /a/live\n/4 /a/on\n/a/on /5", "/a/live\n/home")
  now = current.read("folder /a/ /b/")
  expect doubts(listed, now) == [
    "a move ends at /a/1, which the current table sends to /b/1, so list it as live or correct the move",
  ]
  expect notices(listed, now) == ["/a/live is listed as live, so it no longer goes to /b/live"]
}
