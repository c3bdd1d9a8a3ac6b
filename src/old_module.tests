// These tests call the real Python module.

fn resolve(table_text: Str, path: Str) -> Text? { OldModule.resolve_all(table_text, [path])[0] }

test "the old writer gives each page a rule, and leaves chains as they are" {
  written = OldModule.write_table([("/a", "/b"), ("/b", "/c")])
  expect written == "page /a /b\npage /b /c\n"
  expect OldModule.resolve_all(written, ["/a", "/b", "/c"]) == ["/b", "/c", none]
}

test "a page rule matches only its own path" {
  for path in ["/a/", "/ab", "/a/b", "/A"] { expect resolve("page /a /b", path) is none }
  expect resolve("page /a/ /b/", "/a/x") is none
}

test "a folder rule keeps the rest of the path" {
  paths: List<Text> = ["/blog/", "/blog/2020/café", "/blog", "/blogroll"]
  expect OldModule.resolve_all("folder /blog/ /news/", paths)
    == ["/news/", "/news/2020/café", none, none]
}

test "the first match decides" {
  expect resolve("page /a/x keep\nfolder /a/ /b/", "/a/x") is none
  expect resolve("folder /a/ /b/\npage /a/x keep", "/a/x") == "/b/x"
  expect resolve("folder /a/x/ keep\nfolder /a/ /b/", "/a/x/1") is none
}

test "comments, blank lines and Windows line endings are ignored" {
  expect resolve("# moved in May\r\n\r\npage /a /b\r\n", "/a") == "/b"
}

test "a folder rule can't send a visitor to another host" {
  expect resolve("folder /old/ /", each("/old//example.com", `/old/\example.com`)) is none
}

test "a line that isn't a rule is refused" {
  line = each("page /a", "page /a /b /c", "move /a /b", "page a /b", "page /a b", "folder /a /b/")
  expect resolve(line, "/a") fails UnreadableTable { .. }
}
