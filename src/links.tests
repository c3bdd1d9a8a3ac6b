fn lost_between(old_text: Str, new_text: Str, named: [Text] = []) -> (List<Text>, List<Text>) {
  new = current.read(new_text)
  rules = new.moves.map((source, to) => Rule { kind: :page, source, target: to })
    + new.kept.map(source => Rule { kind: :page, source, target: none })
    + new.folders.rules
  now = current.read(old_text)
  found = EarlierLinks { now, overruled: Set.of(named) }.lost_by(Lookup(rules))
  (found.folders.keys(), found.pages.keys())
}

const blog = "folder /blog/ /news/\n"

test "a folder may go on in one redirect or more, or come back" {
  expect lost_between(
    blog,
    each(
      blog,
      "folder /blog/ /press/\nfolder /news/ /press/",
      "page /news/a /story\nfolder /news/x/ /x/\nfolder /blog/ /news/",
      "folder /news/ /blog/",
    ),
  ) == ([], [])
}

test "a folder is lost if it doesn't follow its old destination" {
  expect lost_between(blog, each("folder /news/ /press/", "folder /blog/ /press/"))
    == (["/blog/"], [])
}

test "a folder that skips its old destination has to repeat that one's exceptions" {
  moved = "folder /blog/ /press/\nfolder /news/ /press/"
  expect lost_between(blog, "page /news/a keep\nfolder /news/x/y/ /y/\n{moved}")
    == (["/blog/x/y/"], ["/blog/a"])
  expect lost_between(blog, "page /news/a keep\n{moved}", named: ["/blog/a"]) == ([], [])
}

test "a page rule is lost, unless the lists name its page" {
  expect lost_between("page /a /b", "page /b /c") == ([], ["/a"])
  expect lost_between("page /a /b", "page /b /c", named: ["/a"]) == ([], [])
}

test "a rule may skip a step of a chain that has no end" {
  new_text = "folder /en/en/ /\nfolder /en/ /"
  expect lost_between("folder /en/ /", new_text) == ([], [])
  expect lost_between("page /en/x /y\nfolder /en/ /", "page /en/x /y\n{new_text}").1.has("/en/en/x")
}

test "a listed page's twin has a link to lose, though the page doesn't" {
  new_text = """
    page /c/k/1 keep
    folder /b/x/k/ /d/
    folder /b/y/k/ /d/
    folder /a/x/ /c/
    folder /a/y/ /c/
    folder /b/x/ /c/
    folder /b/y/ /c/
    folder /c/k/ /d/
    folder /a/ /b/
    """
  (listed, twin) = each(("/a/x/k/1", "/a/y/k/1"), ("/a/y/k/1", "/a/x/k/1"))
  expect lost_between("folder /a/ /b/", new_text, named: ["{listed}"]) == ([], ["{twin}"])
}
