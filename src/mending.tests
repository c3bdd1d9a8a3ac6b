import ./job { lines_after }
import ./sample_sites { moves_between }

test "each old name of a folder follows it, with its exceptions" {
  moves = moves_between("/b/", "/c/") + "/b/4 /c/4\n/b/5 /c/5\n/b/6 /c/6"
  expect lines_after(
    ["page /b/x /y", "folder /b/a/ keep", "folder /b/b/ /d/", "folder /a/ /b/"],
    moves,
  )
    == [
      "page /a/x /y",
      "page /b/x /y",
      "folder /a/a/ /b/a/",
      "folder /a/b/ /d/",
      "folder /b/a/ keep",
      "folder /b/b/ /d/",
      "folder /a/ /c/",
      "folder /b/ /c/",
    ]
}

test "a site that moved into a folder can move to another, or back" {
  old_lines = ["folder /a/ keep", "folder / /a/"]
  expect lines_after(old_lines, moves_between("/a/", "/b/"))
    == ["folder /b/b/ /b/", "folder /a/ /b/", "folder /b/ keep", "folder / /b/"]
  expect lines_after(old_lines, moves_between("/a/", "/")) == ["folder /a/ /"]
}

test "a folder that moved up a level can move again, or back" {
  old_lines = ["folder /a/a/ /a/"]
  expect lines_after(old_lines, moves_between("/a/", "/b/"))
    == ["folder /a/a/ /b/", "folder /b/a/ /b/", "folder /a/ /b/"]
  expect lines_after(old_lines, moves_between("/a/", "/b/") + "/a/x /story") == [
    "page /a/a/x /story",
    "page /a/x /story",
    "page /b/a/x /story",
    "folder /a/a/ /b/",
    "folder /b/a/ /b/",
    "folder /a/ /b/",
  ]
  expect lines_after(old_lines, moves_between("/a/", "/a/a/"))
    == ["folder /a/a/a/ /a/a/", "folder /a/a/ keep", "folder /a/ /a/a/"]
}

test "folders that moved up into one share the rules that mend their links" {
  moves = moves_between("/a/", "/b/") + "/a/4 /b/4\n/a/5 /b/5\n/a/x /story"
  pages = lines_after(["folder /a/a/ /a/", "folder /a/b/ /a/"], moves)
    .filter(rule => rule.starts_with("page"))
  expect pages.map(rule => "{rule.words().list()[1]}")
    == ["/a/a/x", "/a/b/x", "/a/x", "/b/a/x", "/b/b/x"]
}

test "a folder that has a live page isn't redirected to mend a link" {
  rules = lines_after(["folder /a/a/ /a/"], moves_between("/a/", "/b/"), "/b/a/live")
  expect rules.filter(rule => rule.starts_with("folder")) == ["folder /a/a/ /a/"]
}

test "a rule that mends a link leaves the kept folders below it alone" {
  old_lines = ["folder /a/a/a/ keep", "folder /a/ /b/", "folder /b/a/ keep"]
  expect lines_after(old_lines, moves_between("/b/", "/a/"))
    == ["folder /a/a/a/ keep", "folder /a/a/ /b/a/", "folder /b/a/ keep", "folder /b/ /a/"]
}
