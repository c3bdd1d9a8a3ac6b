import ./job { expect_only_folders, lines_after, table_after }
import ./sample_sites { Folder, moves_between }
import ./lists

test "a subfolder's move costs its old name nothing, unless its pages are listed" {
  expect lines_after(["folder /b/a/ /c/", "folder /a/ /b/"], "")
    == ["folder /b/a/ /c/", "folder /a/ /b/"]
}

test "wherever a subfolder of a moved folder goes, its pages need no rules" {
  set_time_limit(120s)

  (first, second) = (each(Folder.all).path, each(Folder.all).path)
  if first == second { return }
  old_text = table_after("#", lists.read(moves_between(first, second) + "{first} {second}", "#"))
  (from, to) = ("{second}s/", "{second}{each("t/", "s/old/", "t/u/", "")}")
  moves = moves_between(from, to) + "{from}4 {to}4\n{from}5 {to}5"
  expect_only_folders(lines_after(["folder /other/ {second}", old_text], moves))
}

test "an old name gets a shortcut only if that's shorter, with the exceptions that it repeats" {
  moves = moves_between("/b/a/", "/c/") + moves_between("/b/b/", "/d/")
  old_lines = ["page /b/a/x /y", "folder /a/ /b/"]
  expect lines_after(old_lines, moves) == [
    "page /a/a/x /y",
    "page /b/a/x /y",
    "folder /a/a/ /c/",
    "folder /a/b/ /d/",
    "folder /b/a/ /c/",
    "folder /b/b/ /d/",
    "folder /a/ /b/",
  ]

  second_exception = each("page /b/a/z /y", "folder /b/a/z/ /y/")
  rules = lines_after([second_exception] + old_lines, moves)
  expect not rules.has("folder /a/a/ /c/") and rules.has("folder /a/b/ /d/")
}

test "a subfolder's subfolder can have a shortcut alone" {
  moves = moves_between("/b/a/", "/c/") + moves_between("/b/a/a/", "/d/")
  rules = lines_after(["page /b/a/x /y", "page /b/a/z /y", "folder /a/ /b/"], moves)
  expect rules.filter(rule => rule.starts_with("folder /a/"))
    == ["folder /a/a/a/ /d/", "folder /a/ /b/"]
}

test "an old name's page rules fold into a shortcut on a later run" {
  folder_lines = ["folder /b/a/ /c/", "folder /a/ /b/"]
  expect lines_after(["page /a/a/1 /c/1", "page /a/a/2 /c/2"] + folder_lines, "")
    == ["folder /a/a/ /c/", "folder /b/a/ /c/", "folder /a/ /b/"]
}

test "a shortcut leaves a kept folder and a live page under the old name alone" {
  old_lines = ["folder /a/a/a/ keep", "folder /a/ /b/"]
  expect lines_after(old_lines, moves_between("/b/a/", "/c/"), "/a/a/x") == [
    "page /a/a/x keep",
    "folder /a/a/a/ keep",
    "folder /a/a/ /c/",
    "folder /b/a/ /c/",
    "folder /a/ /b/",
  ]
}
