import ./job { lines_after, table_after }
import ./lists
import ./sample_sites { Folder, moves_between }
import ./sample_tables { resolve_slowly }

test "a rule follows its target when a folder above that moves" {
  expect lines_after(["folder /a/ /b/a/"], moves_between("/b/", "/c/"))
    == ["folder /a/ /c/a/", "folder /b/ /c/"]
}

test "one page doesn't move its folder, though it has two names" {
  expect lines_after(["folder /a/ /b/"], "/b/1 /c/1")
    == ["page /a/1 /c/1", "page /b/1 /c/1", "folder /a/ /b/"]
}

test "a subfolder can move back alone" {
  expect lines_after(["folder /a/ /b/"], moves_between("/b/a/", "/a/a/"))
    == ["folder /a/a/ keep", "folder /b/a/ /a/a/", "folder /a/ /b/"]
}

test "when a folder moves back, its other old names follow it" {
  expect lines_after(["folder /a/ /b/", "folder /c/ /b/"], moves_between("/b/", "/a/"))
    == ["folder /b/ /a/", "folder /c/ /a/"]
}

test "a folder that many rules lead to stays, if their exceptions would cost more" {
  old_lines = [
    "page /b/1 /d/1", "page /b/2 /d/2", "page /b/3 /d/3", "page /b/4 /d/4",
    "folder /a/ /b/", "folder /c/ /b/",
  ]
  expect lines_after(old_lines, "", "/b/x\n/b/y") == old_lines.map(line => "{line}")
}

test "any folder that moves twice gets a rule for both of its old names" {
  (first, second, third) =
    (each(Folder.all).path, each(Folder.all).path, each("/c/", "/a/c/", "/b/c/"))
  if first == second { return }
  old_text = table_after("#", lists.read(moves_between(first, second) + "{first} {second}", "#"))
  new_lines = lines_after([old_text], moves_between(second, third) + "{second} {third}")
  rules = current.read(new_lines.join("\n")).folders.rules
  expect [first, second].all(name => resolve_slowly(rules, "{name}x") == "{third}x")
}

test "a folder stays if that's shorter, once its subfolder's old name has a shortcut" {
  old_lines = ["page /b/w /y", "page /b/x /y", "page /b/z /y", "folder /a/ /b/"]
  moves = "/b/1 /c/1\n/b/2 /c/2\n" + moves_between("/b/a/", "/d/")
  expect lines_after(old_lines, moves).filter(rule => rule.starts_with("folder"))
    == ["folder /a/a/ /d/", "folder /b/a/ /d/", "folder /a/ /b/"]
}

test "a folder whose links can't be mended doesn't hold another back" {
  moves = moves_between("/a/", "/b/") + moves_between("/q/", "/r/")
  rules = lines_after(["folder /a/a/ /a/", "folder /p/ /q/"], moves, "/b/a/live")
  expect rules.filter(rule => rule.starts_with("folder"))
    == ["folder /a/a/ /a/", "folder /p/ /r/", "folder /q/ /r/"]
}
