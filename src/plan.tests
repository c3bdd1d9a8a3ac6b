import ./job { by_hand, confirmed, lines_after, table_after, with_either_slash }
import ./lists { Lists }
import ./sample_sites { Change, Folder, moves_between }
import ./sample_tables { Line, resolve_slowly }

fn rule_count(table_text: Str) -> Int {
  table_text.lines().count(line => not line.starts_with("#"))
}

// With `--either-slash`, a form that was named as held back may gain its rule.
fn expect_reruns_no_longer(old_text: Str, listed: Lists) {
  var plain_text = table_after(old_text, listed), either = with_either_slash(old_text, listed)
  for _ in 0..2 {
    again = table_after(plain_text, listed)
    expect rule_count(again) <= rule_count(plain_text)
    plain_text = again

    (either_text, notices) = copy either
    either = with_either_slash(either_text, listed)
    gained = notices
      .map(notice => "page {notice.cut(' ').0} ")
      .count(rule => either.0.contains(rule) and not either_text.contains(rule))
    expect rule_count(either.0) <= rule_count(either_text) + gained
  }
}

// Most of a folder's pages move, which few drawn changes do.
fn folder_move(from: Folder, to: Folder) -> Change {
  :move_pages(from, to, [:index, :one, :two, :three, :like_a_folder])
}

test "the same lists never make their own table longer" (
  lines: List<Line>,
  from: Folder,
  to: Folder,
  changes: List<Change>,
) {
  set_time_limit(120s)

  old_text = by_hand(lines)
  listed = sample_sites.lists_after([folder_move(from, to)] + changes)
  expect_reruns_no_longer(old_text, confirmed(old_text, listed))
}

test "no folder's move, after any other, makes its own table longer" {
  set_time_limit(120s)

  first = sample_sites.lists_after([folder_move(each(Folder.all), each(Folder.all))])
  old_text = table_after("#", first)
  for from in Folder.all {
    for to in Folder.all {
      listed = sample_sites.lists_after([folder_move(from, to)])
      expect_reruns_no_longer(old_text, confirmed(old_text, listed))
    }
  }
}

test "each old name of a folder follows it, with its exceptions" {
  moves = moves_between("/b/", "/c/") + "/b/4 /c/4\n/b/5 /c/5\n/b/6 /c/6"
  expect lines_after(
    ["page /b/x /y", "folder /b/a/ keep", "folder /b/b/ /d/", "folder /a/ /b/"],
    moves,
  )
    == [
      "page /a/x /y",
      "page /b/x /y",
      "folder /a/a/ /b/a/",
      "folder /a/b/ /d/",
      "folder /b/a/ keep",
      "folder /b/b/ /d/",
      "folder /a/ /c/",
      "folder /b/ /c/",
    ]
}

test "a rule follows its target when a folder above that moves" {
  expect lines_after(["folder /a/ /b/a/"], moves_between("/b/", "/c/"))
    == ["folder /a/ /c/a/", "folder /b/ /c/"]
}

test "a subfolder's move costs its old name nothing, unless its pages are listed" {
  expect lines_after(["folder /b/a/ /c/", "folder /a/ /b/"], "")
    == ["folder /b/a/ /c/", "folder /a/ /b/"]
}

test "one page doesn't move its folder, though it has two names" {
  expect lines_after(["folder /a/ /b/"], "/b/1 /c/1")
    == ["page /a/1 /c/1", "page /b/1 /c/1", "folder /a/ /b/"]
}

test "a subfolder can move back alone" {
  expect lines_after(["folder /a/ /b/"], moves_between("/b/a/", "/a/a/"))
    == ["folder /a/a/ keep", "folder /b/a/ /a/a/", "folder /a/ /b/"]
}

test "when a folder moves back, its other old names follow it" {
  expect lines_after(["folder /a/ /b/", "folder /c/ /b/"], moves_between("/b/", "/a/"))
    == ["folder /b/ /a/", "folder /c/ /a/"]
}

test "a folder that many rules lead to stays, if their exceptions would cost more" {
  old_lines = [
    "page /b/1 /d/1", "page /b/2 /d/2", "page /b/3 /d/3", "page /b/4 /d/4",
    "folder /a/ /b/", "folder /c/ /b/",
  ]
  expect lines_after(old_lines, "", "/b/x\n/b/y") == old_lines.map(line => "{line}")
}

test "a site that moved into a folder can move to another, or back" {
  old_lines = ["folder /a/ keep", "folder / /a/"]
  expect lines_after(old_lines, moves_between("/a/", "/b/"))
    == ["folder /b/b/ /b/", "folder /a/ /b/", "folder /b/ keep", "folder / /b/"]
  expect lines_after(old_lines, moves_between("/a/", "/")) == ["folder /a/ /"]
}

test "a folder that moved up a level can move again, or back" {
  old_lines = ["folder /a/a/ /a/"]
  expect lines_after(old_lines, moves_between("/a/", "/b/"))
    == ["folder /a/a/ /b/", "folder /b/a/ /b/", "folder /a/ /b/"]
  expect lines_after(old_lines, moves_between("/a/", "/b/") + "/a/x /story") == [
    "page /a/a/x /story",
    "page /a/x /story",
    "page /b/a/x /story",
    "folder /a/a/ /b/",
    "folder /b/a/ /b/",
    "folder /a/ /b/",
  ]
  expect lines_after(old_lines, moves_between("/a/", "/a/a/"))
    == ["folder /a/a/a/ /a/a/", "folder /a/a/ keep", "folder /a/ /a/a/"]
}

test "a folder that has a live page isn't redirected to mend a link" {
  rules = lines_after(["folder /a/a/ /a/"], moves_between("/a/", "/b/"), "/b/a/live")
  expect rules.filter(rule => rule.starts_with("folder")) == ["folder /a/a/ /a/"]
}

test "any folder that moves twice gets a rule for both of its old names" {
  (first, second, third) =
    (each(Folder.all).path, each(Folder.all).path, each("/c/", "/a/c/", "/b/c/"))
  if first == second { return }
  old_text = table_after("#", lists.read(moves_between(first, second) + "{first} {second}", "#"))
  new_lines = lines_after([old_text], moves_between(second, third) + "{second} {third}")
  rules = current.read(new_lines.join("\n")).folders.rules
  expect [first, second].all(name => resolve_slowly(rules, "{name}x") == "{third}x")
}

// Pages that all moved together need no rules of their own, under any of their names.
fn expect_only_folders(lines: [Text]) {
  expect lines.filter(rule => rule.starts_with("page")).is_empty()
}

test "wherever a subfolder of a moved folder goes, its pages need no rules" {
  set_time_limit(120s)

  (first, second) = (each(Folder.all).path, each(Folder.all).path)
  if first == second { return }
  old_text = table_after("#", lists.read(moves_between(first, second) + "{first} {second}", "#"))
  (from, to) = ("{second}s/", "{second}{each("t/", "s/old/", "t/u/", "")}")
  moves = moves_between(from, to) + "{from}4 {to}4\n{from}5 {to}5"
  expect_only_folders(lines_after(["folder /other/ {second}", old_text], moves))
}

test "however often a folder's move is run on its own table, it gains no rule" {
  set_time_limit(120s)

  (from, to) = (each(Folder.all).path, each(Folder.all).path)
  if from == to { return }
  moves = moves_between(from, to) + "{from} {to}"
  lines = lines_after(["#"], moves)
  expect_only_folders(lines)
  expect lines_after([lines.join("\n")], moves) == lines
}

test "a table that grew from being run again grows no more" {
  old_lines = ["folder /a/a/a/ /", "folder /a/a/ /", "folder /a/ /"][each(0, 1)..]
  expect lines_after(old_lines, moves_between("/a/", "/")) == old_lines.map(line => "{line}")
}

test "an old name gets a shortcut only if that's shorter, with the exceptions that it repeats" {
  moves = moves_between("/b/a/", "/c/") + moves_between("/b/b/", "/d/")
  old_lines = ["page /b/a/x /y", "folder /a/ /b/"]
  expect lines_after(old_lines, moves) == [
    "page /a/a/x /y",
    "page /b/a/x /y",
    "folder /a/a/ /c/",
    "folder /a/b/ /d/",
    "folder /b/a/ /c/",
    "folder /b/b/ /d/",
    "folder /a/ /b/",
  ]

  second_exception = each("page /b/a/z /y", "folder /b/a/z/ /y/")
  rules = lines_after([second_exception] + old_lines, moves)
  expect not rules.has("folder /a/a/ /c/") and rules.has("folder /a/b/ /d/")
}

test "a subfolder's subfolder can have a shortcut alone" {
  moves = moves_between("/b/a/", "/c/") + moves_between("/b/a/a/", "/d/")
  rules = lines_after(["page /b/a/x /y", "page /b/a/z /y", "folder /a/ /b/"], moves)
  expect rules.filter(rule => rule.starts_with("folder /a/"))
    == ["folder /a/a/a/ /d/", "folder /a/ /b/"]
}

test "an old name's page rules fold into a shortcut on a later run" {
  folder_lines = ["folder /b/a/ /c/", "folder /a/ /b/"]
  expect lines_after(["page /a/a/1 /c/1", "page /a/a/2 /c/2"] + folder_lines, "")
    == ["folder /a/a/ /c/", "folder /b/a/ /c/", "folder /a/ /b/"]
}

test "a shortcut leaves a kept folder and a live page under the old name alone" {
  old_lines = ["folder /a/a/a/ keep", "folder /a/ /b/"]
  expect lines_after(old_lines, moves_between("/b/a/", "/c/"), "/a/a/x") == [
    "page /a/a/x keep",
    "folder /a/a/a/ keep",
    "folder /a/a/ /c/",
    "folder /b/a/ /c/",
    "folder /a/ /b/",
  ]
}

test "a folder stays if that's shorter, once its subfolder's old name has a shortcut" {
  old_lines = ["page /b/w /y", "page /b/x /y", "page /b/z /y", "folder /a/ /b/"]
  moves = "/b/1 /c/1\n/b/2 /c/2\n" + moves_between("/b/a/", "/d/")
  expect lines_after(old_lines, moves).filter(rule => rule.starts_with("folder"))
    == ["folder /a/a/ /d/", "folder /b/a/ /d/", "folder /a/ /b/"]
}

test "a folder whose links can't be mended doesn't hold another back" {
  moves = moves_between("/a/", "/b/") + moves_between("/q/", "/r/")
  rules = lines_after(["folder /a/a/ /a/", "folder /p/ /q/"], moves, "/b/a/live")
  expect rules.filter(rule => rule.starts_with("folder"))
    == ["folder /a/a/ /a/", "folder /p/ /r/", "folder /q/ /r/"]
}

test "folders that moved up into one share the rules that mend their links" {
  moves = moves_between("/a/", "/b/") + "/a/4 /b/4\n/a/5 /b/5\n/a/x /story"
  pages = lines_after(["folder /a/a/ /a/", "folder /a/b/ /a/"], moves)
    .filter(rule => rule.starts_with("page"))
  expect pages.map(rule => "{rule.words().list()[1]}")
    == ["/a/a/x", "/a/b/x", "/a/x", "/b/a/x", "/b/b/x"]
}

test "a rule that mends a link leaves the kept folders below it alone" {
  old_lines = ["folder /a/a/a/ keep", "folder /a/ /b/", "folder /b/a/ keep"]
  expect lines_after(old_lines, moves_between("/b/", "/a/"))
    == ["folder /a/a/a/ keep", "folder /a/a/ /b/a/", "folder /b/a/ keep", "folder /b/ /a/"]
}
