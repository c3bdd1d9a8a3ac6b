import ./carry
import ./current
import ./job { Job, NewTable }
import ./lists { Lists }
import ./old_module { OldModule }
import ./sample_sites { Change, Folder, moves_between }
import ./sample_tables { Line, resolve_slowly }

fn new_table(old_text: Str, listed: Lists, either_slash: Bool) -> NewTable {
  now = current.read(old_text)
  Job(listed, now, either_slash).new_table()
}

fn table_after(old_text: Str, listed: Lists) -> Text {
  new_table(old_text, listed, either_slash: false).text
}

// The sample sites' pages and an unlisted one, in each of their folders and in some below those.
fn visitors() -> List<Text> {
  subfolders = ["", "a/", "b/", "a/a/", "a/b/", "b/a/", "b/b/"]
  above = Folder.all.flat_map(folder => subfolders.map(subfolder => folder.path + subfolder))
  names = ["", "1", "2", "3", "a", "x", "1/", "x/"]
  Set.of(above.flat_map(folder => names.map(name => folder + name))).keys()
}

fn last_stops(table_text: Str, paths: [Text]) -> List<Text> {
  var places = copy paths
  for _ in 0..20 {
    answers = OldModule.resolve_all(table_text, places)
    if answers.all(to => to is none) { return places }
    for i, next in answers {
      if next is some(place) { places[i] = place }
    }
  }

  panic("a visitor is redirected forever")
}

// The listed old paths that the table sends straight to their final destinations.
fn made_moves(table_text: Str, listed: Lists) -> List<Text> {
  listed.moves.keys()
    .filter(from => one_redirect(table_text, from) == sample_sites.last_place(listed, from))
}

// This is written from the tickets, and has the old reader say what each table does.
fn expect_carried_over(
  old_text: Str,
  listed: Lists,
  new_text: Str,
  other_forms: [Text] = [],
  tied: [Text] = [],
) {
  named = listed.moves.keys() + listed.moves.values() + listed.live.keys()
  answer = OldModule.resolve_all(new_text, named)
  for i, page in named {
    expect (answer[i] else page) == sample_sites.last_place(listed, page)
  }

  paths = visitors().filter(path => not named.has(path) and not tied.has(path))
  (before, after) = (OldModule.resolve_all(old_text, paths), OldModule.resolve_all(new_text, paths))
  old_places = List.filled_by(paths.size, i => before[i] else paths[i])
  ends = last_stops(new_text, old_places)
  expect last_stops(new_text, paths) == ends

  now = current.read(old_text)
  moved = listed.moves.keys() + now.moves.keys()
  made = made_moves(old_text, listed)

  // The next move can start from this table.
  new = current.read(new_text)
  for i, path in paths {
    if now.moves.has(path) or (named.has(old_places[i]) and not made.has(old_places[i])) {
      expect after[i] == ends[i]
    } else if made.has(old_places[i]) and resolve_slowly(new.folders.rules, path) == old_places[i] {
      expect not new.moves.has(path) or other_forms.has(path)
    }

    if now.kept.has(path) { expect after[i] is none }
    if before[i] is none
        and now.folders.rules.first_where(rule => rule.matches(path)) is some(kept) {
      expect after[i] is none
        or moved.any(page => page.starts_with(kept.source))
        or other_forms.has(path)
    }
  }
}

// Lists each destination that the table redirects as live, as staff are told to.
fn confirmed(old_text: Str, take listed: Lists) -> Lists {
  ends = listed.moves.values().filter(to => not listed.moves.has(to))
  for i, answer in OldModule.resolve_all(old_text, ends) {
    if answer is not none { listed.live.add(ends[i]) }
  }

  listed
}

// A table is refused for a circle just if the old reader would send a visitor around one.
fn is_accepted(table_text: Str) -> Bool {
  now = current.read(table_text) catch _ { return false }
  carried = carry.into_lists(lists.read("#", "#"), now)
  _ = Site(carried) catch e {
    expect not e.circles.is_empty()
    for circle in e.circles {
      expect OldModule.resolve_all(table_text, circle)
        == (circle[1..] + circle[..1]).map(path => some(path))
    }

    return false
  }

  _ = last_stops(table_text, now.moves.keys())
  true
}

// A line that would be refused is left out, so that long tables are tried too.
fn by_hand(lines: [Line]) -> Text {
  var text = "# by hand\n"
  for line in lines {
    if is_accepted(text + line.text()) { text.add(line.text()) }
  }

  text
}

test "a table written by hand is carried over" (lines: List<Line>, changes: List<Change>) {
  set_time_limit(120s)

  old_text = by_hand(lines)
  listed = confirmed(old_text, sample_sites.lists_after(changes))
  expect_carried_over(old_text, listed, table_after(old_text, listed))
}

test "a site can move again and again" (
  first: List<Change>,
  second: List<Change>,
  third: List<Change>,
) {
  set_time_limit(120s)

  var old_text = "# none\n"
  for changes in [first, second, third] {
    listed = confirmed(old_text, sample_sites.lists_after(changes))
    new_text = table_after(old_text, listed)
    expect_carried_over(old_text, listed, new_text)
    old_text = new_text
  }
}

fn rule_count(table_text: Str) -> Int {
  table_text.lines().count(line => not line.starts_with("#"))
}

// With `--either-slash`, a form that was named as held back may gain its rule.
fn expect_reruns_no_longer(old_text: Str, listed: Lists) {
  var plain_text = table_after(old_text, listed), either = with_either_slash(old_text, listed)
  for _ in 0..2 {
    again = table_after(plain_text, listed)
    expect rule_count(again) <= rule_count(plain_text)
    plain_text = again

    (either_text, notices) = copy either
    either = with_either_slash(either_text, listed)
    gained = notices
      .map(notice => "page {notice.cut(' ').0} ")
      .count(rule => either.0.contains(rule) and not either_text.contains(rule))
    expect rule_count(either.0) <= rule_count(either_text) + gained
  }
}

// Most of a folder's pages move, which few drawn changes do.
fn folder_move(from: Folder, to: Folder) -> Change {
  :move_pages(from, to, [:index, :one, :two, :three, :like_a_folder])
}

test "the same lists never make their own table longer" (
  lines: List<Line>,
  from: Folder,
  to: Folder,
  changes: List<Change>,
) {
  set_time_limit(120s)

  old_text = by_hand(lines)
  listed = sample_sites.lists_after([folder_move(from, to)] + changes)
  expect_reruns_no_longer(old_text, confirmed(old_text, listed))
}

test "no folder's move, after any other, makes its own table longer" {
  set_time_limit(120s)

  first = sample_sites.lists_after([folder_move(each(Folder.all), each(Folder.all))])
  old_text = table_after("#", first)
  for from in Folder.all {
    for to in Folder.all {
      listed = sample_sites.lists_after([folder_move(from, to)])
      expect_reruns_no_longer(old_text, confirmed(old_text, listed))
    }
  }
}

test "lists that have gained lines can be run on their own table" (
  first: List<Change>,
  added: List<Change>,
) {
  set_time_limit(120s)

  old_text = table_after("#", sample_sites.lists_after(first))
  listed = confirmed(old_text, sample_sites.lists_after(first + added))
  expect_carried_over(old_text, listed, table_after(old_text, listed))
}

fn lines_after(old_lines: [Str], moves: Str, live: Str = "") -> List<Text> {
  old_text = old_lines.join("\n")
  listed = confirmed(old_text, lists.read(moves, live))
  new_text = table_after(old_text, listed)
  expect_carried_over(old_text, listed, new_text)
  new_text.lines().map(line => "{line}")
}

test "each old name of a folder follows it, with its exceptions" {
  moves = moves_between("/b/", "/c/") + "/b/4 /c/4\n/b/5 /c/5\n/b/6 /c/6"
  expect lines_after(
    ["page /b/x /y", "folder /b/a/ keep", "folder /b/b/ /d/", "folder /a/ /b/"],
    moves,
  )
    == [
      "page /a/x /y",
      "page /b/x /y",
      "folder /a/a/ /b/a/",
      "folder /a/b/ /d/",
      "folder /b/a/ keep",
      "folder /b/b/ /d/",
      "folder /a/ /c/",
      "folder /b/ /c/",
    ]
}

test "a rule follows its target when a folder above that moves" {
  expect lines_after(["folder /a/ /b/a/"], moves_between("/b/", "/c/"))
    == ["folder /a/ /c/a/", "folder /b/ /c/"]
}

test "a subfolder's move costs its old name nothing, unless its pages are listed" {
  expect lines_after(["folder /b/a/ /c/", "folder /a/ /b/"], "")
    == ["folder /b/a/ /c/", "folder /a/ /b/"]
}

test "one page doesn't move its folder, though it has two names" {
  expect lines_after(["folder /a/ /b/"], "/b/1 /c/1")
    == ["page /a/1 /c/1", "page /b/1 /c/1", "folder /a/ /b/"]
}

test "a subfolder can move back alone" {
  expect lines_after(["folder /a/ /b/"], moves_between("/b/a/", "/a/a/"))
    == ["folder /a/a/ keep", "folder /b/a/ /a/a/", "folder /a/ /b/"]
}

test "when a folder moves back, its other old names follow it" {
  expect lines_after(["folder /a/ /b/", "folder /c/ /b/"], moves_between("/b/", "/a/"))
    == ["folder /b/ /a/", "folder /c/ /a/"]
}

test "a folder that many rules lead to stays, if their exceptions would cost more" {
  old_lines = [
    "page /b/1 /d/1", "page /b/2 /d/2", "page /b/3 /d/3", "page /b/4 /d/4",
    "folder /a/ /b/", "folder /c/ /b/",
  ]
  expect lines_after(old_lines, "", "/b/x\n/b/y") == old_lines.map(line => "{line}")
}

test "a site that moved into a folder can move to another, or back" {
  old_lines = ["folder /a/ keep", "folder / /a/"]
  expect lines_after(old_lines, moves_between("/a/", "/b/"))
    == ["folder /b/b/ /b/", "folder /a/ /b/", "folder /b/ keep", "folder / /b/"]
  expect lines_after(old_lines, moves_between("/a/", "/")) == ["folder /a/ /"]
}

test "a folder that moved up a level can move again, or back" {
  old_lines = ["folder /a/a/ /a/"]
  expect lines_after(old_lines, moves_between("/a/", "/b/"))
    == ["folder /a/a/ /b/", "folder /b/a/ /b/", "folder /a/ /b/"]
  expect lines_after(old_lines, moves_between("/a/", "/b/") + "/a/x /story") == [
    "page /a/a/x /story",
    "page /a/x /story",
    "page /b/a/x /story",
    "folder /a/a/ /b/",
    "folder /b/a/ /b/",
    "folder /a/ /b/",
  ]
  expect lines_after(old_lines, moves_between("/a/", "/a/a/"))
    == ["folder /a/a/a/ /a/a/", "folder /a/a/ keep", "folder /a/ /a/a/"]
}

test "a folder that has a live page isn't redirected to mend a link" {
  rules = lines_after(["folder /a/a/ /a/"], moves_between("/a/", "/b/"), "/b/a/live")
  expect rules.filter(rule => rule.starts_with("folder")) == ["folder /a/a/ /a/"]
}

test "any folder that moves twice gets a rule for both of its old names" {
  (first, second, third) =
    (each(Folder.all).path, each(Folder.all).path, each("/c/", "/a/c/", "/b/c/"))
  if first == second { return }
  old_text = table_after("#", lists.read(moves_between(first, second) + "{first} {second}", "#"))
  new_lines = lines_after([old_text], moves_between(second, third) + "{second} {third}")
  rules = current.read(new_lines.join("\n")).folders.rules
  expect [first, second].all(name => resolve_slowly(rules, "{name}x") == "{third}x")
}

// Pages that all moved together need no rules of their own, under any of their names.
fn expect_only_folders(lines: [Text]) {
  expect lines.filter(rule => rule.starts_with("page")).is_empty()
}

test "wherever a subfolder of a moved folder goes, its pages need no rules" {
  set_time_limit(120s)

  (first, second) = (each(Folder.all).path, each(Folder.all).path)
  if first == second { return }
  old_text = table_after("#", lists.read(moves_between(first, second) + "{first} {second}", "#"))
  (from, to) = ("{second}s/", "{second}{each("t/", "s/old/", "t/u/", "")}")
  moves = moves_between(from, to) + "{from}4 {to}4\n{from}5 {to}5"
  expect_only_folders(lines_after(["folder /other/ {second}", old_text], moves))
}

test "however often a folder's move is run on its own table, it gains no rule" {
  set_time_limit(120s)

  (from, to) = (each(Folder.all).path, each(Folder.all).path)
  if from == to { return }
  moves = moves_between(from, to) + "{from} {to}"
  lines = lines_after(["#"], moves)
  expect_only_folders(lines)
  expect lines_after([lines.join("\n")], moves) == lines
}

test "a table that grew from being run again grows no more" {
  old_lines = ["folder /a/a/a/ /", "folder /a/a/ /", "folder /a/ /"][each(0, 1)..]
  expect lines_after(old_lines, moves_between("/a/", "/")) == old_lines.map(line => "{line}")
}

test "an old name gets a shortcut only if that's shorter, with the exceptions that it repeats" {
  moves = moves_between("/b/a/", "/c/") + moves_between("/b/b/", "/d/")
  old_lines = ["page /b/a/x /y", "folder /a/ /b/"]
  expect lines_after(old_lines, moves) == [
    "page /a/a/x /y",
    "page /b/a/x /y",
    "folder /a/a/ /c/",
    "folder /a/b/ /d/",
    "folder /b/a/ /c/",
    "folder /b/b/ /d/",
    "folder /a/ /b/",
  ]

  second_exception = each("page /b/a/z /y", "folder /b/a/z/ /y/")
  rules = lines_after([second_exception] + old_lines, moves)
  expect not rules.has("folder /a/a/ /c/") and rules.has("folder /a/b/ /d/")
}

test "a subfolder's subfolder can have a shortcut alone" {
  moves = moves_between("/b/a/", "/c/") + moves_between("/b/a/a/", "/d/")
  rules = lines_after(["page /b/a/x /y", "page /b/a/z /y", "folder /a/ /b/"], moves)
  expect rules.filter(rule => rule.starts_with("folder /a/"))
    == ["folder /a/a/a/ /d/", "folder /a/ /b/"]
}

test "an old name's page rules fold into a shortcut on a later run" {
  folder_lines = ["folder /b/a/ /c/", "folder /a/ /b/"]
  expect lines_after(["page /a/a/1 /c/1", "page /a/a/2 /c/2"] + folder_lines, "")
    == ["folder /a/a/ /c/", "folder /b/a/ /c/", "folder /a/ /b/"]
}

test "a shortcut leaves a kept folder and a live page under the old name alone" {
  old_lines = ["folder /a/a/a/ keep", "folder /a/ /b/"]
  expect lines_after(old_lines, moves_between("/b/a/", "/c/"), "/a/a/x") == [
    "page /a/a/x keep",
    "folder /a/a/a/ keep",
    "folder /a/a/ /c/",
    "folder /b/a/ /c/",
    "folder /a/ /b/",
  ]
}

test "a folder stays if that's shorter, once its subfolder's old name has a shortcut" {
  old_lines = ["page /b/w /y", "page /b/x /y", "page /b/z /y", "folder /a/ /b/"]
  moves = "/b/1 /c/1\n/b/2 /c/2\n" + moves_between("/b/a/", "/d/")
  expect lines_after(old_lines, moves).filter(rule => rule.starts_with("folder"))
    == ["folder /a/a/ /d/", "folder /b/a/ /d/", "folder /a/ /b/"]
}

test "a folder whose links can't be mended doesn't hold another back" {
  moves = moves_between("/a/", "/b/") + moves_between("/q/", "/r/")
  rules = lines_after(["folder /a/a/ /a/", "folder /p/ /q/"], moves, "/b/a/live")
  expect rules.filter(rule => rule.starts_with("folder"))
    == ["folder /a/a/ /a/", "folder /p/ /r/", "folder /q/ /r/"]
}

test "folders that moved up into one share the rules that mend their links" {
  moves = moves_between("/a/", "/b/") + "/a/4 /b/4\n/a/5 /b/5\n/a/x /story"
  pages = lines_after(["folder /a/a/ /a/", "folder /a/b/ /a/"], moves)
    .filter(rule => rule.starts_with("page"))
  expect pages.map(rule => "{rule.words().list()[1]}")
    == ["/a/a/x", "/a/b/x", "/a/x", "/b/a/x", "/b/b/x"]
}

test "a rule that mends a link leaves the kept folders below it alone" {
  old_lines = ["folder /a/a/a/ keep", "folder /a/ /b/", "folder /b/a/ keep"]
  expect lines_after(old_lines, moves_between("/b/", "/a/"))
    == ["folder /a/a/a/ keep", "folder /a/a/ /b/a/", "folder /b/a/ keep", "folder /b/ /a/"]
}

// Returns the table, and the messages about its forms.
fn with_either_slash(old_text: Str, listed: Lists) -> (Text, List<Text>) {
  new = new_table(old_text, listed, either_slash: true)
  (new.text, new.form_notices)
}

fn one_redirect(table_text: Str, path: Str) -> Text? {
  OldModule.resolve_all(table_text, ["{path}"])[0]
}

fn is_either(place: Str, end: Str) -> Bool {
  place == end or place == "{end}/" or "{place}/" == end
}

// A form that has to stay is its own `end`.
fn works_at_once(table_text: Str, form: Str, end: Str) -> Bool {
  next = one_redirect(table_text, form) else return form == end
  form != end and is_either(next, end) and one_redirect(table_text, next) is none
}

// The sample sites' paths have no dots.
fn form_of(page: Str) -> Text { page.strip_suffix("/") else "{page}/" }

// Where the other form of each listed page should end up, unless the lists name it.
fn wanted_ends(listed: Lists) -> Map<Text, Text> {
  named = listed.pages()
  Map.of(named.keys().filter(page => page != "/" and not named.has(form_of(page))), page => {
    form = form_of(page)
    (form, if listed.moves.has(page) { sample_sites.last_place(listed, page) } else { form })
  })
}

// The table takes a visitor from `start` to one of `places`, before any listed page.
fn leads_through(table_text: Str, listed: Lists, start: Str, places: [Text]) -> Bool {
  var at = "{start}"
  while not places.has(at) {
    if listed.pages().has(at) { return false }
    at = one_redirect(table_text, at) else return false
  }

  true
}

// This is written from the tickets and NOTES.md, and has the old reader say what each table does.
// Returns the table with `--either-slash`.
fn expect_either_slash(old_text: Str, listed: Lists) -> Text {
  plain_text = table_after(old_text, listed)
  (new_text, notices) = with_either_slash(old_text, listed)
  ends = wanted_ends(listed)
  tied = ends.keys().filter(
    form => one_redirect(old_text, form) is some(place)
      and one_redirect(old_text, form_of(form)) is some(page_place)
      and is_either(place, page_place)
  )
  moved_forms = ends.filter((form, end) => form != end).keys()
  expect_carried_over(old_text, listed, new_text, moved_forms, tied)

  now = current.read(old_text)
  carried = now.moves.keys().filter(from => not leads_through(old_text, listed, from, tied))
  pages = listed.pages().keys() + now.kept.keys() + last_stops(plain_text, carried)
  expect OldModule.resolve_all(new_text, pages) == OldModule.resolve_all(plain_text, pages)

  // A form works, or else a message names it.
  held_back = ends.filter((form, end) => not works_at_once(new_text, form, end))
  expect notices.map(notice => "{notice.cut(' ').0}").sorted() == held_back.keys().sorted()

  // Only an earlier link that has to end up elsewhere excuses a form.
  for form, end in held_back {
    expect not tied.has(form)
    if pages.has(form) { continue }
    old_place = one_redirect(old_text, form) else panic("{form} doesn't do what its page does")
    var at = old_place
    while one_redirect(new_text, at) is some(next) {
      expect at != form
      at = next
    }

    expect at != form and (form == end or not is_either(at, end))
  }

  // A tied form's earlier rule goes, and what was chosen for its sake may go with it.
  named = listed.pages()
  if carried.size < now.moves.size
      or tied.any(form => named.has(one_redirect(old_text, form) else form)) {
    return new_text
  }

  // Otherwise the table only gains page rules, unless the earlier folder rules had to stay as they
  // were.
  (plain, new) = (current.read(plain_text), current.read(new_text))
  if new.folders.rules != plain.folders.rules {
    expect now.folders.rules.all(
      rule => rule.target is none or resolve_slowly(new.folders.rules, rule.source) == rule.target
    )
    return new_text
  }

  keeps = ends
    .filter(
      (form, end) => form == end
        and not held_back.has(form)
        and not works_at_once(plain_text, form, end)
    )
    .keys()
  expect new.kept == plain.kept.union(Set.of(keeps))
  expect plain.moves.all((from, to) => new.moves.get(from) == to)
  expect new.moves.keys().is_sorted()
  if now.folders.rules.is_empty() {
    with_keeps = keeps.map(form => "page {form} keep\n").join("") + plain_text
    needed = ends.filter(
      (form, end) => not pages.has(form)
        and now.resolve(form) is none
        and not works_at_once(with_keeps, form, end)
    )
    expect new.moves.filter((from, _) => not plain.moves.has(from)) == needed
  }

  new_text
}

test "with either slash, a first table gains just the rules that its forms need" (
  changes: List<Change>,
) {
  set_time_limit(120s)

  _ = expect_either_slash("# none\n", sample_sites.lists_after(changes))
}

test "with either slash, a table written by hand is carried over" (
  lines: List<Line>,
  changes: List<Change>,
) {
  set_time_limit(120s)

  old_text = by_hand(lines)
  _ = expect_either_slash(old_text, confirmed(old_text, sample_sites.lists_after(changes)))
}

test "with either slash, a site can move again" (first: List<Change>, second: List<Change>) {
  set_time_limit(120s)

  (old_text, _) = with_either_slash("# none\n", sample_sites.lists_after(first))
  _ = expect_either_slash(old_text, confirmed(old_text, sample_sites.lists_after(second)))
}

test "with either slash, lists that may have gained lines can be run on their own table" (
  first: List<Change>,
  added: List<Change>,
) {
  set_time_limit(120s)

  (old_text, _) = with_either_slash("# none\n", sample_sites.lists_after(first))
  listed = sample_sites.lists_after(first + each(added, []))
  _ = expect_either_slash(old_text, confirmed(old_text, listed))
}

test "with either slash, any folder can move twice and leave a page out" {
  set_time_limit(120s)

  (first, second, third) =
    (each(Folder.all).path, each(Folder.all).path, each("/c/", "/a/c/", "/b/c/"))
  if first == second { return }
  old_text = table_after("#", lists.read(moves_between(first, second) + "{first} {second}", "#"))
  moves = moves_between(second, third) + "{second} {third}\n{second}x /story"
  _ = expect_either_slash(old_text, confirmed(old_text, lists.read(moves, "#")))
}

test "the earlier folder rules stay, if a form would take a mended link somewhere else" {
  old_text = "folder /a/a/ /b/a/\nfolder /b/ keep\nfolder / /b/a/\n"
  moves = "/b/a/2 /b/a/\n/b/a/a /a/a\n/b/a/2/ /a/2/\n/b/a/3 /a/3"
  listed = confirmed(old_text, lists.read(moves, "#"))
  expect table_after(old_text, listed).ends_with("folder / /a/\n")
  expect expect_either_slash(old_text, listed).ends_with(old_text)
}
