// What a new table has to do, given the current one. It's written from NOTES.md's rules for
// `--current`, and has the old reader say what each table does.
import ./current
import ./lists { Lists }
import ./old_module { OldModule }
import ./sample_sites { Folder }
import ./sample_tables { resolve_slowly }

// The sample sites' pages and an unlisted one, in each of their folders and in some below those.
fn visitors() -> List<Text> {
  subfolders = ["", "a/", "b/", "a/a/", "a/b/", "b/a/", "b/b/"]
  above = Folder.all.flat_map(folder => subfolders.map(subfolder => folder.path + subfolder))
  names = ["", "1", "2", "3", "a", "x", "1/", "x/"]
  Set.of(above.flat_map(folder => names.map(name => folder + name))).keys()
}

pub fn one_redirect(table_text: Str, path: Str) -> Text? {
  OldModule.resolve_all(table_text, ["{path}"])[0]
}

pub fn last_stops(table_text: Str, paths: [Text]) -> List<Text> {
  var places = copy paths
  for _ in 0..20 {
    answers = OldModule.resolve_all(table_text, places)
    if answers.all(to => to is none) { return places }
    for i, next in answers {
      if next is some(place) { places[i] = place }
    }
  }

  panic("a visitor is redirected forever")
}

// The listed old paths that the table sends straight to their final destinations.
fn made_moves(table_text: Str, listed: Lists) -> List<Text> {
  listed.moves.keys()
    .filter(from => one_redirect(table_text, from) == sample_sites.last_place(listed, from))
}

// `other_forms` has the forms that move with their pages, and `tied` has the tied ones.
pub fn expect_carried_over(
  old_text: Str,
  listed: Lists,
  new_text: Str,
  other_forms: [Text] = [],
  tied: [Text] = [],
) {
  named = listed.moves.keys() + listed.moves.values() + listed.live.keys()
  answer = OldModule.resolve_all(new_text, named)
  for i, page in named {
    expect (answer[i] else page) == sample_sites.last_place(listed, page)
  }

  paths = visitors().filter(path => not named.has(path) and not tied.has(path))
  (before, after) = (OldModule.resolve_all(old_text, paths), OldModule.resolve_all(new_text, paths))
  old_places = List.filled_by(paths.size, i => before[i] else paths[i])
  ends = last_stops(new_text, old_places)
  expect last_stops(new_text, paths) == ends

  now = current.read(old_text)
  moved = listed.moves.keys() + now.moves.keys()
  made = made_moves(old_text, listed)

  // The next move can start from this table.
  new = current.read(new_text)
  for i, path in paths {
    if now.moves.has(path) or (named.has(old_places[i]) and not made.has(old_places[i])) {
      expect after[i] == ends[i]
    } else if made.has(old_places[i]) and resolve_slowly(new.folders.rules, path) == old_places[i] {
      expect not new.moves.has(path) or other_forms.has(path)
    }

    if now.kept.has(path) { expect after[i] is none }
    if before[i] is none
        and now.folders.rules.first_where(rule => rule.matches(path)) is some(kept) {
      expect after[i] is none
        or moved.any(page => page.starts_with(kept.source))
        or other_forms.has(path)
    }
  }
}
