// Builds the lists of a small site from generated changes. There are only a few folders and names,
// so that the changes often overlap.
import ./lists { Lists }

pub table Folder | path: Str {
  root           | "/"
  a              | "/a/"
  b              | "/b/"
  a_in_a         | "/a/a/"
  b_in_a         | "/a/b/"
  a_in_b         | "/b/a/"
}

pub table Page  | text: Str {
  index         | ""
  one           | "1"
  two           | "2"
  three         | "3"
  like_a_folder | "a"
  nested        | "a/1"
}

pub type Change =
  | move_pages(from: Folder, to: Folder, pages: List<Page>)
  | rename(from: Folder, old_page: Page, to: Folder, new_page: Page)
  | keep(Folder, Page)

pub fn last_place(listed: Lists, path: Str) -> Text {
  var at = "{path}"
  while listed.moves.get(at) is some(next) { at = next }
  at
}

fn add_move(edit listed: Lists, from: Str, to: Str) {
  if not listed.moves.has(from) and not listed.live.has(from) and last_place(listed, to) != from {
    listed.moves[from] = to
  }
}

// Leaves out each change that would contradict an earlier one, so that the lists have a table.
pub fn lists_after(changes: [Change]) -> Lists {
  var listed = Lists { moves: Map(), live: Set() }
  for change in changes {
    match change {
      :move_pages(from, to, pages) => for page in pages {
        add_move(edit listed, from.path + page.text, to.path + page.text)
      }
      :rename(from, old_page, to, new_page) =>
        add_move(edit listed, from.path + old_page.text, to.path + new_page.text)
      :keep(folder, page) => if not listed.moves.has(folder.path + page.text) {
        listed.live.add(folder.path + page.text)
      }
    }
  }

  listed
}

// The lines for pages that keep their names as they move from one folder to another.
pub fn moves_between(from: Str, to: Str, names: [Text] = ["1", "2", "3"]) -> Text {
  names.map(name => "{from}{name} {to}{name}\n").join("")
}

pub fn numbered_names(count: Int) -> List<Text> { List.filled_by(count, i => "p{i + 1}") }
