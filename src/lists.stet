// Reads the two lists that support staff are given: the pages that moved, and those still live.
import unicode

// `moves` gives each old path the new path that its line names, which may have moved again.
pub data Lists { moves: Map<Text, Text>, live: Set<Text> }

pub type ListKind = moves | live

pub type Reason =
  | stray_return
  | not_two_paths
  | not_one_path
  | bad_path(path: Text, flaw: Flaw)
  | moved_twice(path: Text, first: Text, second: Text)

pub data Mistake { list: ListKind, line_number: Int, reason: Reason }
pub data BadLines { mistakes: List<Mistake> }

// A browser would change a path that has one of these, so a rule for it could never match, or
// could lead somewhere that the list doesn't name.
pub table Flaw     | message: Str {
  no_leading_slash | "doesn't start with /"
  query            | "has a ? or a #, but rules only match paths"
  double_slash     | "has two slashes in a row, or a backslash"
  dot_segment      | "has . or .. as one of its parts"
  invisible        | "has an invisible character"
}

fn is_invisible(char: Char) -> Bool {
  char.is_space() or char.is_unsafe_to_print() or unicode.is_default_ignorable(char)
}

fn is_dot_segment(segment: Str) -> Bool { segment.lower_ascii().replace("%2e", ".") is "." | ".." }

fn flaw_in(path: Str) -> Flaw? {
  if path.chars.any(is_invisible) { return :invisible }
  if not path.starts_with("/") { return :no_leading_slash }
  if path.has('?') or path.has('#') { return :query }
  if path.contains("//") or path.has('\\') { return :double_slash }
  if path.split('/').any(is_dot_segment) { return :dot_segment }
  none
}

fn check_path(path: Str) {
  if flaw_in(path) is some(flaw) { fail Reason.bad_path(path, flaw) }
}

fn Lists.add_move(edit self, words: [Str]) {
  [from, to] = words else fail Reason.not_two_paths
  check_path(from)
  check_path(to)
  if @moves.get(from) is some(first) and first != to { fail Reason.moved_twice(from, first, to) }
  @moves[from] = to
}

fn Lists.add_live(edit self, words: [Str]) {
  [path] = words else fail Reason.not_one_path
  check_path(path)
  @live.add(path)
}

fn Lists.add_line(edit self, list: ListKind, line: Str) {
  // An editor shows a new line there, which would be lost if this one is a comment.
  if line.trim().has('\r') { fail Reason.stray_return }

  words = line.words().list()
  if words.is_empty() or words[0].starts_with("#") { return }
  match list {
    :moves => @add_move(words)
    :live => @add_live(words)
  }
}

// Fails with every line that's wrong, so that a long list can be mended in one go.
pub fn read(moves_text: Str, live_text: Str) -> Lists {
  var lists = Lists { moves: Map(), live: Set() }, mistakes = List<Mistake>()
  for (list, text) in [(ListKind.moves, moves_text), (ListKind.live, live_text)] {
    for index, line in text.lines() {
      lists.add_line(list, line) catch reason {
        mistakes.push(Mistake { list, line_number: index + 1, reason })
      }
    }
  }

  if not mistakes.is_empty() { fail BadLines { mistakes } }
  lists
}

pub fn Reason.message(self) -> Text {
  match self {
    :stray_return => "has a carriage return inside it, but lines have to end with LF or CR LF"
    :not_two_paths => "expected an old path and a new path, with spaces or a tab between them"
    :not_one_path => "expected one path"
    :bad_path(path, flaw) => "{path} {flaw.message}"
    :moved_twice(path, first, second) => "{path} moves to {second}, but it already moved to {first}"
  }
}
