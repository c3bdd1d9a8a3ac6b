// Reads the two lists that support staff are given: the pages that moved, and those still live.
import unicode
import ./browser { as_sent }
import ./spellings { Spellings }

part proofs/lists

// `moves` gives each old path the new path that its line names, which may have moved again. Every
// path is in the browser's spelling, so a page is one path however it was typed.
pub data Lists {
  moves: Map<Text, Text>,
  live: Set<Text>,
  spellings: Spellings = Spellings(),
  empty: List<ListKind> = [],  // These are refused by the caller, so that it can show circles too.
}

pub type ListKind = moves | live

// Every page on either list, once.
pub fn Lists.pages(self) -> Set<Text> {
  claim every path: Text { result.has(path) == @names(path) }

  Set.of(@moves.keys() + @moves.values() + @live.keys())
}

pub spec fn Lists.names(self, path: Str) -> Bool {
  @moves.has(path) or @live.has(path) or any _, to in @moves { to == path }
}

// The paths that are typed on a line, which are its words. A comment has none.
pub spec fn typed_on(line: Str) -> [[u8]] {
  words = line.bytes.word_list()
  if words.size > 0 and words[0].starts_with("#") { [] } else { words }
}

// What a line lists. Each path stands for what a browser sends for it.
pub spec fn entry(line: Str) -> [[u8]] { typed_on(line).map(path => as_sent(path)) }

// Each of the lines is among the moves, and each move is on one of the lines.
pub spec fn spells_moves(lines: [Str], moves: Map<Text, Text>) -> Bool {
  (every line in lines {
    entry(line).size == 0 or any from, to in moves { entry(line) == [from.bytes, to.bytes] }
  })
    and every from, to in moves {
      any line in lines { entry(line) == [from.bytes, to.bytes] }
    }
}

pub spec fn spells_live(lines: [Str], live: Set<Text>) -> Bool {
  (every line in lines {
    entry(line).size == 0 or any path in live { entry(line) == [path.bytes] }
  })
    and every path in live {
      any line in lines { entry(line) == [path.bytes] }
    }
}

// A failed export leaves a file like this. `lines` drops a byte order mark.
pub spec fn is_blank_file(text: Str) -> Bool {
  every line in text.lines() { line.bytes.word_list().size == 0 }
}

spec fn is_typed(lines: [Str], spelling: Str) -> Bool {
  any line in lines { typed_on(line).has(spelling.bytes) }
}

// The name that a message gives each old path is a spelling of it, which is on one of the lines.
pub spec fn names_moves_as_typed(move_lines: [Str], live_lines: [Str], lists: Lists) -> Bool {
  every from, _ in lists.moves {
    name = lists.spellings.of(from)
    as_sent(name.bytes) == from.bytes and (is_typed(move_lines, name) or is_typed(live_lines, name))
  }
}

pub type Reason =
  | stray_break
  | not_two_paths
  | not_one_path
  | bad_path(path: Text, flaw: Flaw)
  | moved_twice(path: Text, first: Text, second: Text)

pub data Mistake { list: ListKind, line_number: Int, reason: Reason }
pub data BadLines { mistakes: List<Mistake>, empty: List<ListKind> }

// A browser would change a path that has one of these, so a rule for it could never match, or
// could lead somewhere that the list doesn't name.
pub table Flaw     | message: Str {
  no_leading_slash | "doesn't start with /"
  query            | "has a ? or a #, but rules only match paths"
  double_slash     | "has two slashes in a row, or a backslash"
  dot_segment      | "has . or .. as one of its parts"
  invisible        | "has an invisible character"
}

fn is_invisible(char: Char) -> Bool {
  char.is_space() or char.is_unsafe_to_print() or unicode.is_default_ignorable(char)
}

fn is_dot_segment(segment: Str) -> Bool { segment.lower_ascii().replace("%2e", ".") is "." | ".." }

pub spec fn is_one_field(text: [u8]) -> Bool {
  every byte in text { byte is not ' ' | '\n' | '\r' }
}

// What the old reader needs of a path, to read it in a rule and to redirect it.
pub spec fn is_plain(path: [u8]) -> Bool {
  opaque
  is_one_field(path) and path.starts_with("/") and not path.contains("//") and not path.has('\\')
}

pub spec fn has_plain_paths(lists: Lists) -> Bool {
  (every from, to in lists.moves { is_plain(from.bytes) and is_plain(to.bytes) })
    and every path in lists.live { is_plain(path.bytes) }
}

fn flaw_in(path: Str) -> Flaw? {
  claim if result is none and is_one_field(path.bytes) { is_plain(path.bytes) }

  if path.chars.any(is_invisible) { return :invisible }
  if not path.starts_with("/") { return :no_leading_slash }
  if path.has('?') or path.has('#') { return :query }
  if path.contains("//") or path.has('\\') { return :double_slash }
  if path.split('/').any(is_dot_segment) { return :dot_segment }
  none
}

// Flaws are looked for in the path as it's typed, since an escape would hide an invisible
// character.
pub fn read_path(edit spellings: Spellings, typed: Str) -> Text {
  if flaw_in(typed) is some(flaw) { fail Reason.bad_path(typed, flaw) }
  proof is_sent_plain(typed.bytes)
  spellings.add(typed)
}

// These are Unicode's line endings, apart from LF.
fn has_stray_break(line: Str) -> Bool {
  line.trim().chars.any(char => char is '\r' | '\x0b' | '\x0c' | '\u{85}' | '\u{2028}' | '\u{2029}')
}

// The line is blank, or a comment, or has `count` paths without a flaw.
spec fn is_well_formed(line: Str, count: Int) -> Bool {
  not has_stray_break(line)
    and (entry(line).size == 0
      or (entry(line).size == count
        and every word in line.words().list() { flaw_in(word) is none }))
}

// No old path is given two new paths.
spec fn are_consistent(lines: [Str]) -> Bool {
  every one in lines {
    every other in lines {
      if entry(one) is [from, to]
          and entry(other) is [other_from, other_to]
          and from == other_from {
        to == other_to
      }
    }
  }
}

pub fn words_on(line: Str) -> List<Str> {
  claim if succeeds { result.map(word => word.bytes) == typed_on(line) }
  claim if succeeds {
    every word in result { is_one_field(word.bytes) }
  }

  // An editor shows a new line there, which would be lost if this one is a comment.
  if has_stray_break(line) { fail Reason.stray_break }

  words = line.words().list()
  if words.is_empty() or words[0].starts_with("#") { [] } else { words }
}

fn add_move(edit moves: Map<Text, Text>, edit spellings: Spellings, line: Str) {
  words = words_on(line)
  if words.is_empty() { return }
  [typed_from, typed_to] = words else fail Reason.not_two_paths
  from = read_path(edit spellings, typed_from)
  to = read_path(edit spellings, typed_to)
  if moves.get(from) is some(first) and first != to {
    fail Reason.moved_twice(typed_from, spellings.of(first), typed_to)
  }

  moves[from] = to
}

fn add_live(edit live: Set<Text>, edit spellings: Spellings, line: Str) {
  words = words_on(line)
  if words.is_empty() { return }
  [typed] = words else fail Reason.not_one_path
  live.add(read_path(edit spellings, typed))
}

pub fn are_blank(lines: [Str]) -> Bool { lines.all(line => line.words().list().is_empty()) }

// Fails with every line that's wrong, so that a long list can be mended in one go.
pub fn read(moves_text: Str, live_text: Str) -> Lists {
  // No line is lost, each path is what a browser sends for it, and nothing is made up.
  claim if succeeds { spells_moves(moves_text.lines(), result.moves) }
  claim if succeeds { spells_live(live_text.lines(), result.live) }

  claim if succeeds { has_plain_paths(result) }
  claim if succeeds {
    names_moves_as_typed(moves_text.lines(), live_text.lines(), result)
  }

  claim if succeeds { result.empty.has(:moves) == is_blank_file(moves_text) }
  claim if succeeds { result.empty.has(:live) == is_blank_file(live_text) }

  // It fails if a line is wrong, and only then.
  claim succeeds
    == ((every line in moves_text.lines() { is_well_formed(line, 2) })
      and are_consistent(moves_text.lines())
      and every line in live_text.lines() { is_well_formed(line, 1) })

  var moves = Map<Text, Text>()
  var live = Set<Text>()
  var spellings = Spellings()
  var mistakes = List<Mistake>()
  move_lines = moves_text.lines()
  for index, line in move_lines {
    invariant if mistakes.is_empty() { spells_moves(move_lines[..index], moves) }
    invariant mistakes.is_empty()
      == (are_consistent(move_lines[..index])
        and every done in move_lines[..index] { is_well_formed(done, 2) })

    invariant every _, name in spellings.typed { is_typed(move_lines, name) }
    invariant every from, _ in moves {
      spellings.typed.has(from)
        or (is_typed(move_lines, from) and as_sent(from.bytes) == from.bytes)
    }

    add_move(edit moves, edit spellings, line) catch reason {
      mistakes.push(Mistake { list: :moves, line_number: index + 1, reason })
    }
  }

  spec moves_are_right = mistakes.is_empty()
  live_lines = live_text.lines()
  for index, line in live_lines {
    invariant if mistakes.is_empty() { spells_moves(move_lines, moves) }
    invariant if mistakes.is_empty() { spells_live(live_lines[..index], live) }
    invariant mistakes.is_empty()
      == (moves_are_right and every done in live_lines[..index] { is_well_formed(done, 1) })

    invariant every _, name in spellings.typed {
      is_typed(move_lines, name) or is_typed(live_lines, name)
    }

    invariant every from, _ in moves {
      spellings.typed.has(from)
        or (is_typed(move_lines, from) and as_sent(from.bytes) == from.bytes)
    }

    add_live(edit live, edit spellings, line) catch reason {
      mistakes.push(Mistake { list: :live, line_number: index + 1, reason })
    }
  }

  var empty = List<ListKind>()
  if are_blank(move_lines) { empty.push(:moves) }
  if are_blank(live_lines) { empty.push(:live) }

  if not mistakes.is_empty() { fail BadLines { mistakes, empty } }
  Lists { moves, live, spellings, empty }
}

pub fn Reason.message(self) -> Text {
  match self {
    :stray_break => "has a line break inside it, but lines have to end with LF or CR LF"
    :not_two_paths => "expected an old path and a new path, with spaces or a tab between them"
    :not_one_path => "expected one path"
    :bad_path(path, flaw) => "{path} {flaw.message}"
    :moved_twice(path, first, second) => "{path} moves to {second}, but it already moved to {first}"
  }
}
