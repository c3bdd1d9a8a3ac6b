// Tests a table's text with the old reader, which is what will serve it. The proofs stop at the
// rules, so this is what would catch a slip in their text, or a reader that reads them differently.
import ./old_module { OldModule }
import ./site { Site }
import ./spellings { Spellings }

pub type Disagreement =
  | unreadable(message: Text)
  | wrong_count
  | wrong_answer(path: Text, expected: Text?, actual: Text?)

pub fn check(site: Site, table_text: Str) {
  claim if succeeds {
    any OldModule.resolve_all(text, asked) returned answers {
      text == table_text
        and asked == site.known_paths()
        and answers.size == asked.size
        and every i, path in asked { answers[i] == site.moved.get(path) }
    }
  }

  paths = site.known_paths()
  resolved = OldModule.resolve_all(table_text, paths) catch e {
    fail Disagreement.unreadable(e.message)
  }

  if resolved.size != paths.size { fail Disagreement.wrong_count }
  for i, path in paths {
    expected = site.moved.get(path)
    if resolved[i] != expected { fail Disagreement.wrong_answer(path, expected, resolved[i]) }
  }
}

fn outcome(target: Text?, spellings: Spellings) -> Text {
  if target is some(to) { "goes to {spellings.of(to)}" } else { "stays" }
}

pub fn Disagreement.message(self, spellings: Spellings) -> Text {
  match self {
    :unreadable(message) => "the old reader can't read the table: {message}"
    :wrong_count => "the old reader didn't give one answer for each path"
    :wrong_answer(path, expected, actual) =>
      "the old reader says that {spellings.of(path)} {outcome(actual, spellings)}, "
        + "but the lists say it {outcome(expected, spellings)}"
  }
}
