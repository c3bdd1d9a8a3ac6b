// Tests a table's text with the old reader, which is what will serve it. The proofs stop at the
// rules, so this is what would catch a slip in their text, or a reader that reads them differently.
import ./old_module { OldModule }
import ./site { Site }
import ./spellings { Spellings }

pub type Disagreement =
  | unreadable(message: Text)
  | wrong_count
  | wrong_answer(path: Text, expected: Text?, actual: Text?)

spec fn right_answer(site: Site, forms: Map<Text, Text?>, path: Str) -> Text? {
  if forms.has(path) { forms[path] } else { site.moved.get(path) }
}

// `forms` has the other forms that the site doesn't know, with where the table should send each.
pub fn check(site: Site, table_text: Str, forms: Map<Text, Text?> = Map()) {
  claim if succeeds {
    any OldModule.resolve_all(text, asked) returned answers {
      text == table_text
        and asked == site.known_paths() + forms.keys()
        and answers.size == asked.size
        and every i, path in asked { answers[i] == right_answer(site, forms, path) }
    }
  }

  paths = site.known_paths() + forms.keys()
  resolved = OldModule.resolve_all(table_text, paths) catch e {
    fail Disagreement.unreadable(e.message)
  }

  if resolved.size != paths.size { fail Disagreement.wrong_count }
  for i, path in paths {
    expected = if forms.get(path) is some(to) { to } else { site.moved.get(path) }
    if resolved[i] != expected { fail Disagreement.wrong_answer(path, expected, resolved[i]) }
  }
}

fn outcome(target: Text?, spellings: Spellings) -> Text {
  if target is some(to) { "goes to {spellings.of(to)}" } else { "stays" }
}

pub fn Disagreement.message(self, spellings: Spellings) -> Text {
  match self {
    :unreadable(message) => "the old reader can't read the table: {message}"
    :wrong_count => "the old reader didn't give one answer for each path"
    :wrong_answer(path, expected, actual) =>
      "the old reader says that {spellings.of(path)} {outcome(actual, spellings)}, "
        + "but the lists say it {outcome(expected, spellings)}"
  }
}
