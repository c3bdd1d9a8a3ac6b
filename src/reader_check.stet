// Tests a table's text with the old reader, which is what will serve it. The proofs are about a
// model of that reader, so this is what would catch the real one reading the text differently.
import ./old_module { OldModule }
import ./site { Site }
import ./spellings { Spellings }

pub type Disagreement =
  | unreadable(message: Text)
  | wrong_count
  | wrong_answer(path: Text, expected: Text?, actual: Text?)

// `forms` has the other forms that the site doesn't know, with where the table should send each.
pub fn check(site: Site, table_text: Str, forms: [(Text, Text?)] = []) {
  claim if succeeds {
    any OldModule.resolve_all(text, asked) returned answers {
      text == table_text
        and asked == site.known_paths() + forms.map(form => form.0)
        and answers.size == asked.size
        and (every i in 0..asked.size - forms.size { answers[i] == site.moved.get(asked[i]) })
        and every i, form in forms { answers[asked.size - forms.size + i] == form.1 }
    }
  }

  paths = site.known_paths() + forms.map(form => form.0)
  resolved = OldModule.resolve_all(table_text, paths) catch e {
    fail Disagreement.unreadable(e.message)
  }

  if resolved.size != paths.size { fail Disagreement.wrong_count }
  first_form = paths.size - forms.size
  for i, path in paths {
    invariant every done in 0..min(i, first_form) { resolved[done] == site.moved.get(paths[done]) }
    invariant every done in first_form..i { resolved[done] == forms[done - first_form].1 }

    expected = if i < first_form { site.moved.get(path) } else { forms[i - first_form].1 }
    if resolved[i] != expected { fail Disagreement.wrong_answer(path, expected, resolved[i]) }
  }
}

fn outcome(target: Text?, spellings: Spellings) -> Text {
  if target is some(to) { "goes to {spellings.of(to)}" } else { "stays" }
}

pub fn Disagreement.message(self, spellings: Spellings) -> Text {
  match self {
    :unreadable(message) => "the old reader can't read the table: {message}"
    :wrong_count => "the old reader didn't give one answer for each path"
    :wrong_answer(path, expected, actual) =>
      "the old reader says that {spellings.of(path)} {outcome(actual, spellings)}, "
        + "but the lists say it {outcome(expected, spellings)}"
  }
}
