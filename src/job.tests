// The helpers that run a job as the command does, and the tests of generated sites that move again.
import ./carry_model { expect_carried_over, last_stops }
import ./old_module { OldModule }
import ./sample_sites { Change }
import ./sample_tables { Line }

fn run_job(old_text: Str, listed: Lists, either_slash: Bool) -> NewTable {
  now = current.read(old_text)
  Job(listed, now, either_slash).new_table()
}

pub fn table_after(old_text: Str, listed: Lists) -> Text {
  run_job(old_text, listed, either_slash: false).text
}

// Returns the table, and the messages about its forms.
pub fn with_either_slash(old_text: Str, listed: Lists) -> (Text, List<Text>) {
  new = run_job(old_text, listed, either_slash: true)
  (new.text, new.form_notices)
}

// Lists each destination that the table redirects as live, as staff are told to.
pub fn confirmed(old_text: Str, take listed: Lists) -> Lists {
  ends = listed.moves.values().filter(to => not listed.moves.has(to))
  for i, answer in OldModule.resolve_all(old_text, ends) {
    if answer is not none { listed.live.add(ends[i]) }
  }

  listed
}

// Returns the lines of the new table, once the model has passed it.
pub fn lines_after(old_lines: [Str], moves: Str, live: Str = "") -> List<Text> {
  old_text = old_lines.join("\n")
  listed = confirmed(old_text, lists.read(moves, live))
  new_text = table_after(old_text, listed)
  expect_carried_over(old_text, listed, new_text)
  new_text.lines().map(line => "{line}")
}

// Pages that all moved together need no rules of their own, under any of their names.
pub fn expect_only_folders(lines: [Text]) {
  expect lines.filter(rule => rule.starts_with("page")).is_empty()
}

// A table is refused for a circle just if the old reader would send a visitor around one.
fn is_accepted(table_text: Str) -> Bool {
  now = current.read(table_text) catch _ { return false }
  carried = carry.into_lists(lists.read("#", "#"), now)
  _ = Site(carried) catch e {
    expect not e.circles.is_empty()
    for circle in e.circles {
      expect OldModule.resolve_all(table_text, circle)
        == (circle[1..] + circle[..1]).map(path => some(path))
    }

    return false
  }

  _ = last_stops(table_text, now.moves.keys())
  true
}

// A line that would be refused is left out, so that long tables are tried too.
pub fn by_hand(lines: [Line]) -> Text {
  var text = "# by hand\n"
  for line in lines {
    if is_accepted(text + line.text()) { text.add(line.text()) }
  }

  text
}

test "a table written by hand is carried over" (lines: List<Line>, changes: List<Change>) {
  set_time_limit(120s)

  old_text = by_hand(lines)
  listed = confirmed(old_text, sample_sites.lists_after(changes))
  expect_carried_over(old_text, listed, table_after(old_text, listed))
}

test "a site can move again and again" (
  first: List<Change>,
  second: List<Change>,
  third: List<Change>,
) {
  set_time_limit(120s)

  var old_text = "# none\n"
  for changes in [first, second, third] {
    listed = confirmed(old_text, sample_sites.lists_after(changes))
    new_text = table_after(old_text, listed)
    expect_carried_over(old_text, listed, new_text)
    old_text = new_text
  }
}

test "lists that have gained lines can be run on their own table" (
  first: List<Change>,
  added: List<Change>,
) {
  set_time_limit(120s)

  old_text = table_after("#", sample_sites.lists_after(first))
  listed = confirmed(old_text, sample_sites.lists_after(first + added))
  expect_carried_over(old_text, listed, table_after(old_text, listed))
}
