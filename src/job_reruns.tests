// Running the same lists and options again on the table that they gave never makes it longer.
import ./job {
  by_hand, confirmed, expect_only_folders, lines_after, table_after, with_either_slash,
}
import ./lists { Lists }
import ./sample_sites { Change, Folder, moves_between }
import ./sample_tables { Line }

fn rule_count(table_text: Str) -> Int {
  table_text.lines().count(line => not line.starts_with("#"))
}

// With `--either-slash`, a form that was named as held back may gain its rule.
fn expect_reruns_no_longer(old_text: Str, listed: Lists) {
  var plain_text = table_after(old_text, listed), either = with_either_slash(old_text, listed)
  for _ in 0..2 {
    again = table_after(plain_text, listed)
    expect rule_count(again) <= rule_count(plain_text)
    plain_text = again

    (either_text, notices) = copy either
    either = with_either_slash(either_text, listed)
    gained = notices
      .map(notice => "page {notice.cut(' ').0} ")
      .count(rule => either.0.contains(rule) and not either_text.contains(rule))
    expect rule_count(either.0) <= rule_count(either_text) + gained
  }
}

// Most of a folder's pages move, which few drawn changes do.
fn folder_move(from: Folder, to: Folder) -> Change {
  :move_pages(from, to, [:index, :one, :two, :three, :like_a_folder])
}

test "the same lists never make their own table longer" (
  lines: List<Line>,
  from: Folder,
  to: Folder,
  changes: List<Change>,
) {
  set_time_limit(120s)

  old_text = by_hand(lines)
  listed = sample_sites.lists_after([folder_move(from, to)] + changes)
  expect_reruns_no_longer(old_text, confirmed(old_text, listed))
}

test "no folder's move, after any other, makes its own table longer" {
  set_time_limit(120s)

  first = sample_sites.lists_after([folder_move(each(Folder.all), each(Folder.all))])
  old_text = table_after("#", first)
  for from in Folder.all {
    for to in Folder.all {
      listed = sample_sites.lists_after([folder_move(from, to)])
      expect_reruns_no_longer(old_text, confirmed(old_text, listed))
    }
  }
}

test "however often a folder's move is run on its own table, it gains no rule" {
  set_time_limit(120s)

  (from, to) = (each(Folder.all).path, each(Folder.all).path)
  if from == to { return }
  moves = moves_between(from, to) + "{from} {to}"
  lines = lines_after(["#"], moves)
  expect_only_folders(lines)
  expect lines_after([lines.join("\n")], moves) == lines
}

test "a table that grew from being run again grows no more" {
  old_lines = ["folder /a/a/a/ /", "folder /a/a/ /", "folder /a/ /"][each(0, 1)..]
  expect lines_after(old_lines, moves_between("/a/", "/")) == old_lines.map(line => "{line}")
}
