import ./forms_model { expect_either_slash }
import ./job { by_hand, confirmed, table_after, with_either_slash }
import ./lists
import ./sample_sites { Change, Folder, moves_between }
import ./sample_tables { Line }

test "with either slash, a first table gains just the rules that its forms need" (
  changes: List<Change>,
) {
  set_time_limit(120s)

  expect_either_slash("# none\n", sample_sites.lists_after(changes))
}

test "with either slash, a table written by hand is carried over" (
  lines: List<Line>,
  changes: List<Change>,
) {
  set_time_limit(120s)

  old_text = by_hand(lines)
  expect_either_slash(old_text, confirmed(old_text, sample_sites.lists_after(changes)))
}

test "with either slash, a site can move again" (first: List<Change>, second: List<Change>) {
  set_time_limit(120s)

  (old_text, _) = with_either_slash("# none\n", sample_sites.lists_after(first))
  expect_either_slash(old_text, confirmed(old_text, sample_sites.lists_after(second)))
}

test "with either slash, lists that may have gained lines can be run on their own table" (
  first: List<Change>,
  added: List<Change>,
) {
  set_time_limit(120s)

  (old_text, _) = with_either_slash("# none\n", sample_sites.lists_after(first))
  listed = sample_sites.lists_after(first + each(added, []))
  expect_either_slash(old_text, confirmed(old_text, listed))
}

test "with either slash, any folder can move twice and leave a page out" {
  set_time_limit(120s)

  (first, second, third) =
    (each(Folder.all).path, each(Folder.all).path, each("/c/", "/a/c/", "/b/c/"))
  if first == second { return }
  old_text = table_after("#", lists.read(moves_between(first, second) + "{first} {second}", "#"))
  moves = moves_between(second, third) + "{second} {third}\n{second}x /story"
  expect_either_slash(old_text, confirmed(old_text, lists.read(moves, "#")))
}

test "the earlier folder rules stay, if a form would take a mended link somewhere else" {
  old_text = "folder /a/a/ /b/a/\nfolder /b/ keep\nfolder / /b/a/\n"
  moves = "/b/a/2 /b/a/\n/b/a/a /a/a\n/b/a/2/ /a/2/\n/b/a/3 /a/3"
  listed = confirmed(old_text, lists.read(moves, "#"))
  expect table_after(old_text, listed).ends_with("folder / /a/\n")
  expect with_either_slash(old_text, listed).0.ends_with(old_text)
  expect_either_slash(old_text, listed)
}
