import ./lists

fn check_table(table_text: Str) {
  check(Site(lists.read("/a/1 /m\n/m /b/1", "/a/2")), table_text)
}

test "a right table passes" { check_table("page /a/1 /b/1\npage /m /b/1\n") }

test "the old writer's table fails, since it takes two redirects" {
  expect check_table(OldModule.write_table([("/a/1", "/m"), ("/m", "/b/1")])) fails :wrong_answer(
    "/a/1",
    some("/b/1"),
    some("/m"),
  )
}

test "a table fails if it misses a move, or redirects a live page or a destination" {
  expect check_table("page /a/1 /b/1\n") fails :wrong_answer("/m", _, none)
  expect check_table("page /m /b/1\nfolder /a/ /b/\n") fails :wrong_answer("/a/2", none, _)
  expect check_table("page /a/1 /b/1\npage /m /b/1\nfolder /b/ /c/\n") fails :wrong_answer(
    "/b/1",
    none,
    _,
  )
}

test "a table that can't be read fails" { expect check_table("move /a") fails :unreadable(_) }

test "too few answers don't pass" {
  OldModule.resolve_all.answer_next([])
  expect check_table("") fails :wrong_count
}
