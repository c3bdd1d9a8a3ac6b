// No table is written until the old reader has given the right answers.
import server/scenarios { run_command }
import ../main { failure, move_again, with_lists, with_table }
import ../old_module { OldModule }

test "a table that the old reader disagrees with isn't written" with scenarios {
  with_lists("/a /b\n", "# none\n", () => {
    OldModule.resolve_all.answer_next([none, none])
    expect run_command("moves live")
      == failure(4, ["the old reader says that /a stays, but the lists say it goes to /b"])
  })
}

test "a table that the old reader can't read isn't written" with scenarios {
  with_lists("/a /b\n", "# none\n", () => {
    OldModule.resolve_all.answer_next(old_module.UnreadableTable { message: "line 1" })
    expect run_command("moves live") == failure(4, ["the old reader can't read the table: line 1"])
  })
}

test "the old reader is asked about what was carried over" with scenarios {
  with_table("page /a /b\npage /k keep\nfolder /blog/ /news/\n", "/news/d /story\n", "#\n", () => {
    expect run_command(move_again).exit_code == 0
    expect OldModule.resolve_all.calls[0].args.paths.sorted()
      == ["/a", "/b", "/blog/d", "/k", "/news/d", "/story"]
  })
}

test "the old reader is asked about each form, whether or not it has a rule" with scenarios {
  moves = "/a /b\n/blog/c /news/c\n/blog/d /story\n"
  with_table("folder /blog/ /news/\n", moves, "#\n", () => {
    command = "{move_again} --either-slash"
    expect run_command(command).stderr.lines().last()
      == "redirects: 5 rules for 3 moves. The old reader passed 12 known paths."
    asked = OldModule.resolve_all.calls[0].args.paths
    expect asked[6..] == ["/a/", "/blog/c/", "/blog/d/", "/b/", "/news/c/", "/story/"]

    var answers = OldModule.resolve_all(run_command(command).stdout, copy asked)
    answers[6] = none
    OldModule.resolve_all.answer_next(answers)
    expect run_command(command)
      == failure(4, ["the old reader says that /a/ stays, but the lists say it goes to /b"])
  })
}
