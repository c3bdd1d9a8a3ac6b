// A table is written whole or not at all, and a refused run leaves the old one.
import server/scenarios {
  CommandResult, check_all_or_nothing, read_file, run_command, start_command, write_file,
}
import ../main { failure, move_again, with_lists, with_table }
import ../old_module { OldModule }

test "--out saves the table, and a run that fails leaves it as it was" with scenarios {
  with_lists("/a /b\n", "# none\n", () => {
    expect run_command("moves live --out table") is CommandResult { exit_code: 0, stdout: "", .. }
    expect read_file("table") == "page /a /b\n"

    write_file("moves", "/c /d\n/d /c\n")
    expect run_command("moves live --out table").exit_code == 1
    write_file("moves", "/c /d\n/e /f\n")
    expect run_command("moves live --out table --max-rules 1").exit_code == 1
    OldModule.resolve_all.answer_next([])
    expect run_command("moves live --out table").exit_code == 4
    expect read_file("table") == "page /a /b\n"
  })
}

test "a refused run leaves the current table as it was" with scenarios {
  in_place = "{move_again} --out table"
  with_table("page /a /b\n", "/c /d\n", "/\n", () => {
    expect run_command("{in_place} --max-rules 1").exit_code == 1
    OldModule.resolve_all.answer_next([])
    expect run_command(in_place).exit_code == 4
    write_file("moves", each("/c /a\n", "/c /c\n", "/c\n", ""))
    expect run_command(in_place).exit_code == 1
    expect read_file("table") == "page /a /b\n"
  })
}

test "--out can't be one of the lists" with scenarios {
  with_lists("/a /b\n", "/\n", () => {
    list = each("moves", "live")
    out = each("./", "") + list
    expect run_command("moves live --out {out}") == failure(2, ["--out would overwrite {list}"])
    expect read_file("moves") == "/a /b\n" and read_file("live") == "/\n"
  })
}

test "a table that can't be saved is reported" with scenarios {
  with_lists("/a /b\n", "# none\n", () => {
    expect run_command("moves live --out missing/table")
      == failure(3, [`couldn't write the table: "missing/table": no such file or folder`])
  })
}

test "output that's lost is reported" with scenarios {
  with_lists("/a /b\n", "# none\n", () => {
    process = start_command("moves live")
    process.close_output()
    expect process.wait_for_exit(1m) == 3
  })
}

test "after a crash or a failing disk, the table is the old one or the new one" with scenarios {
  with_lists("/a /b\n", "# none\n", () => {
    write_file("table", "page /old /older\n")
    check_all_or_nothing("moves live --out table")
  })
}

test "after a crash, a table that's updated in place is the old one or the new one" with scenarios {
  with_table("page /a /b\n", "/b /c\n", "/\n", () => {
    check_all_or_nothing("{move_again} --out table")
  })
}
