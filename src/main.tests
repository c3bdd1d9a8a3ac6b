// Runs the real main on a simulated machine, with the real Python module. This file has the helpers
// for that, and the tests of the arguments. Each other subject has a file in command/.
import server/scenarios { CommandResult, run_command, write_file }

pub const move_again = "moves live --current table"
pub const either_slash = "moves live --either-slash"

pub fn with_lists(moves: Str, live: Str, scene: fn()) {
  scenarios.run(main, autostart: false, files: [("moves", moves), ("live", live)], scene)
}

pub fn with_table(table_text: Str, moves: Str, live: Str, scene: fn()) {
  with_lists(moves, live, () => {
    write_file("table", table_text)
    scene()
  })
}

pub fn list_of(lines: [Text]) -> Text {
  if lines.is_empty() { "# none" } else { lines.join("\n") }
}

pub fn failure(exit_code: u8, messages: [Str]) -> CommandResult {
  CommandResult { exit_code, stderr: messages.map(message => "redirects: {message}\n").join("") }
}

// The command succeeds and prints just these rules.
pub fn expect_table(command: Str, rules: [Str]) {
  written = run_command(command)
  expect written.exit_code == 0
  expect written.stdout == rules.join("\n") + "\n"
}

test "the list of live pages can't be left out" with scenarios {
  with_lists("/a /b\n", "# none\n", () => {
    expect run_command("moves").exit_code == 2
    expect run_command("moves typo") == failure(2, [`"typo": no such file or folder`])
  })
}

test "--help gives --either-slash" with scenarios {
  with_lists("", "", () => {
    expect run_command("--help").stdout.contains("--either-slash")
  })
}
