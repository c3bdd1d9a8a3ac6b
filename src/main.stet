// redirects MOVES LIVE
//
// Writes a redirect table for the pages that moved, once the old reader has tested it.
import cli
import io
import ./folders
import ./lists
import ./reader_check
import ./redirects
import ./site { Site }

// Writes a short redirect table for a site's moved pages, which leaves its live pages alone.
data Options {
  moves: cli.File,  // the moved pages, with an old path and a new path on each line
  live: cli.File,   // the pages that are still live, with a path on each line
}

Options is cli.Cli { moves as "MOVES", live as "LIVE" }

table Cause        | exit_code: u8 {
  refused          | 1
  unreadable       | 2
  unwritable       | 3
  reader_disagrees | 4
}

type Failure { cause: Cause, messages: List<Text> }

fn read_list(file: cli.File) -> Text {
  io.read_text(file.path()) catch e { fail Failure { cause: :unreadable, messages: ["{e}"] } }
}

fn describe(mistake: lists.Mistake, options: Options) -> Text {
  file = match mistake.list {
    :moves => options.moves
    :live => options.live
  }

  "{file.text()}:{mistake.line_number}: {mistake.reason.message()}"
}

fn read_site(options: Options) -> Site {
  moves_text = read_list(options.moves)
  live_text = read_list(options.live)
  listed = lists.read(moves_text, live_text) catch e {
    fail Failure {
      cause: :refused,
      messages: e.mistakes.map(mistake => describe(mistake, options)),
    }
  }

  Site(listed) catch e { fail Failure { cause: :refused, messages: e.messages() } }
}

fn publish(table_text: Str) {
  io.write_stdout(table_text) catch e {
    fail Failure { cause: :unwritable, messages: ["couldn't write the table: {e}"] }
  }
}

fn run(options: Options) {
  // Only a table that the old reader has passed is written.
  claim before publish(text) { reader_check.check(table_text: text) returned _ }

  site = read_site(options)
  rules = redirects.with_page_rules(site, folders.choose_rules(site))
  table_text = redirects.table_text(rules)
  reader_check.check(site, table_text) catch e {
    fail Failure { cause: :reader_disagrees, messages: [e.message()] }
  }

  publish(table_text)
  moves = site.moved.size.with_noun("move")
  paths = site.known_paths().size.with_noun("known path")
  say("{rules.size.with_noun("rule")} for {moves}. The old reader passed {paths}.")
}

// This escapes any control character that a wrong line held.
fn say(message: Str) { io.print_error("redirects: {message}") }

fn main() -> u8 {
  options = cli.read<Options>("redirects") catch e { return cli.report(e) }
  run(options) catch failure {
    for message in failure.messages { say(message) }
    return failure.cause.exit_code
  }

  0
}
