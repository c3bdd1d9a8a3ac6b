// redirects MOVES LIVE [--current TABLE] [--either-slash] [--out FILE] [--max-rules N]
//
// Writes a redirect table for the pages that moved, once the old reader has tested it.
import cli
import io
import system
import ./carry
import ./chains
import ./current { Current }
import ./job { Job }
import ./lists { Lists }
import ./promises
import ./reader_check

// Whatever is published keeps the promises, for the lists in the files that the user named.
claim before publish(_, table_text) {
  any cli.read<Options>(_, _, _, _, _) returned options {
    any read_lists(given) returned listed {
      identical(given, options) and promises.lists_are_obeyed(table_text.bytes, listed)
    }
  }
}

// It loses none of the links in the current table that the user named.
claim before publish(_, table_text) {
  any cli.read<Options>(_, _, _, _, _) returned options {
    any read_current(given) returned (now, wrong) {
      any read_lists(_) returned listed {
        identical(given, options)
          and wrong.is_empty()
          and promises.links_are_kept(table_text.bytes, listed, now, options.either_slash)
      }
    }
  }
}

// With `--either-slash`, a link to a moved or live page works with or without its last slash.
claim before publish(_, table_text) {
  any cli.read<Options>(_, _, _, _, _) returned options {
    any read_current(given) returned (now, _) {
      any read_lists(_) returned listed {
        identical(given, options)
          and if options.either_slash { promises.forms_work(table_text.bytes, listed, now) }
      }
    }
  }
}

// With `--either-slash`, no chain of moves breaks at a slash.
claim before publish(_, _) {
  any cli.read<Options>(_, _, _, _, _) returned options {
    any read_lists(_) returned listed {
      not options.either_slash or promises.ends_are_clear(listed)
    }
  }
}

// An empty file never produces a table or replaces one.
claim before publish(_, _) {
  every io.read_text(_, _) returned text { not lists.is_blank_file(text) }
}

// It goes where the user asked.
claim before publish(out, _) {
  any cli.read<Options>(_, _, _, _, _) returned options { out == options.out?.path() }
}

// Only a table that the old reader has passed is published, and it was asked about these lists.
claim before publish(_, table_text) {
  any reader_check.check(site, text, _) returned _ {
    text == table_text and any read_lists(_) returned listed { site.covers(listed) }
  }
}

// There's no other way to write a table, or to add to one. cli prints the help.
claim never uses files except [files.read, publish]
claim never uses Stdout except [cli.read, cli.report, publish]
claim before publish(_, _) { publish never called }

// Writes a short redirect table for a site's moved pages, which leaves its live pages alone.
data Options {
  moves: cli.File,        // the moved pages, with an old path and a new path on each line
  live: cli.File,         // the pages that are still live, with a path on each line
  current: cli.File?,     // the table that the site uses now, whose redirects are carried over
  either_slash: Bool,     // treat each listed page alike with or without its last slash
  out: cli.File?,         // save the table in this file, in place of printing it
  max_rules: RuleLimit?,  // refuse a table that has more than N rules
}

type RuleLimit = Int where it >= 1

Options is cli.Cli {
  moves as "MOVES",
  live as "LIVE",
  current as "--current TABLE",
  either_slash as "--either-slash",
  out as "-o --out FILE",
  max_rules as "--max-rules N"
}

table Cause        | exit_code: u8 {
  refused          | 1
  bad_argument     | 2
  unwritable       | 3
  reader_disagrees | 4
}

type Failure { cause: Cause, messages: List<Text> }

fn read_list(file: cli.File) -> Text {
  io.read_text(file.path()) catch e { fail Failure { cause: :bad_argument, messages: ["{e}"] } }
}

fn Options.file(self, list: lists.ListKind) -> read cli.File {
  match list {
    :moves => @moves
    :live => @live
  }
}

fn describe_empty(file: cli.File, what: Str = "list") -> Text {
  "{file.text()} is empty, but a {what} that's meant to be empty needs a comment, such as `# none`"
}

fn describe_line(file: cli.File, line_number: Int, reason: Str) -> Text {
  // The reason may quote a path that has control characters, and `say` lets color codes through.
  "{file.text()}:{line_number}: {system.unquoted_line(reason)}"
}

fn describe(mistake: lists.Mistake, options: Options) -> Text {
  describe_line(options.file(mistake.list), mistake.line_number, mistake.reason.message())
}

// Returns the current table, and what's wrong with it. A wrong table counts as one with no rules,
// so that the lists can be checked too before the run is refused.
fn read_current(options: Options) -> (Current, List<Text>) {
  claim if succeeds and result.1.is_empty() and options.current is some(file) {
    any io.read_text(path, _) returned text {
      path == file.path() and current.spells(text.lines(), result.0)
    }
  }

  claim if succeeds and result.1.is_empty() {
    every io.read_text(_, _) returned text { not lists.is_blank_file(text) }
  }

  file = options.current else return (Current(), [])
  text = read_list(file)
  now = current.read(text) catch e {
    if e.is_empty { return (Current(), [describe_empty(file, "table")]) }
    return (
      Current(),
      e.mistakes.map(wrong => describe_line(file, wrong.line_number, wrong.reason.message())),
    )
  }

  (now, [])
}

fn read_lists(options: Options) -> Lists {
  claim if succeeds {
    any io.read_text(path, _) returned text {
      path == options.moves.path() and lists.spells_moves(text.lines(), result.moves)
    }
  }

  claim if succeeds {
    any io.read_text(path, _) returned text {
      path == options.live.path() and lists.spells_live(text.lines(), result.live)
    }
  }

  claim if succeeds { lists.has_plain_paths(result) }
  claim if succeeds {
    any io.read_text(_, _) returned one {
      any io.read_text(_, _) returned other {
        lists.names_moves_as_typed(one.lines(), other.lines(), result)
      }
    }
  }

  claim if succeeds and result.empty.is_empty() {
    every io.read_text(_, _) returned text { not lists.is_blank_file(text) }
  }

  moves_text = read_list(options.moves)
  live_text = read_list(options.live)
  lists.read(moves_text, live_text) catch e {
    fail Failure {
      cause: :refused,
      messages: e.empty.map(list => describe_empty(options.file(list)))
        + e.mistakes.map(mistake => describe(mistake, options)),
    }
  }
}

fn check_out_is_not_a_list(options: Options) {
  out = options.out else return
  for list in [options.moves, options.live] {
    is_same = io.is_same_file(out.path(), list.path()) catch e {
      fail Failure { cause: :bad_argument, messages: ["{e}"] }
    }

    if is_same {
      fail Failure { cause: :bad_argument, messages: ["--out would overwrite {list.text()}"] }
    }
  }
}

// A file is replaced whole or not at all.
fn publish(out: Path?, table_text: Str) {
  claim before io.write_stdout(bytes) { out is none and bytes == table_text.bytes }
  claim before io.save_or_print(path, _) { out is not none and path == out }
  claim io.write_stdout.calls.size + io.save_or_print.calls.size <= 1
  claim if succeeds { io.write_stdout returned _ or io.save_or_print returned _ }
  claim if fails Failure { cause, .. } { cause == :unwritable }
  claim never uses files except [io.save_or_print]
  claim never uses Stdout except [io.save_or_print, io.write_stdout]

  {
    match out {
      some(path) => io.save_or_print(path, add => add(table_text))
      none => io.write_stdout(table_text)
    }
  } catch e {
    fail Failure { cause: :unwritable, messages: ["couldn't write the table: {e}"] }
  }
}

fn run(options: Options) {
  claim never uses Stdout except [publish]
  claim if succeeds { publish returned _ }

  // A run that's refused doesn't touch the old table.
  claim if fails Failure { cause, .. } and cause != :unwritable { publish never called }

  claim every read_lists(_) returned listed {
    every circle: List<Text> {
      if chains.is_circle(listed.moves, circle) {
        fails Failure { cause: :refused, messages }
          and any message in messages { promises.shows(message.bytes, circle, listed.spellings) }
      }
    }
  }

  // Each form that doesn't work is named.
  claim if succeeds and options.either_slash {
    any publish(_, table_text) returned _ {
      any read_lists(_) returned listed {
        any say_all(messages) returned _ {
          promises.forms_work_or_are_named(table_text.bytes, listed, messages)
        }
      }
    }
  }

  check_out_is_not_a_list(options)
  (now, about_table) = read_current(options)
  listed = read_lists(options) catch e { fail Failure { ..e, messages: e.messages + about_table } }

  about_files = listed.empty.map(list => describe_empty(options.file(list))) + about_table
  job = Job(listed, now, options.either_slash) catch e {
    fail Failure { cause: :refused, messages: about_files + e.messages }
  }

  refusals = about_files + job.doubts
  if not refusals.is_empty() { fail Failure { cause: :refused, messages: refusals } }

  new = job.new_table()
  rules = new.rule_count.with_noun("rule")
  if options.max_rules is some(limit) and new.rule_count > limit {
    message = "the table needs {rules}, but --max-rules is {limit}"
    fail Failure { cause: :refused, messages: [message] }
  }

  reader_check.check(job.site, new.text, new.form_answers) catch e {
    fail Failure { cause: :reader_disagrees, messages: [e.message(job.spellings)] }
  }

  publish(options.out?.path(), new.text)
  say_all(carry.notices(listed, now))
  say_all(new.form_notices)

  moves = job.site.moved.size.with_noun("move")
  paths = (job.site.known_paths().size + new.form_answers.size).with_noun("known path")
  say("{rules} for {moves}. The old reader passed {paths}.")
}

fn say(message: Str) {
  claim any io.print_error(line) returned _ { line.bytes.ends_with(message.bytes) }

  io.print_error("redirects: {message}")
}

fn say_all(messages: [Text]) {
  claim every message in messages {
    any say(said) returned _ { said == message }
  }

  for message in messages { say(message) }
}

fn report(failure: Failure) -> u8 {
  claim result == failure.cause.exit_code
  claim every message in failure.messages {
    any say(said) returned _ { said == message }
  }

  say_all(failure.messages)
  failure.cause.exit_code
}

fn main() -> u8 {
  claim if result == 0 { publish returned _ or cli.report called }

  // A circle of moves is refused, with each path in the circle shown.
  claim after read_lists(_) returned listed {
    every circle: List<Text> {
      if chains.is_circle(listed.moves, circle) {
        result == 1 and publish never called and any say(message) returned _ {
          promises.shows(message.bytes, circle, listed.spellings)
        }
      }
    }
  }

  options = cli.read<Options>("redirects") catch e { return cli.report(e) }
  run(options) catch failure { return report(failure) }
  0
}
