// What every table that's written has to do. main.stet claims this of all that it publishes.
//
// It's stated for the table's text and the lists alone, and names nothing that builds a table, so a
// slip in that code can't change what it means.
import ./chains { ends_at }
import ./current { Current }
import ./lists { Lists, is_plain }
import ./reader_model { after, can_read, resolve, stops_within }
import ./spellings { Spellings }

// Every listed old path reaches its final destination in one redirect, and stays there.
spec fn moves_take_one_redirect(table_text: [u8], moves: Map<Text, Text>) -> Bool {
  every from, _ in moves {
    any end: Text {
      ends_at(moves, from, end)
        and resolve(table_text, from.bytes) == end.bytes
        and resolve(table_text, end.bytes) is none
    }
  }
}

spec fn live_pages_stay(table_text: [u8], live: Set<Text>) -> Bool {
  every path in live { resolve(table_text, path.bytes) is none }
}

// Nobody is redirected forever, even from a path that's on neither list.
spec fn never_loops(table_text: [u8]) -> Bool {
  every path: Text { stops_within(table_text, path.bytes, path.size + 2) }
}

pub spec fn are_kept(table_text: [u8], listed: Lists) -> Bool {
  can_read(table_text)
    and moves_take_one_redirect(table_text, listed.moves)
    and live_pages_stay(table_text, listed.live)
    and never_loops(table_text)
}

// No earlier link is lost: unless the lists name it, any path that the current table redirects ends
// up where its old destination now ends up. By `never_loops`, no more redirects follow these.
// With `--either-slash`, a tied form goes with its page instead.
pub spec fn links_are_kept(
  table_text: [u8],
  listed: Lists,
  now: Current,
  either_slash: Bool,
) -> Bool {
  every path: Text, next: Text {
    if is_plain(path.bytes)
        and not listed.names(path)
        and not (either_slash and is_tied(listed, now, path))
        and now.sends(path, next) {
      after(table_text, path.bytes, path.size + 2) == after(table_text, next.bytes, next.size + 2)
    }
  }
}

// A path's other form has its last slash taken off, or one put on. The root and files have none.
pub spec fn other_form(path: [u8]) -> [u8]? {
  if path == "/" { return none }
  if path.ends_with("/") { return path[..path.size - 1] }
  if any at, byte in path { byte == '.' and not path[at..].has('/') } { none } else { path + ['/'] }
}

pub spec fn are_alike(one: [u8], other: [u8]) -> Bool {
  one == other or one == other + ['/'] or one + ['/'] == other
}

// The current table sends a listed page and its other form to the same place, with or without a
// last slash. So that table has no separate use for the form.
pub spec fn is_tied(listed: Lists, now: Current, form: Str) -> Bool {
  not listed.names(form) and any page: Text, one: Text, other: Text {
    listed.names(page)
      and other_form(page.bytes) == form.bytes
      and now.sends(page, one)
      and now.sends(form, other)
      and are_alike(one.bytes, other.bytes)
  }
}

// One redirect takes `form` to `end`, with or without a last slash, and it stays there.
pub spec fn arrives(table_text: [u8], form: [u8], end: [u8]) -> Bool {
  resolve(table_text, form) is some(next)
    and are_alike(next, end)
    and resolve(table_text, next) is none
}

// With `--either-slash`, each old path's other form follows it, unless the lists name that form or
// the current table has a separate use for it.
pub spec fn forms_follow(table_text: [u8], listed: Lists, now: Current) -> Bool {
  every from, _ in listed.moves {
    every form: Text {
      if other_form(from.bytes) == form.bytes
          and not listed.names(form)
          and (is_tied(listed, now, form) or not now.involves(form)) {
        any end: Text {
          ends_at(listed.moves, from, end) and arrives(table_text, form.bytes, end.bytes)
        }
      }
    }
  }
}

// Likewise, the other form of each live page and final destination isn't redirected, unless the
// lists name that form or the current table redirects it apart from its page.
pub spec fn forms_stay(table_text: [u8], listed: Lists, now: Current) -> Bool {
  every page: Text, form: Text {
    if listed.names(page)
        and not listed.moves.has(page)
        and other_form(page.bytes) == form.bytes
        and not listed.names(form)
        and (is_tied(listed, now, form) or not now.redirects(form)) {
      resolve(table_text, form.bytes) is none
    }
  }
}

// Nobody is sent to the other form of a page that moved somewhere else, unless the lists say that
// it's a live page.
pub spec fn ends_are_clear(listed: Lists) -> Bool {
  every from, _ in listed.moves {
    every _, end in listed.moves {
      if other_form(from.bytes) == end.bytes and not listed.moves.has(end) {
        listed.live.has(end) or ends_at(listed.moves, from, end)
      }
    }
  }
}

// The path is a whole word of the message, so /about doesn't pass for /a.
pub spec fn names(message: [u8], path: [u8]) -> Bool {
  opaque
  message.contains([' '] + path + [' '])
}

pub spec fn shows(message: [u8], circle: [Text], spellings: Spellings) -> Bool {
  every path in circle { names(message, spellings.of(path).bytes) }
}
