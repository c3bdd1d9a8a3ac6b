// What every table that's written has to do. main.stet claims this of all that it publishes.
//
// It's stated for the table's text and the lists alone, and names nothing that builds a table, so a
// slip in that code can't change what it means.
import ./chains { ends_at }
import ./current { Current }
import ./lists { Lists, is_plain }
import ./reader_model { after, can_read, resolve, stops_within }
import ./spellings { Spellings }

// Every listed old path reaches its final destination in one redirect, and stays there.
spec fn moves_take_one_redirect(table_text: [u8], moves: Map<Text, Text>) -> Bool {
  every from, _ in moves {
    any end: Text {
      ends_at(moves, from, end)
        and resolve(table_text, from.bytes) == end.bytes
        and resolve(table_text, end.bytes) is none
    }
  }
}

spec fn live_pages_stay(table_text: [u8], live: Set<Text>) -> Bool {
  every path in live { resolve(table_text, path.bytes) is none }
}

// Nobody is redirected forever, even from a path that's on neither list.
spec fn never_loops(table_text: [u8]) -> Bool {
  every path: Text { stops_within(table_text, path.bytes, path.size + 2) }
}

pub spec fn lists_are_obeyed(table_text: [u8], listed: Lists) -> Bool {
  opaque
  can_read(table_text)
    and moves_take_one_redirect(table_text, listed.moves)
    and live_pages_stay(table_text, listed.live)
    and never_loops(table_text)
}

// No earlier link is lost: unless the lists name it, any path that the current table redirects ends
// up where its old destination now ends up. By `never_loops`, no more redirects follow these.
// With `--either-slash`, a tied form goes with its page instead.
pub spec fn links_are_kept(
  table_text: [u8],
  listed: Lists,
  now: Current,
  either_slash: Bool,
) -> Bool {
  opaque
  every path: Text, next: Text {
    if is_plain(path.bytes)
        and not listed.names(path)
        and not (either_slash and is_tied(listed, now, path))
        and now.sends(path, next) {
      after(table_text, path.bytes, path.size + 2) == after(table_text, next.bytes, next.size + 2)
    }
  }
}

// A path's other form has its last slash taken off, or one put on. The root and files have none.
pub spec fn other_form(path: [u8]) -> [u8]? {
  if path == "/" { return none }
  if path.ends_with("/") { return path[..path.size - 1] }
  if any at, byte in path { byte == '.' and not path[at..].has('/') } { none } else { path + ['/'] }
}

pub spec fn are_alike(one: [u8], other: [u8]) -> Bool {
  one == other or one == other + ['/'] or one + ['/'] == other
}

// The current table sends a page and its other form to the same place, with or without a last
// slash. So that table has no separate use for the form.
pub spec fn is_tied_to(now: Current, form: Str, page: Str) -> Bool {
  other_form(page.bytes) == form.bytes and any one: Text, other: Text {
    now.sends(page, one) and now.sends(form, other) and are_alike(one.bytes, other.bytes)
  }
}

pub spec fn is_tied(listed: Lists, now: Current, form: Str) -> Bool {
  not listed.names(form) and any page: Text { listed.names(page) and is_tied_to(now, form, page) }
}

// One redirect takes `form` to `end`, with or without a last slash, and it stays there.
pub spec fn arrives(table_text: [u8], form: [u8], end: [u8]) -> Bool {
  resolve(table_text, form) is some(next)
    and are_alike(next, end)
    and resolve(table_text, next) is none
}

// The lists name the page, and not its other form.
pub spec fn is_form_of(listed: Lists, form: Str, page: Str) -> Bool {
  listed.names(page) and other_form(page.bytes) == form.bytes and not listed.names(form)
}

// A link to the form does what one to its listed page does.
pub spec fn form_works(table_text: [u8], listed: Lists, page: Str, form: Str) -> Bool {
  if not listed.moves.has(page) { return resolve(table_text, form.bytes) is none }
  any end: Text {
    ends_at(listed.moves, page, end) and arrives(table_text, form.bytes, end.bytes)
  }
}

// With `--either-slash`, each listed page's other form works, unless the lists name it or the
// current table has a separate use for it. For a page that stays, that can only be a redirect.
pub spec fn forms_work(table_text: [u8], listed: Lists, now: Current) -> Bool {
  opaque
  every page: Text, form: Text {
    if is_form_of(listed, form, page) and not is_held_back(listed, now, form, page) {
      form_works(table_text, listed, page, form)
    }
  }
}

pub spec fn is_held_back(listed: Lists, now: Current, form: Str, page: Str) -> Bool {
  not is_tied(listed, now, form)
    and if listed.moves.has(page) { now.involves(form) } else { now.redirects(form) }
}

// One of the messages starts with the form, as a whole word.
pub spec fn is_named(form: Str, messages: [Text]) -> Bool {
  any message in messages { (form.bytes + [' ']).is_prefix_of(message.bytes) }
}

// Whatever the current table says, a link to a moved or live page works with or without its last
// slash, unless the lists or a message name that form.
pub spec fn forms_work_or_are_named(table_text: [u8], listed: Lists, messages: [Text]) -> Bool {
  opaque
  every page: Text, form: Text {
    if is_form_of(listed, form, page) {
      is_named(form, messages) or form_works(table_text, listed, page, form)
    }
  }
}

// Nobody is sent to the other form of a page that moved somewhere else, unless the lists say that
// it's a live page.
pub spec fn ends_are_clear(listed: Lists) -> Bool {
  every from, _ in listed.moves {
    every _, end in listed.moves {
      if other_form(from.bytes) == end.bytes and not listed.moves.has(end) {
        listed.live.has(end) or ends_at(listed.moves, from, end)
      }
    }
  }
}

// The path is a whole word of the message, so /about doesn't pass for /a.
pub spec fn names(message: [u8], path: [u8]) -> Bool {
  opaque
  message.contains([' '] + path + [' '])
}

pub spec fn shows(message: [u8], circle: [Text], spellings: Spellings) -> Bool {
  every path in circle { names(message, spellings.of(path).bytes) }
}
