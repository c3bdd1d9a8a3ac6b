// What every table that's written has to do. main.stet claims this of all that it publishes.
//
// It's stated for the table's text and the lists alone, and names nothing that builds a table, so a
// slip in that code can't change what it means.
import ./chains { ends_at }
import ./current { Current }
import ./lists { Lists, is_plain }
import ./reader_model { after, can_read, resolve, stops_within }
import ./spellings { Spellings }

// Every listed old path reaches its final destination in one redirect, and stays there.
spec fn moves_take_one_redirect(table_text: [u8], moves: Map<Text, Text>) -> Bool {
  every from, _ in moves {
    any end: Text {
      ends_at(moves, from, end)
        and resolve(table_text, from.bytes) == end.bytes
        and resolve(table_text, end.bytes) is none
    }
  }
}

spec fn live_pages_stay(table_text: [u8], live: Set<Text>) -> Bool {
  every path in live { resolve(table_text, path.bytes) is none }
}

// Nobody is redirected forever, even from a path that's on neither list.
spec fn never_loops(table_text: [u8]) -> Bool {
  every path: Text { stops_within(table_text, path.bytes, path.size + 2) }
}

pub spec fn are_kept(table_text: [u8], listed: Lists) -> Bool {
  can_read(table_text)
    and moves_take_one_redirect(table_text, listed.moves)
    and live_pages_stay(table_text, listed.live)
    and never_loops(table_text)
}

// No earlier link is lost: unless the lists name it, any path that the current table redirects ends
// up where its old destination now ends up. By `never_loops`, no more redirects follow these.
pub spec fn links_are_kept(table_text: [u8], listed: Lists, now: Current) -> Bool {
  every path: Text, next: Text {
    if is_plain(path.bytes) and not listed.names(path) and now.sends(path, next) {
      after(table_text, path.bytes, path.size + 2) == after(table_text, next.bytes, next.size + 2)
    }
  }
}

// The path is a whole word of the message, so /about doesn't pass for /a.
pub spec fn names(message: [u8], path: [u8]) -> Bool {
  opaque
  message.contains([' '] + path + [' '])
}

pub spec fn shows(message: [u8], circle: [Text], spellings: Spellings) -> Bool {
  every path in circle { names(message, spellings.of(path).bytes) }
}
