// How the lists spell each page, so that a message names it in a way that staff can search for.
import ./browser { as_sent }

// This has only the pages that were typed in some other way than a browser sends them.
pub type Spellings { pub readonly typed: Map<Text, Text> }
  claim every path, spelling in @typed { as_sent(spelling.bytes) == path.bytes }

pub fn Spellings.new() -> Spellings { Spellings { typed: Map() } }

// Returns what a browser sends for the path.
pub fn Spellings.add(edit self, spelling: Str) -> Text {
  path = browser.request_for(spelling)
  if path != spelling { @typed[path] = spelling }
  path
}

pub fn Spellings.of(self, path: Str) -> Str { @typed.get(path) else path }

// Spells this page as `other` does, if that isn't the browser's way.
pub fn Spellings.adopt(edit self, other: Spellings, path: Str) {
  if other.typed.get(path) is some(spelling) { @typed[path] = spelling }
}
