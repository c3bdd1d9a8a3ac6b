// Carries the current table's pages over to the lists, which come first.
import ./current { Current }
import ./lists { Lists }

// Each of `pages` that the current table redirects, with where to, as the files spell them.
fn redirected(pages: [Text], listed: Lists, now: Current) -> List<(Text, Text)> {
  pages.filter_map(page => {
    to = try now.resolve(page)
    ("{listed.spellings.of(page)}", "{now.spellings.of(to)}")
  })
}

// Names each live page that's redirected today.
pub fn notices(listed: Lists, now: Current) -> List<Text> {
  redirected(listed.live.keys(), listed, now)
    .map(((page, to)) => "{page} is listed as live, so it no longer goes to {to}")
}

// Names each final destination that may not exist, since it's redirected today.
pub fn doubts(listed: Lists, now: Current) -> List<Text> {
  ends = listed.moves.values().filter(to => not listed.moves.has(to) and not listed.live.has(to))
  redirected(Set.of(ends).keys(), listed, now).map(((page, to)) => {
    "a move ends at {page}, which the current table sends to {to}, "
      + "so list it as live or correct the move"
  })
}

// The paths that a folder rule sends straight to one of `pages`.
fn old_names(pages: Set<Text>, now: Current) -> List<Text> {
  var names = List<Text>()
  for rule in now.folders {
    target = rule.target else continue
    for page in pages {
      rest = page.strip_prefix(target) else continue
      name = rule.source + rest
      if now.resolve(name) == page { names.push(name) }
    }
  }

  names
}

// Adds a move for each page that the current table redirects, for each old name of a listed page,
// and for each step from there. So chains and circles through both are found as the lists' own are.
pub fn into_lists(listed: Lists, now: Current) -> Lists {
  named = listed.pages()
  var carried = copy listed
  for start in now.moves.keys() + old_names(named, now) {
    var at = copy start
    while not named.has(at) and not carried.moves.has(at) and now.resolve(at) is some(next) {
      carried.moves[at] = next
      carried.spellings.adopt(now.spellings, at)
      at = next
    }
  }

  for page in now.kept {
    if not named.has(page) { carried.live.add(page) }
  }

  carried
}
