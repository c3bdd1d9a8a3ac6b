// Carries the current table's pages over to the lists, which come first.
import ./current { Current }
import ./lists { Lists }

// A page that the lists need to stay, and where the current table sends it.
pub data Clash { page: Text, sent_to: Text }

fn clashes(pages: [Text], now: Current) -> List<Clash> {
  pages.filter_map(page => now.resolve(page).map(sent_to => Clash { page, sent_to }))
}

// These stay from now on.
pub fn redirected_live_pages(listed: Lists, now: Current) -> List<Clash> {
  clashes(listed.live.keys(), now)
}

// Nothing says whether these pages exist.
pub fn doubtful_destinations(listed: Lists, now: Current) -> List<Clash> {
  ends = listed.moves.values().filter(to => not listed.moves.has(to) and not listed.live.has(to))
  clashes(Set.of(ends).keys(), now)
}

// The paths that a folder rule sends straight to one of `pages`.
fn old_names(pages: Set<Text>, now: Current) -> List<Text> {
  var names = List<Text>()
  for rule in now.folders {
    target = rule.target else continue
    for page in pages {
      rest = page.strip_prefix(target) else continue
      name = rule.source + rest
      if now.resolve(name) == page { names.push(name) }
    }
  }

  names
}

// Adds a move for each page that the current table redirects, for each old name of a listed page,
// and for each step from there. So chains and circles through both are found as the lists' own are.
pub fn into_lists(listed: Lists, now: Current) -> Lists {
  named = listed.pages()
  var carried = copy listed
  for start in now.moves.keys() + old_names(named, now) {
    var at = copy start
    while not named.has(at) and not carried.moves.has(at) and now.resolve(at) is some(next) {
      carried.moves[at] = next
      carried.spellings.adopt(now.spellings, at)
      at = next
    }
  }

  for page in now.kept {
    if not named.has(page) { carried.live.add(page) }
  }

  carried
}
