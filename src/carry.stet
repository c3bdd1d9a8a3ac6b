// Carries the current table's pages over to the lists, which come first.
import ./current { Current }
import ./chains
import ./lists { Lists, has_plain_paths, is_plain }
import ./redirects
import ./site { Site }

part proofs/carry

// Each of `pages` that the current table redirects, with where to, as the files spell them.
fn redirected(pages: [Text], listed: Lists, now: Current) -> List<(Text, Text)> {
  pages.filter_map(page => {
    to = try now.resolve(page)
    ("{listed.spellings.of(page)}", "{now.spellings.of(to)}")
  })
}

// Names each live page that's redirected today.
pub fn notices(listed: Lists, now: Current) -> List<Text> {
  redirected(listed.live.keys(), listed, now)
    .map(((page, to)) => "{page} is listed as live, so it no longer goes to {to}")
}

// Names each final destination that may not exist, since it's redirected today.
pub fn doubts(listed: Lists, now: Current) -> List<Text> {
  ends = listed.moves.values().filter(to => not listed.moves.has(to) and not listed.live.has(to))
  redirected(Set.of(ends).keys(), listed, now).map(((page, to)) => {
    "a move ends at {page}, which the current table sends to {to}, "
      + "so list it as live or correct the move"
  })
}

// The paths that a folder rule sends straight to one of `pages`.
fn old_names(pages: Set<Text>, now: Current) -> List<Text> {
  proved require every page in pages { is_plain(page.bytes) }
  claim every name in result { is_plain(name.bytes) }
  claim every name in result {
    any page in pages { now.sends(name, page) }
  }

  var names = List<Text>()
  for rule in now.folders.rules {
    target = rule.target else continue
    for page in pages {
      if not page.starts_with(target) { continue }
      name = redirects.rebased(page, target, rule.source)
      if now.resolve(name) == page { names.push(name) }
    }
  }

  names
}

// The listed old paths that the current table sends straight to their final destinations.
fn already_made(listed: Lists, now: Current) -> Set<Text> {
  claim every from in result { listed.moves.has(from) }

  Set.of(chains.follow(listed.moves).ends.filter((from, end) => now.resolve(from) == end).keys())
}

// The lists come first: each of their chains is as it was, and so is how it's spelled.
pub spec fn includes(carried: Lists, listed: Lists) -> Bool {
  (every from, to in listed.moves {
    carried.moves.get(from) == to
      and carried.moves.has(to) == listed.moves.has(to)
      and carried.spellings.of(from) == listed.spellings.of(from)
  }) and every path in listed.live { carried.live.has(path) }
}

// Whatever is added to the lists comes from the current table.
pub spec fn adds_only(carried: Lists, listed: Lists, now: Current) -> Bool {
  (every from, to in carried.moves {
    (listed.names(from) or now.redirects(from)) and (listed.names(to) or now.involves(to))
  }) and every path in carried.live { listed.names(path) or now.involves(path) }
}

// The site moves just the listed pages that the lists move, and has the rest from the current
// table.
pub spec fn accounts_for(site: Site, listed: Lists, now: Current) -> Bool {
  every path: Text {
    if listed.names(path) {
      site.moved.has(path) == listed.moves.has(path)
    } else {
      (if site.moved.has(path) { now.redirects(path) })
        and if site.staying.has(path) { now.involves(path) }
    }
  }
}

// A visitor who reaches a tied form goes on with its page if that moved, and otherwise stays.
fn next_step(listed: Lists, now: Current, tied_forms: Map<Text, Text>, path: Str) -> Text? {
  page = tied_forms.get(path) else return now.resolve(path)
  if listed.moves.has(page) { page } else { none }
}

// Adds a move for each page that the current table redirects, for each old name of a listed page,
// and for each step from there. So chains and circles through both are found as the lists' own are.
//
// The old names of a move that's already made are left out. They may take two redirects, since
// the rules that saved them one would give the page more old names on each run.
//
// `tied_forms` is from `Forms`. Those are left out, unless a page rule leads to them.
pub fn into_lists(listed: Lists, now: Current, tied_forms: Map<Text, Text> = Map()) -> Lists {
  proved require has_plain_paths(listed), every form, _ in tied_forms { now.redirects(form) }
  claim has_plain_paths(result)
  claim includes(result, listed)
  claim adds_only(result, listed, now)

  (named, made) = (listed.pages(), already_made(listed, now))
  var carried = copy listed
  for start in now.moves.keys() + old_names(named.difference(made), now) {
    invariant has_plain_paths(carried)
    invariant includes(carried, listed) and adds_only(carried, listed, now)

    if tied_forms.has(start) { continue }
    var at = copy start
    spec var hops = -1
    while not named.has(at)
        and not carried.moves.has(at)
        and next_step(listed, now, tied_forms, at) is some(next) {
      invariant has_plain_paths(carried) and is_plain(at.bytes)
      invariant includes(carried, listed) and adds_only(carried, listed, now)
      invariant if hops < 0 {
        hops == -1 and at == start
      } else {
        named.has(at) or now.leads_to(at, hops)
      }

      spec hops += 1
      prove named.has(next) or now.leads_to(next, hops)
      spec steps = chains.Steps { count: hops }
      prove named.has(next) or now.leads_to(next, steps.count)
      carried.spellings.adopt(now.spellings, at)

      // A page rule that leads to one of those old names steps over it.
      is_by_folder = not named.has(next) and not tied_forms.has(next) and not now.moves.has(next)
      if is_by_folder and now.resolve(next) is some(page) and made.has(page) {
        carried.moves[at] = page
        break
      }

      carried.moves[at] = next
      at = next
    }
  }

  for page in now.kept {
    invariant has_plain_paths(carried)
    invariant includes(carried, listed) and adds_only(carried, listed, now)

    if not named.has(page) { carried.live.add(page) }
  }

  carried
}
