// Carries the current table's pages over to the lists, which come first.
import ./current { Current }
import ./chains
import ./lists { Lists, has_plain_paths, is_plain }
import ./redirects
import ./site { Site }

part proofs/carry

// Each of `pages` that the current table redirects, with where to, as the files spell them.
fn redirected(pages: [Text], listed: Lists, now: Current) -> List<(Text, Text)> {
  pages.filter_map(page => {
    to = try now.resolve(page)
    ("{listed.spellings.of(page)}", "{now.spellings.of(to)}")
  })
}

// Names each live page that's redirected today.
pub fn notices(listed: Lists, now: Current) -> List<Text> {
  redirected(listed.live.keys(), listed, now)
    .map(((page, to)) => "{page} is listed as live, so it no longer goes to {to}")
}

// Names each final destination that may not exist, since it's redirected today.
pub fn doubts(listed: Lists, now: Current) -> List<Text> {
  ends = listed.moves.values().filter(to => not listed.moves.has(to) and not listed.live.has(to))
  redirected(Set.of(ends).keys(), listed, now).map(((page, to)) => {
    "a move ends at {page}, which the current table sends to {to}, "
      + "so list it as live or correct the move"
  })
}

// The paths that a folder rule sends straight to one of `pages`.
fn old_names(pages: Set<Text>, now: Current) -> List<Text> {
  proved require every page in pages { is_plain(page.bytes) }
  claim every name in result { is_plain(name.bytes) }
  claim every name in result {
    any page in pages { now.sends(name, page) }
  }

  var names = List<Text>()
  for rule in now.folders.rules {
    target = rule.target else continue
    for page in pages {
      if not page.starts_with(target) { continue }
      name = redirects.rebased(page, target, rule.source)
      if now.resolve(name) == page { names.push(name) }
    }
  }

  names
}

// The listed old paths that the current table sends straight to their final destinations.
fn already_made(listed: Lists, now: Current) -> Set<Text> {
  claim every from in result { listed.moves.has(from) }

  Set.of(chains.follow(listed.moves).ends.filter((from, end) => now.resolve(from) == end).keys())
}

// The lists come first: each of their chains is as it was, and so is how it's spelled.
pub spec fn puts_lists_first(carried: Lists, listed: Lists) -> Bool {
  (every from, to in listed.moves {
    carried.moves.get(from) == to
      and carried.moves.has(to) == listed.moves.has(to)
      and carried.spellings.of(from) == listed.spellings.of(from)
  }) and every path in listed.live { carried.live.has(path) }
}

// Whatever is added to the lists comes from the current table.
pub spec fn adds_only(carried: Lists, listed: Lists, now: Current) -> Bool {
  (every from, to in carried.moves {
    (listed.names(from) or now.redirects(from)) and (listed.names(to) or now.involves(to))
  }) and every path in carried.live { listed.names(path) or now.involves(path) }
}

// The site moves just the listed pages that the lists move, and has the rest from the current
// table.
pub spec fn accounts_for(site: Site, listed: Lists, now: Current) -> Bool {
  every path: Text {
    if listed.names(path) {
      site.moved.has(path) == listed.moves.has(path)
    } else {
      (if site.moved.has(path) { now.redirects(path) })
        and if site.staying.has(path) { now.involves(path) }
    }
  }
}

// The ways that visitors take through the current table. `tied` is from `Forms`, `named` has the
// listed pages, and `made` has the old paths of the moves that are already made.
type Ways {
  listed: read Lists,
  now: read Current,
  tied: read Map<Text, Text>,
  named: Set<Text>,
  made: Set<Text>,
}
  claim has_plain_paths(@listed) and every path: Text { @named.has(path) == @listed.names(path) }
  claim every form, page in @tied { @now.redirects(form) and @named.has(page) }
  claim every from in @made { @named.has(from) }

// A visitor who reaches a tied form goes on with its page if that moved, and otherwise stays.
fn Ways.next_step(self, path: Str) -> Text? {
  page = @tied.get(path) else return @now.resolve(path)
  if @listed.moves.has(page) { page } else { none }
}

// If `path` is only an old name of a move that's already made, returns that move's old path.
fn Ways.made_move_of(self, path: Str) -> Text? {
  if @named.has(path) or @tied.has(path) or @now.moves.has(path) { return none }
  page = try @now.resolve(path)
  if @made.has(page) { page } else { none }
}

// Where `path` is carried over as moving to. The lists come first, so a chain stops at their pages.
fn Ways.carried_move(self, path: Str) -> Text? {
  claim if result is some(to) and @is_on_the_way(path) {
    @is_on_the_way(to) and @may_be_carried(path, to)
  }

  if @named.has(path) { return none }
  next = try @next_step(path)
  proof if @is_on_the_way(path) and @now.sends(path, next) { goes_on(self, path, next) }

  // A carried path has to arrive in one redirect, which would cost a made move's old name a rule,
  // and make a rerun's table longer. So the chain steps over that name.
  @made_move_of(next) else next
}

fn Ways.carry_chain(self, edit carried: Lists, start: Str) {
  proved require @is_on_the_way(start), is_carried_over(carried, @listed, @now)
  claim is_carried_over(carried, @listed, @now)

  var at = copy start
  while not carried.moves.has(at) and @carried_move(at) is some(next) {
    invariant @is_on_the_way(at) and is_carried_over(carried, @listed, @now)

    carried.spellings.adopt(@now.spellings, at)
    carried.moves[at] = next
    at = next
  }
}

pub spec fn is_carried_over(carried: Lists, listed: Lists, now: Current) -> Bool {
  has_plain_paths(carried) and puts_lists_first(carried, listed) and adds_only(carried, listed, now)
}

// Adds a move for each page that the current table redirects, for each old name of a listed page,
// and for each step from there. So chains and circles through both are found as the lists' own are.
//
// No chain starts at a tied form, which does what its page does. Nor does one start at an old name
// of a move that's already made, since a rule for it would give the page more old names on each
// run.
pub fn into_lists(listed: Lists, now: Current, tied: Map<Text, Text> = Map()) -> Lists {
  proved require has_plain_paths(listed)
  proved require every form, page in tied { now.redirects(form) and listed.names(page) }
  claim is_carried_over(result, listed, now)

  ways = Ways { listed, now, tied, named: listed.pages(), made: already_made(listed, now) }
  var carried = copy listed
  for start in now.moves.keys() + old_names(ways.named.difference(ways.made), now) {
    invariant is_carried_over(carried, listed, now)

    if not tied.has(start) { ways.carry_chain(edit carried, start) }
  }

  for page in now.kept {
    if not ways.named.has(page) { carried.live.add(page) }
  }

  carried
}
