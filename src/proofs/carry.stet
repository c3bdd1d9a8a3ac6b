part of carry

spec fn follows_page_rule(now: Current, path: Str) -> Bool {
  any hops: chains.Steps { hops.count >= 0 and now.leads_to(path, hops.count) }
}

// A chain from `path` only meets listed pages, and paths that a page rule leads to.
spec fn Ways.is_on_the_way(self, path: Str) -> Bool {
  is_plain(path.bytes)
    and (@named.has(path)
      or @now.moves.has(path)
      or follows_page_rule(@now, path)
      or any page in @named { @now.sends(path, page) })
}

spec fn Ways.may_be_carried(self, from: Str, to: Str) -> Bool {
  not @named.has(from) and @now.redirects(from) and (@named.has(to) or @now.involves(to))
}

proof fn goes_on(ways: Ways, path: Str, next: Str) {
  require ways.is_on_the_way(path), not ways.named.has(path), ways.now.sends(path, next)
  claim ways.named.has(next) or follows_page_rule(ways.now, next)

  first = chains.Steps { count: 0 }
  prove if ways.now.moves.has(path) { ways.now.leads_to(next, first.count) }
  prove every hops: chains.Steps {
    if hops.count >= 0 and ways.now.leads_to(path, hops.count) { follows_page_rule(ways.now, next) }
  } by {
    more = chains.Steps { count: hops.count + 1 }
    prove ways.now.leads_to(next, more.count)
  }
}

proof fn same_steps(carried: Lists, listed: Lists, from: Text, steps: Int) {
  require puts_lists_first(carried, listed), listed.moves.has(from)
  claim chains.after(carried.moves, from, steps) == chains.after(listed.moves, from, steps)
  claim chains.after(listed.moves, from, steps) == from
    or any _, to in listed.moves { to == chains.after(listed.moves, from, steps) }

  if steps > 0 { same_steps(carried, listed, from, steps - 1) }
}

proof fn same_end(carried: Lists, listed: Lists, from: Text, end: Text) {
  require puts_lists_first(carried, listed), listed.moves.has(from)
  require chains.ends_at(carried.moves, from, end)
  claim chains.ends_at(listed.moves, from, end)

  prove every steps: chains.Steps {
    chains.after(carried.moves, from, steps.count) == chains.after(listed.moves, from, steps.count)
  } by {
    same_steps(carried, listed, from, steps.count)
  }
}

pub proof fn still_covers(site: Site, carried: Lists, listed: Lists) {
  require puts_lists_first(carried, listed), site.covers(carried)
  claim site.covers(listed)

  prove every from, _ in listed.moves {
    site.moved.get(from) is some(end) and chains.ends_at(listed.moves, from, end)
  } by {
    if site.moved.get(from) is some(end) { same_end(carried, listed, from, end) }
  }
}

pub proof fn still_a_circle(carried: Lists, listed: Lists, circle: [Text]) {
  require puts_lists_first(carried, listed), chains.is_circle(listed.moves, circle)
  claim chains.is_circle(carried.moves, circle)
  claim every path in circle { carried.spellings.of(path) == listed.spellings.of(path) }
}

pub proof fn knows_no_more(site: Site, carried: Lists, listed: Lists, now: Current) {
  require site.is_within(carried), site.covers(listed)
  require adds_only(carried, listed, now), puts_lists_first(carried, listed)
  claim accounts_for(site, listed, now)
}
