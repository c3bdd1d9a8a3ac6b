part of carry

proof fn same_steps(carried: Lists, listed: Lists, from: Text, steps: Int) {
  require includes(carried, listed), listed.moves.has(from)
  claim chains.after(carried.moves, from, steps) == chains.after(listed.moves, from, steps)
  claim chains.after(listed.moves, from, steps) == from
    or any _, to in listed.moves { to == chains.after(listed.moves, from, steps) }

  if steps > 0 { same_steps(carried, listed, from, steps - 1) }
}

proof fn same_end(carried: Lists, listed: Lists, from: Text, end: Text) {
  require includes(carried, listed), listed.moves.has(from)
  require chains.ends_at(carried.moves, from, end)
  claim chains.ends_at(listed.moves, from, end)

  prove every steps: chains.Steps {
    chains.after(carried.moves, from, steps.count) == chains.after(listed.moves, from, steps.count)
  } by {
    same_steps(carried, listed, from, steps.count)
  }
}

pub proof fn still_covers(site: Site, carried: Lists, listed: Lists) {
  require includes(carried, listed), site.covers(carried)
  claim site.covers(listed)

  prove every from, _ in listed.moves {
    site.moved.get(from) is some(end) and chains.ends_at(listed.moves, from, end)
  } by {
    if site.moved.get(from) is some(end) { same_end(carried, listed, from, end) }
  }
}

pub proof fn still_a_circle(carried: Lists, listed: Lists, circle: [Text]) {
  require includes(carried, listed), chains.is_circle(listed.moves, circle)
  claim chains.is_circle(carried.moves, circle)
  claim every path in circle { carried.spellings.of(path) == listed.spellings.of(path) }
}

pub proof fn knows_no_more(site: Site, carried: Lists, listed: Lists, now: Current) {
  require site.is_within(carried), site.covers(listed)
  require adds_only(carried, listed, now), includes(carried, listed)
  claim accounts_for(site, listed, now)
}
