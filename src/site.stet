// What should happen to each known path. Lists that no table could satisfy are refused here.
import ./chains
import ./lists { Lists, has_plain_paths, is_plain }
import ./promises
import ./spellings { Spellings }

part proofs/site

// `moved` gives each old path its final destination. `staying` has the paths that mustn't be
// redirected, which are the live pages and those destinations.
pub type Site { pub readonly moved: Map<Text, Text>, pub readonly staying: Set<Text> }
  claim every from, to in @moved { not @staying.has(from) and @staying.has(to) }
  claim every path, _ in @moved { is_plain(path.bytes) }
  claim every path in @staying { is_plain(path.bytes) }

pub data Contradictions { circles: List<List<Text>>, moved_but_live: List<Text> }

// The site has each listed move, with its final destination, and each live page.
pub spec fn Site.covers(self, lists: Lists) -> Bool {
  (every from, _ in lists.moves {
    @moved.get(from) is some(end) and chains.ends_at(lists.moves, from, end)
  }) and every path in lists.live { @staying.has(path) }
}

// It knows no path that the lists don't name.
pub spec fn Site.is_within(self, lists: Lists) -> Bool {
  (every from, _ in @moved { lists.moves.has(from) })
    and every path in @staying { lists.names(path) }
}

pub fn Site.new(lists: Lists) -> Site {
  proved require has_plain_paths(lists)
  claim if succeeds { result.covers(lists) and result.is_within(lists) }
  claim every circle: List<Text> {
    if chains.is_circle(lists.moves, circle) {
      fails Contradictions { circles, .. } and chains.is_among(circle, circles)
    }
  }

  claim every path in lists.live {
    if lists.moves.has(path) {
      fails Contradictions { moved_but_live, .. } and moved_but_live.has(path)
    }
  }

  // Lists are only refused for something that's really wrong with them.
  claim if fails Contradictions { circles, moved_but_live } {
    circles.size + moved_but_live.size > 0
      and (every circle in circles { chains.is_circle(lists.moves, circle) })
      and every path in moved_but_live { lists.moves.has(path) and lists.live.has(path) }
  }

  chains.Chains { ends, circles } = chains.follow(lists.moves)
  moved_but_live = lists.live.keys().filter(path => lists.moves.has(path))
  if not circles.is_empty() or not moved_but_live.is_empty() {
    fail Contradictions { circles, moved_but_live }
  }

  var staying = copy lists.live
  for _, end in ends {
    invariant every path in staying { not lists.moves.has(path) and lists.names(path) }

    staying.add(end)
  }

  Site { moved: ends, staying }
}

// Any table that serves this site serves `other` too.
pub spec fn Site.includes(self, other: Site) -> Bool {
  (every from, to in other.moved { @moved.get(from) == to })
    and every path in other.staying { @staying.has(path) }
}

// Adds a move that nothing known contradicts, and ignores any other.
pub fn Site.add_move(edit self, from: Str, to: Str) {
  proved require is_plain(from.bytes), is_plain(to.bytes)
  claim @includes(old self)

  if from == to or @moved.has(from) or @staying.has(from) or @moved.has(to) { return }
  @moved[from] = to
  @staying.add(to)
}

// Likewise for a page that stays.
pub fn Site.add_live(edit self, path: Str) {
  proved require is_plain(path.bytes)
  claim @includes(old self)

  if not @moved.has(path) { @staying.add(path) }
}

pub fn Site.knows(self, path: Str) -> Bool { @moved.has(path) or @staying.has(path) }

// Every path that either list names, once.
pub fn Site.known_paths(self) -> List<Text> {
  claim every path: Text { result.has(path) == (@moved.has(path) or @staying.has(path)) }

  @moved.keys() + @staying.keys()
}

fn circle_message(circle: [Text], spellings: Spellings) -> Text {
  claim promises.shows(result.bytes, circle, spellings)

  paths: List<Text> = circle.map(path => spellings.of(path))
  message = "these moves go in a circle: {paths.join(" -> ")} -> {paths[0]}"
  prove promises.shows(message.bytes, circle, spellings) by {
    chain_shows("these moves go in a circle:", paths, "-> ".bytes + paths[0].bytes)
  }

  message
}

pub fn Contradictions.messages(self, spellings: Spellings) -> List<Text> {
  claim every circle in @circles {
    any message in result { promises.shows(message.bytes, circle, spellings) }
  }

  @circles.map(circle => circle_message(circle, spellings))
    + @moved_but_live.map(path => "{spellings.of(path)} is listed both as moved and as still live")
}
