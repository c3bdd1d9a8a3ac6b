// Follows each chain of moves to its end, and finds the circles, which have none.
part proofs/chains

// Unlike an Int, this count has no limit.
pub spec data Steps { count: Int }

// Where a visitor is after following this many moves from `path`, or all that there are.
pub spec fn after(moves: Map<Text, Text>, path: Str, steps: Int) -> Str {
  if steps <= 0 { return path }
  previous = after(moves, path, steps - 1)
  moves.get(previous) else previous
}

pub spec fn leads_to(moves: Map<Text, Text>, path: Str, later: Str) -> Bool {
  any steps: Steps {
    steps.count >= 0 and after(moves, path, steps.count) == later
  }
}

// `end` is the final destination of `path`: the moves lead there, and no further.
pub spec fn ends_at(moves: Map<Text, Text>, path: Str, end: Str) -> Bool {
  leads_to(moves, path, end) and not moves.has(end)
}

// Each path moves to the next, and the last to the first.
pub spec fn is_circle(moves: Map<Text, Text>, paths: [Text]) -> Bool {
  paths.size > 0
    and moves.get(paths[paths.size - 1]) == paths[0]
    and every i in 1..paths.size { moves.get(paths[i - 1]) == paths[i] }
}

// One of `shown` has each path in the circle, though it may start from another of them.
pub spec fn is_among(circle: [Text], shown: [List<Text>]) -> Bool {
  any paths in shown {
    every path in circle { paths.has(path) }
  }
}

// An old path has no entry in `ends` if it's in a circle or leads into one.
pub data Chains { ends: Map<Text, Text>, circles: List<List<Text>> }

// Visits each move once, however long the chains are.
pub fn follow(moves: Map<Text, Text>) -> Chains {
  claim every path, end in result.ends { moves.has(path) and ends_at(moves, path, end) }
  claim every _, end in result.ends {
    any _, to in moves { to == end }
  }

  claim every circle in result.circles { is_circle(moves, circle) }
  claim every circle: List<Text> {
    if is_circle(moves, circle) { is_among(circle, result.circles) }
  }

  claim if result.circles.is_empty() {
    every path, _ in moves { result.ends.has(path) }
  }

  var ends = Map<Text, Text>(), circles = List<List<Text>>(), seen = Set<Text>()
  for start, _ in moves {
    invariant every path, end in ends { moves.has(path) and ends_at(moves, path, end) }
    invariant if circles.is_empty() {
      every path in seen { ends.has(path) }
    }

    invariant has_circles_through(moves, seen, circles)

    spec seen_before = seen
    var trail = List<Text>(), at = copy start
    while moves.get(at) is some(next) and not seen.has(at) {
      // Whatever becomes of `at` becomes of the whole trail.
      invariant every path in trail { moves.has(path) and leads_to(moves, path, at) }
      invariant every i in 1..trail.size { moves.get(trail[i - 1]) == trail[i] }
      invariant if trail.size > 0 { moves.get(trail[trail.size - 1]) == at }
      invariant every path in seen { seen_before.has(path) or trail.has(path) }
      invariant every path in seen_before { seen.has(path) }
      invariant seen.has(start) or at == start

      proof one_move(moves, at, next)
      prove every path in trail { leads_to(moves, path, next) } by { joined(moves, path, at, next) }
      seen.add(at)
      trail.push(at)
      at = next
    }

    spec whole_trail = trail
    known_end: Text? = if moves.has(at) { ends.get(at) } else { at }
    if known_end is some(end) {
      prove every path in trail { ends_at(moves, path, end) }
      spec ends_before = ends
      for done, path in trail {
        invariant every other, _ in ends_before { ends.has(other) }
        invariant every other in trail[..done] { ends.has(other) }

        ends[path] = end
      }
    } else if trail.find(at) is some(first) {
      circles.push(trail.split_off(first))
    }

    // A trail that enters a circle can't leave it or find an end. So it stops at a path that was
    // seen before, whose circle is known, or on itself, and then that's the circle just added.
    prove every circle: List<Text> {
      if is_circle(moves, circle) and any path in circle { seen.has(path) } {
        is_among(circle, circles)
      }
    } by {
      if whole_trail.first_where(path => circle.has(path)) is some(path) {
        stays_in_circle(moves, circle, path, at)
        prove every end: Text { not ends_at(moves, at, end) } by {
          circle_has_no_end(moves, circle, at, end)
        }

        if whole_trail.find(at) is some(first) {
          circles_that_meet(moves, circle, whole_trail[first..], at)
        }
      }
    }
  }

  prove every path, _ in moves { seen.has(path) }
  Chains { ends, circles }
}
