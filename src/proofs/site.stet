part of site

proof fn chain_shows(front: [u8], paths: [Text], back: [u8]) {
  claim promises.shows(front + [' '] + paths.join(" -> ") + [' '] + back, paths)
  decreases paths.size

  if paths.size == 1 { promises.is_named(front, paths[0].bytes, back) }
  if paths.size > 1 {
    last = paths.size - 1
    spec earlier = front + [' '] + paths[..last].join(" -> ") + " ->"
    chain_shows(front, paths[..last], "-> ".bytes + paths[last].bytes + [' '] + back)
    promises.is_named(earlier, paths[last].bytes, back)
    prove front + [' '] + paths.join(" -> ") + [' '] + back
      == earlier + [' '] + paths[last].bytes + [' '] + back
    prove front + [' '] + paths.join(" -> ") + [' '] + back
      == front
        + [' ']
        + paths[..last].join(" -> ")
        + [' ']
        + ("-> ".bytes + paths[last].bytes + [' '] + back)
  }
}
