part of site

proof fn chain_shows(front: [u8], paths: [Text], back: [u8]) {
  claim promises.shows(front + [' '] + paths.join(" -> ") + [' '] + back, paths)
  decreases paths.size

  if paths.size > 1 {
    last = paths.size - 1
    chain_shows(front, paths[..last], "-> ".bytes + paths[last].bytes + [' '] + back)
  }
}
