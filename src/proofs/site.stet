part of site

proof fn chain_shows(front: [u8], paths: [Text], back: [u8]) {
  claim every path in paths {
    promises.names(front + [' '] + paths.join(" -> ") + [' '] + back, path.bytes)
  }

  decreases paths.size

  if paths.size > 1 {
    last = paths.size - 1
    chain_shows(front, paths[..last], "-> ".bytes + paths[last].bytes + [' '] + back)
  }
}
