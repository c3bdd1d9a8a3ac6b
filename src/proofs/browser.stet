part of browser

proof fn encodes_as_sent(path: [u8]) {
  claim path.percent_encoded(sent_as_typed, false) == as_sent(path)
  decreases path.size

  if path.size > 0 {
    encodes_as_sent(path[1..])
    prove as_sent(path) == as_sent([path[0]]) + as_sent(path[1..])
    prove in_set(sent_as_typed, path[0]) == not is_escaped(path[0])
  }
}
