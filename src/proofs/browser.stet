part of browser

proof fn encodes_as_sent(path: [u8]) {
  claim path.percent_encoded(sent_as_typed, false) == as_sent(path)
  decreases path.size

  if path.size > 0 { encodes_as_sent(path[1..]) }
}
