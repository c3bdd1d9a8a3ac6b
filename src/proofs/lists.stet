part of lists

proof fn adds_no_double_slash(path: [u8]) {
  claim as_sent(path).starts_with("/") == path.starts_with("/")
  claim if not path.contains("//") { not as_sent(path).contains("//") }
  decreases path.size

  if path.size > 0 {
    adds_no_double_slash(path[1..])
    prove as_sent(path) == as_sent([path[0]]) + as_sent(path[1..])
  }
}

proof fn is_sent_plain(path: [u8]) {
  claim if is_plain(path) { is_plain(as_sent(path)) }

  adds_no_double_slash(path)
}
