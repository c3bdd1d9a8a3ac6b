// What a table's text means, for the proofs. This follows `read_table` and `resolve` in
// legacy/redirect_table.py, and shares nothing with the code that writes tables.

// The fields of each line that isn't blank or a comment.
pub spec fn rules_in(text: [u8]) -> [[[u8]]] { text.parts('\n').flat_map(line => rule_on(line)) }

pub spec fn rule_on(whole_line: [u8]) -> [[[u8]]] {
  line = whole_line.strip_suffix("\r") else whole_line
  if line.size == 0 or line.starts_with("#") { [] } else { [line.parts(' ')] }
}

spec fn suits(kind: [u8], path: [u8]) -> Bool {
  path.starts_with("/") and (kind == "page" or (kind == "folder" and path.ends_with("/")))
}

pub spec fn is_rule(fields: [[u8]]) -> Bool {
  fields is [kind, source, target]
    and suits(kind, source)
    and (target == "keep" or suits(kind, target))
}

pub spec fn can_read(text: [u8]) -> Bool {
  every fields in rules_in(text) { is_rule(fields) }
}

pub spec fn matches(fields: [[u8]], path: [u8]) -> Bool {
  fields is [kind, source, _]
    and (path == source or (kind == "folder" and path.starts_with(source)))
}

// Where one redirect sends `path`, or none if it isn't redirected.
pub spec fn resolve(text: [u8], path: [u8]) -> [u8]? {
  if path.contains("//") or path.has('\\') { return none }
  rules = rules_in(text)
  first = rules.find_where(fields => matches(fields, path)) else return none
  [_, source, target] = rules[first] else return none
  if target == "keep" { none } else { target + path[source.size..] }
}

// A visitor who asks for `path` gets a page, or a 404, after at most this many redirects.
pub spec fn stops_within(text: [u8], path: [u8], hops: Int) -> Bool {
  next = resolve(text, path) else return true
  hops > 0 and stops_within(text, next, hops - 1)
}

// Where that visitor is after this many redirects, or all that there are.
pub spec fn after(text: [u8], path: [u8], hops: Int) -> [u8] {
  next = resolve(text, path) else return path
  if hops > 0 { after(text, next, hops - 1) } else { path }
}
