part of redirects

spec fn kind_field(rule: Rule) -> [u8] {
  if rule.kind == :page { "page" } else { "folder" }
}

spec fn target_field(rule: Rule) -> [u8] { rule.target?.bytes else "keep" }

spec fn fields_of(rule: Rule) -> [[u8]] {
  [kind_field(rule), rule.source.bytes, target_field(rule)]
}

spec fn line_of(rule: Rule) -> [u8] {
  kind_field(rule) + [' '] + rule.source.bytes + [' '] + target_field(rule)
}

// The reader finds just these rules in the text.
spec fn spells(text: [u8], rules: [Rule]) -> Bool {
  reader_model.rules_in(text) == rules.map(rule => fields_of(rule))
}

proof fn line_reads_back(rule: Rule) {
  require are_writable([rule])
  claim not line_of(rule).has('\n')
  claim reader_model.rule_on(line_of(rule)) == [fields_of(rule)]

  prove is_one_field(kind_field(rule))
    and is_one_field(rule.source.bytes)
    and is_one_field(target_field(rule))
}

proof fn line_comes_first(line: [u8], rest: [u8]) {
  require not line.has('\n')
  claim reader_model.rules_in(line + ['\n'] + rest)
    == reader_model.rule_on(line) + reader_model.rules_in(rest)
}

// `rest` is the text that comes after the lines, which the induction needs.
proof fn lines_read_back_before(rules: [Rule], lines: [[u8]], rest: [u8]) {
  require are_writable(rules), lines.size == rules.size
  require every i, rule in rules { lines[i] == line_of(rule) + ['\n'] }
  claim reader_model.rules_in(lines.join("") + rest)
    == rules.map(rule => fields_of(rule)) + reader_model.rules_in(rest)
  decreases rules.size

  if rules.size > 0 {
    last = rules.size - 1
    line_reads_back(rules[last])
    line_comes_first(line_of(rules[last]), rest)
    prove lines.join("") + rest == lines[..last].join("") + (line_of(rules[last]) + ['\n'] + rest)
    lines_read_back_before(rules[..last], lines[..last], line_of(rules[last]) + ['\n'] + rest)
  }
}

proof fn lines_read_back(rules: [Rule], lines: [[u8]]) {
  require are_writable(rules), lines.size == rules.size
  require every i, rule in rules { lines[i] == line_of(rule) + ['\n'] }
  claim spells(lines.join(""), rules)

  lines_read_back_before(rules, lines, [])
}

proof fn is_readable(text: [u8], rules: [Rule]) {
  require are_writable(rules), spells(text, rules)
  claim reader_model.can_read(text)
}

proof fn resolves_alike(text: [u8], rules: [Rule], path: [u8]) {
  require are_writable(rules), spells(text, rules)
  claim reader_model.resolve(text, path)
    == if path.contains("//") or path.has('\\') { none } else { redirect(rules, path) }
}

proof fn stops_alike(text: [u8], rules: [Rule], path: [u8], hops: Int) {
  require are_writable(rules), spells(text, rules), stops_within(rules, path, hops)
  claim reader_model.stops_within(text, path, hops)
  decreases hops

  resolves_alike(text, rules, path)
  if redirect(rules, path) is some(next) { stops_alike(text, rules, next, hops - 1) }
}

proof fn ends_alike(text: [u8], rules: [Rule], path: [u8], hops: Int) {
  require are_writable(rules), spells(text, rules), is_plain(path)
  claim reader_model.after(text, path, hops) == after(rules, path, hops)
  decreases hops

  resolves_alike(text, rules, path)
  stays_plain(rules, path)
  if hops > 0 and redirect(rules, path) is some(next) { ends_alike(text, rules, next, hops - 1) }
}
