part of redirects

// The page rules match one path each, and lead to paths that the whole table leaves alone.
pub spec fn pages_are_final(page_rules: [Rule], folder_rules: [Rule]) -> Bool {
  every rule in page_rules {
    rule.kind == :page
      and if rule.target is some(to) { redirect(page_rules + folder_rules, to.bytes) is none }
  }
}

// Below a folder that isn't redirected, only a rule for a deeper folder can redirect a path. That
// uses up some of `rest`, so it can't go on forever.
proof fn stops_below(
  page_rules: [Rule],
  folder_rules: [Rule],
  folder: [u8],
  rest: [u8],
  hops: Int,
) {
  require pages_are_final(page_rules, folder_rules), is_settled(folder_rules)
  require redirect(folder_rules, folder) is none, hops > rest.size
  claim stops_within(page_rules + folder_rules, folder + rest, hops)
  decreases rest.size

  path = folder + rest
  if folder_rules.find_where(rule => applies(rule, path)) is some(first)
      and folder_rules[first].target is some(target) {
    // A rule for `folder` or one above it would have redirected `folder` too.
    prove folder_rules[first].source.size > folder.size
    stops_below(
      page_rules,
      folder_rules,
      target.bytes,
      path[folder_rules[first].source.size..],
      hops - 1,
    )
  }
}

pub proof fn every_path_stops(page_rules: [Rule], folder_rules: [Rule], path: [u8]) {
  require pages_are_final(page_rules, folder_rules), is_settled(folder_rules)
  claim stops_within(page_rules + folder_rules, path, path.size + 2)

  if folder_rules.find_where(rule => applies(rule, path)) is some(first)
      and folder_rules[first].target is some(target) {
    stops_below(
      page_rules,
      folder_rules,
      target.bytes,
      path[folder_rules[first].source.size..],
      path.size + 1,
    )
  }
}

pub proof fn settled_rules_stop(folder_rules: [Rule]) {
  require is_settled(folder_rules)
  claim always_stop(folder_rules)

  prove every path: Text { stops_within(folder_rules, path.bytes, path.size + 2) } by {
    every_path_stops([], folder_rules, path.bytes)
  }
}

// Putting one folder in place of another makes no double slash.
pub proof fn moves_to_plain(path: [u8], source: [u8], target: [u8]) {
  require is_plain(path), is_folder(source), is_folder(target), source.is_prefix_of(path)
  claim is_plain(target + path[source.size..])
  claim if is_folder(path) { is_folder(target + path[source.size..]) }
}

pub proof fn stays_plain(rules: [Rule], path: [u8]) {
  require are_writable(rules), is_plain(path)
  claim if redirect(rules, path) is some(next) { is_plain(next) }
  claim if redirect(rules, path) is some(next) and is_settled(rules) and is_folder(path) {
    is_folder(next)
  }

  if rules.find_where(rule => applies(rule, path)) is some(first)
      and rules[first].kind == :folder
      and rules[first].target is some(target) {
    moves_to_plain(path, rules[first].source.bytes, target.bytes)
  }
}
