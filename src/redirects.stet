// Redirect tables, in the format that legacy/redirect_table.py reads. `redirect` says what a table
// means, for the proofs, and code asks a Lookup.
import ./lists { is_one_field, is_plain }
import ./reader_model
import ./site { Site }

part proofs/redirects, proofs/table_text

pub type Kind = page | folder

// A rule with no target is an exception: what it matches isn't redirected.
pub data Rule { kind: Kind, source: Text, target: Text? }

pub spec fn is_folder(path: [u8]) -> Bool { is_plain(path) and path.ends_with("/") }

pub spec fn suits(kind: Kind, path: [u8]) -> Bool {
  match kind {
    :page => is_plain(path)
    :folder => is_folder(path)
  }
}

// The format can spell each of these rules.
pub spec fn are_writable(rules: [Rule]) -> Bool {
  every rule in rules {
    suits(rule.kind, rule.source.bytes)
      and if rule.target is some(to) { suits(rule.kind, to.bytes) }
  }
}

pub spec fn applies(rule: Rule, path: [u8]) -> Bool {
  match rule.kind {
    :page => rule.source.bytes == path
    :folder => rule.source.bytes.is_prefix_of(path)
  }
}

// What a table means: where one redirect sends `path`, or none if it isn't redirected.
pub spec fn redirect(rules: [Rule], path: [u8]) -> [u8]? {
  first = rules.find_where(rule => applies(rule, path)) else return none
  target = rules[first].target else return none
  target.bytes + path[rules[first].source.size..]
}

pub spec fn serves(rules: [Rule], site: Site) -> Bool {
  (every from, to in site.moved { redirect(rules, from.bytes) == to.bytes })
    and every path in site.staying { redirect(rules, path.bytes) is none }
}

// A visitor who asks for `path` gets a page, or a 404, after at most this many redirects.
pub spec fn stops_within(rules: [Rule], path: [u8], hops: Int) -> Bool {
  next = redirect(rules, path) else return true
  hops > 0 and stops_within(rules, next, hops - 1)
}

// Where that visitor is after this many redirects, or all that there are.
pub spec fn after(rules: [Rule], path: [u8], hops: Int) -> [u8] {
  next = redirect(rules, path) else return path
  if hops > 0 { after(rules, next, hops - 1) } else { path }
}

// Nobody is redirected forever, even from a path that's on neither list.
pub spec fn always_stop(rules: [Rule]) -> Bool {
  every path: Text { stops_within(rules, path.bytes, path.size + 2) }
}

// These are all folder rules, and none leads into a folder that they redirect.
pub spec fn is_settled(folder_rules: [Rule]) -> Bool {
  every rule in folder_rules {
    rule.kind == :folder
      and if rule.target is some(target) { redirect(folder_rules, target.bytes) is none }
  }
}

pub fn Rule.matches(self, path: Str) -> Bool {
  claim result == applies(self, path.bytes)

  match @kind {
    :page => path == @source
    :folder => path.starts_with(@source)
  }
}

// Where `path` is once `from`, which it starts with, has moved to `to`.
pub fn rebased(path: Str, from: Str, to: Str) -> Text {
  require path.starts_with(from)
  claim result.bytes == to.bytes + path.bytes[from.size..]
  claim if is_plain(path.bytes) and is_folder(from.bytes) and is_folder(to.bytes) {
    is_plain(result.bytes) and if is_folder(path.bytes) { is_folder(result.bytes) }
  }

  to + path[from.size..]
}

// Where this rule sends a path that it matches, or none if it keeps it.
pub fn Rule.destination(self, path: Str) -> Text? { rebased(path, @source, try @target) }

pub fn table_text(rules: [Rule]) -> Text {
  proved require are_writable(rules)

  // The old reader finds these rules in the text, and no others.
  claim reader_model.can_read(result.bytes)
  claim every path: Text {
    if is_plain(path.bytes) {
      reader_model.resolve(result.bytes, path.bytes) == redirect(rules, path.bytes)
    }
  }

  claim every path: Text {
    if stops_within(rules, path.bytes, path.size + 2) {
      reader_model.stops_within(result.bytes, path.bytes, path.size + 2)
    }
  }

  claim every path: Text {
    if is_plain(path.bytes) {
      reader_model.after(result.bytes, path.bytes, path.size + 2)
        == after(rules, path.bytes, path.size + 2)
    }
  }

  lines = rules.map(rule => "{rule.kind.name} {rule.source} {rule.target else "keep"}\n")

  // An empty file looks like a failed export, so it couldn't be given to `--current`.
  text = if rules.is_empty() { "# none\n" } else { lines.join("") }
  proof lines_read_back(rules, lines.map(line => line.bytes))
  proof is_readable(text.bytes, rules)
  prove every path: Text {
    if is_plain(path.bytes) {
      reader_model.resolve(text.bytes, path.bytes) == redirect(rules, path.bytes)
    }
  } by {
    resolves_alike(text.bytes, rules, path.bytes)
  }

  prove every path: Text {
    if stops_within(rules, path.bytes, path.size + 2) {
      reader_model.stops_within(text.bytes, path.bytes, path.size + 2)
    }
  } by {
    stops_alike(text.bytes, rules, path.bytes, path.size + 2)
  }

  prove every path: Text {
    if is_plain(path.bytes) {
      reader_model.after(text.bytes, path.bytes, path.size + 2)
        == after(rules, path.bytes, path.size + 2)
    }
  } by {
    ends_alike(text.bytes, rules, path.bytes, path.size + 2)
  }

  text
}
