// The one way for code to find a path's rule. A table may have thousands of rules, and far more
// earlier links to check, so trying each rule on each link would take minutes.
import ./lists { is_plain }
import ./redirects { Kind, Rule, after, applies, are_writable, is_folder, is_settled, redirect }

// The maps hold positions in `rules`: of the first rule for each page and each folder, and of all
// the rules for anything inside each folder.
pub type Lookup {
  pub readonly rules: List<Rule>,
  pages: Map<Text, Int>,
  folders: Map<Text, Int>,
  inside: Map<Text, List<Int>>,
  folder_sizes: List<Int>,  // Only a prefix of one of these sizes can be a folder with a rule.
}
  claim are_writable(@rules)
  claim has_firsts(@rules, :page, @pages) and has_firsts(@rules, :folder, @folders)
  claim has_insides(@rules, @inside)
  claim every folder, _ in @folders { @folder_sizes.has(folder.size) }

spec fn has_firsts(rules: [Rule], kind: Kind, firsts: Map<Text, Int>) -> Bool {
  (every at, rule in rules {
    if rule.kind == kind { firsts.get(rule.source) is some(first) and first <= at }
  })
    and every source, first in firsts {
      0 <= first < rules.size and rules[first].kind == kind and rules[first].source == source
    }
}

pub spec fn is_inside(rule: Rule, folder: [u8]) -> Bool {
  folder.ends_with("/")
    and folder.is_prefix_of(rule.source.bytes)
    and (rule.kind == :page or folder.size < rule.source.size)
}

spec fn has_insides(rules: [Rule], inside: Map<Text, List<Int>>) -> Bool {
  every folder: Text {
    every at, rule in rules {
      if is_inside(rule, folder.bytes) { inside.get(folder) is some(found) and found.has(at) }
    }
  }
}

fn firsts_of(rules: [Rule], kind: Kind) -> Map<Text, Int> {
  claim has_firsts(rules, kind, result)

  var firsts = Map<Text, Int>()
  for at, rule in rules {
    if rule.kind == kind and not firsts.has(rule.source) { firsts[rule.source] = at }
  }

  firsts
}

fn insides_of(rules: [Rule]) -> Map<Text, List<Int>> {
  claim has_insides(rules, result)

  var inside = Map<Text, List<Int>>()
  for at, rule in rules {
    for end, byte in rule.source.bytes {
      if byte == '/' and (rule.kind == :page or end + 1 < rule.source.size) {
        inside.get_or_insert(rule.source[..end + 1], []).push(at)
      }
    }
  }

  inside
}

pub fn Lookup.new(take rules: List<Rule>) -> Lookup {
  proved require are_writable(rules)
  claim result.rules == old rules

  (pages, folders) = (firsts_of(rules, :page), firsts_of(rules, :folder))
  inside = insides_of(rules)
  folder_sizes = Set.of(folders.map((folder, _) => folder.size)).keys()
  Lookup { rules, pages, folders, inside, folder_sizes }
}

// A plain path leads to a plain one, and if there are only folder rules, a folder to a folder.
pub spec fn Lookup.keeps_shape(self, path: Str, next: Str) -> Bool {
  (if is_plain(path.bytes) { is_plain(next.bytes) })
    and if is_settled(@rules) and is_folder(path.bytes) { is_folder(next.bytes) }
}

// The position of the first folder rule that matches `path`.
pub fn Lookup.first_folder(self, path: Str) -> Int? {
  claim result == @rules.find_where(rule => rule.kind == :folder and applies(rule, path.bytes))

  var first: Int? = none
  for done, size in @folder_sizes {
    invariant if first is some(at) {
      0 <= at < @rules.size and @rules[at].kind == :folder and applies(@rules[at], path.bytes)
    }

    invariant every at, rule in @rules {
      if rule.kind == :folder
          and applies(rule, path.bytes)
          and @folder_sizes[..done].has(rule.source.size) {
        first is some(found) and found <= at
      }
    }

    if path.get(size - 1) == '/' and @folders.get(path[..size]) is some(at) {
      first = min(at, first else at)
    }
  }

  first
}

pub fn Lookup.folder_rule_for(self, path: Str) -> read Rule? { @rules[try @first_folder(path)] }

// Where one redirect sends `path`, or none if it isn't redirected.
pub fn Lookup.resolve(self, path: Str) -> Text? {
  claim result?.bytes == redirect(@rules, path.bytes)
  claim if result is some(next) { @keeps_shape(path, next) }

  proof if is_plain(path.bytes) { redirects.stays_plain(@rules, path.bytes) }
  folder = @first_folder(path)
  first = if @pages.get(path) is some(page) { min(page, folder else page) } else { try folder }
  @rules[first].destination(path)
}

// Where a visitor is after one redirect, if there is one.
pub fn Lookup.next_stop(self, path: Str) -> Text {
  claim @keeps_shape(path, result)

  @resolve(path) else path
}

// Where a visitor ends up. No table that we write takes more redirects than this.
pub fn Lookup.last_stop(self, path: Str) -> Text {
  proved require is_plain(path.bytes)
  claim result.bytes == after(@rules, path.bytes, path.size + 2)
  claim @keeps_shape(path, result)

  var at = copy path
  for done in 0..path.size + 2 {
    invariant after(@rules, at.bytes, path.size + 2 - done)
      == after(@rules, path.bytes, path.size + 2)

    at = @resolve(at) else break
  }

  at
}

// The rules that lead into a folder that's redirected.
pub fn Lookup.unsettled(self) -> List<Rule> {
  proved require every rule in @rules { rule.kind == :folder }
  claim result.is_empty() == is_settled(@rules)

  @rules.filter(rule => rule.target is some(to) and @resolve(to) is not none)
}

// The rules for the pages and subfolders in `folder`, at any depth.
pub fn Lookup.rules_inside(self, folder: Str) -> List<Rule> {
  claim every rule in result { @rules.has(rule) }
  claim every rule in @rules {
    if is_inside(rule, folder.bytes) { result.has(rule) }
  }

  found = @inside.get(folder) else return []
  found.map(at => @rules[at])
}

pub fn Lookup.has_rules_inside(self, folder: Str) -> Bool {
  claim result or every rule in @rules { not is_inside(rule, folder.bytes) }

  @inside.has(folder)
}
