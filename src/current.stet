// Reads the table that the site uses now, which may have been written by hand.
import ./browser { as_sent }
import ./chains
import ./lists { is_plain }
import ./lookup { Lookup }
import ./redirects { Kind, Rule, are_writable, is_settled }
import ./spellings { Spellings }

part proofs/current

// This has only the rules that can match, in the browser's spelling. So a page's rule comes before
// any folder's, and a folder's before those of the folders above it.
pub type Current {
  pub readonly moves: Map<Text, Text>,
  pub readonly kept: Set<Text>,
  pub readonly folders: Lookup,
  pub readonly spellings: Spellings,
}
  claim every from, to in @moves { is_plain(from.bytes) and is_plain(to.bytes) }
  claim every path in @kept { is_plain(path.bytes) }
  claim is_settled(@folders.rules)

// The table of a site that has no redirects.
pub fn Current.new() -> Current {
  Current { moves: Map(), kept: Set(), folders: Lookup([]), spellings: Spellings() }
}

pub fn Current.rule_count(self) -> Int { @moves.size + @kept.size + @folders.rules.size }

// What the table means: one redirect takes a visitor from `path` to `next`.
pub spec fn Current.sends(self, path: Str, next: Str) -> Bool {
  match @moves.get(path) {
    some(to) => to == next
    none => not @kept.has(path) and redirects.redirect(@folders.rules, path.bytes) == next.bytes
  }
}

pub spec fn Current.redirects(self, path: Str) -> Bool {
  @moves.has(path)
    or (not @kept.has(path) and redirects.redirect(@folders.rules, path.bytes) is not none)
}

// One of the page rules leads to `path`, after this many more redirects.
pub spec fn Current.leads_to(self, path: Str, hops: Int) -> Bool {
  if hops <= 0 {
    return any _, to in @moves { to == path }
  }

  any earlier: Text { @sends(earlier, path) and @leads_to(earlier, hops - 1) }
}

// The table redirects `path`, has a page rule that keeps it, or has one that ends up there.
pub spec fn Current.involves(self, path: Str) -> Bool {
  @redirects(path)
    or @kept.has(path)
    or any hops: chains.Steps { hops.count >= 0 and @leads_to(path, hops.count) }
}

// Where one redirect sends `path`, or none if it isn't redirected. To leave out the page rules, ask
// `folders`.
pub fn Current.resolve(self, path: Str) -> Text? {
  claim every next: Text { @sends(path, next) == (result == next) }
  claim @redirects(path) == (result is not none)
  claim if is_plain(path.bytes) and result is some(to) { is_plain(to.bytes) }

  if @moves.get(path) is some(to) { return to }
  if @kept.has(path) { none } else { @folders.resolve(path) }
}

spec fn line_matches(line: Str, path: [u8]) -> Bool {
  lists.typed_on(line) is [kind, source, _]
    and (path == as_sent(source) or (kind == "folder" and as_sent(source).is_prefix_of(path)))
}

spec fn line_redirect(line: Str, path: [u8]) -> [u8]? {
  [_, source, target] = lists.typed_on(line) else return none
  if target == "keep" or not line_matches(line, path) { return none }
  as_sent(target) + path[as_sent(source).size..]
}

// Where a table's lines send `path`. The first match decides, in the browser's spelling.
spec fn first_match(lines: [Str], path: [u8]) -> [u8]? {
  first = lines.find_where(line => line_matches(line, path)) else return none
  line_redirect(lines[first], path)
}

// The table sends each path just where the lines do.
pub spec fn spells(lines: [Str], now: Current) -> Bool {
  every path: Text, next: Text {
    now.sends(path, next) == (first_match(lines, path.bytes) == next.bytes)
  }
}

pub type Reason =
  | as_in_a_list(lists.Reason)
  | not_a_rule
  | not_a_folder(path: Text)
  | target_redirected(target: Text, next: Text)

pub data Mistake { line_number: Int, reason: Reason }
pub data BadTable { mistakes: List<Mistake>, is_empty: Bool }

fn read_path(edit spellings: Spellings, kind: Kind, typed: Str) -> Text {
  claim if succeeds and lists.is_one_field(typed.bytes) { redirects.suits(kind, result.bytes) }
  claim if succeeds { result.bytes == as_sent(typed.bytes) }

  path = lists.read_path(edit spellings, typed) catch e { fail Reason.as_in_a_list(e) }
  if kind == :folder and not path.ends_with("/") { fail Reason.not_a_folder(typed) }
  path
}

fn rule_on(edit spellings: Spellings, line: Str) -> Rule? {
  claim if succeeds and result is some(rule) { are_writable([rule]) and has_rule(line, rule) }
  claim if succeeds and result is none { lists.typed_on(line).size == 0 }

  words = lists.words_on(line) catch e { fail Reason.as_in_a_list(e) }
  if words.is_empty() { return none }
  [kind_name, typed_source, typed_target] = words else fail Reason.not_a_rule
  kind = Kind.from_name(kind_name) else fail Reason.not_a_rule

  // Unlike a list, the old reader allows no other spaces or tabs.
  if words.join(" ") != line.trim_suffix("\r") { fail Reason.not_a_rule }

  source = read_path(edit spellings, kind, typed_source)
  if typed_target == "keep" { return Rule { kind, source, target: none } }
  Rule { kind, source, target: read_path(edit spellings, kind, typed_target) }
}

// The rules that have been read so far.
type Draft { moves: Map<Text, Text> = Map(), kept: Set<Text> = Set(), folders: List<Rule> = [] }
  claim every from, to in @moves { is_plain(from.bytes) and is_plain(to.bytes) }
  claim every path in @kept { is_plain(path.bytes) }
  claim are_writable(@folders) and every rule in @folders { rule.kind == :folder }

// Leaves the rule out if an earlier one hides it.
fn Draft.add(edit self, rule: Rule) {
  proved require are_writable([rule])
  claim @extends(old self, rule)

  if @folders.any(earlier => earlier.matches(rule.source)) { return }
  if rule.kind == :folder {
    @folders.push(rule)
  } else if not @moves.has(rule.source) and not @kept.has(rule.source) {
    match rule.target {
      some(to) => @moves[rule.source] = to
      none => @kept.add(rule.source)
    }
  }
}

// Fails with every line that's wrong, in order.
pub fn read(text: Str) -> Current {
  claim if succeeds {
    spells(text.lines(), result) and not lists.is_blank_file(text)
  }

  claim if fails BadTable { mistakes, is_empty } { is_empty or not mistakes.is_empty() }

  var draft = Draft {}, spellings = Spellings()
  var mistakes = List<Mistake>(), folder_lines = Map<Text, Int>()
  lines = text.lines()
  for index, line in lines {
    invariant if mistakes.is_empty() { draft.agrees_with(lines[..index]) }

    found = rule_on(edit spellings, line) catch reason {
      mistakes.push(Mistake { line_number: index + 1, reason })
      continue
    }

    rule = found else continue

    if rule.kind == :folder { _ = folder_lines.get_or_insert(rule.source, index + 1) }
    spec before = draft
    draft.add(rule)
    proof if mistakes.is_empty() { adds_line(lines, index, rule, before, draft) }
  }

  Draft { moves, kept, folders: folder_rules } = draft
  folders = Lookup(folder_rules)
  for rule in folders.unsettled() {
    target = rule.target else panic("an exception leads nowhere")
    next = folders.resolve(target) else panic("its target is redirected")
    reason = Reason.target_redirected(spellings.of(target), spellings.of(next))
    mistakes.push(Mistake { line_number: folder_lines[rule.source], reason })
  }

  is_empty = lists.are_blank(lines)
  if is_empty or not mistakes.is_empty() {
    fail BadTable { mistakes: mistakes.sorted_by(mistake => mistake.line_number), is_empty }
  }

  Current { moves, kept, folders, spellings }
}

pub fn Reason.message(self) -> Text {
  match self {
    :as_in_a_list(reason) => reason.message()
    :not_a_rule =>
      "expected page or folder, a path, and a path or keep, with one space between them"
    :not_a_folder(path) => "{path} doesn't end with /, as a folder has to"
    :target_redirected(target, next) =>
      "this leads to {target}, which the table's folder rules redirect to {next}"
  }
}
