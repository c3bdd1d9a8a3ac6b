part of current

spec fn has_rule(line: Str, rule: Rule) -> Bool {
  lists.typed_on(line) is [kind, source, target]
    and (kind == "folder") == (rule.kind == :folder)
    and rule.source.bytes == as_sent(source)
    and match rule.target {
      some(to) => target != "keep" and to.bytes == as_sent(target)
      none => target == "keep"
    }
}

spec fn Draft.decides(self, path: Str) -> Bool {
  @moves.has(path)
    or @kept.has(path)
    or any rule in @folders { redirects.applies(rule, path.bytes) }
}

spec fn Draft.answer(self, path: Str) -> [u8]? {
  if @moves.get(path) is some(to) { return to.bytes }
  if @kept.has(path) { none } else { redirects.redirect(@folders, path.bytes) }
}

spec fn Draft.agrees_with(self, lines: [Str]) -> Bool {
  every path: Text {
    @decides(path) == (any line in lines { line_matches(line, path.bytes) })
      and @answer(path) == first_match(lines, path.bytes)
  }
}

// This means what `before` would, with `rule` at its end.
spec fn Draft.extends(self, before: Draft, rule: Rule) -> Bool {
  every path: Text {
    @decides(path) == (before.decides(path) or redirects.applies(rule, path.bytes))
      and @answer(path)
        == if before.decides(path) {
          before.answer(path)
        } else {
          redirects.redirect([rule], path.bytes)
        }
  }
}

proof fn adds_line(lines: [Str], index: Int, rule: Rule, before: Draft, draft: Draft) {
  require 0 <= index < lines.size, has_rule(lines[index], rule)
  require before.agrees_with(lines[..index]), draft.extends(before, rule)
  claim draft.agrees_with(lines[..index + 1])
}
