part of page_rules

proof fn page_rules_come_first(
  site: Site,
  missed: [Text],
  page_rules: [Rule],
  folder_rules: [Rule],
  path: Str,
) {
  require page_rules.size == missed.size
  require every i, rule in page_rules {
    rule.kind == :page and rule.source == missed[i] and rule.target == site.moved.get(missed[i])
  }

  claim redirect(page_rules + folder_rules, path.bytes)
    == if missed.has(path) {
      site.moved.get(path)?.bytes
    } else {
      redirect(folder_rules, path.bytes)
    }
}
