import ./sample_sites { Folder, Page }
import ./sample_tables { Line, resolve_slowly }

test "the first match decides, whatever order the rules are in" (lines: List<Line>) {
  rules = lines.map(line => line.rule())
  lookup = Lookup(rules)
  for folder in Folder.all {
    for page in Page.all {
      path = folder.path + page.text
      expect lookup.resolve(path) == resolve_slowly(rules, path)
    }
  }
}

test "a folder's own page is inside it, and its own rule isn't" {
  lines: List<Line> = [
    :page(:a, :index, none),
    :folder(:b_in_a, :b),
    :folder(:a, :b),
    :page(:b, :one, (:a, :index)),
  ]
  rules = lines.map(line => line.rule())
  expect Lookup(rules).rules_inside("/a/") == rules[..2]
  expect Lookup(rules).rules_inside("/a/b/").is_empty()
}
