import ./sample_sites { Folder, Page }

type Line = folder(Folder, Folder?) | page(Folder, Page, Folder?)

fn Line.rule(self) -> Rule {
  match self {
    :folder(from, to) => Rule { kind: :folder, source: from.path, target: to?.path }
    :page(folder, page, to) => Rule {
      kind: :page,
      source: folder.path + page.text,
      target: to?.path,
    }
  }
}

test "the first match decides, whatever order the rules are in" (lines: List<Line>) {
  rules = lines.map(line => line.rule())
  lookup = Lookup(rules)
  for folder in Folder.all {
    for page in Page.all {
      path = folder.path + page.text
      expect lookup.resolve(path) == redirects.resolve(rules, path)
    }
  }
}

test "a folder's own page is inside it, and its own rule isn't" {
  lines: List<Line> = [
    :page(:a, :index, none),
    :folder(:b_in_a, :b),
    :folder(:a, :b),
    :page(:b, :one, :a),
  ]
  rules = lines.map(line => line.rule())
  expect Lookup(rules).rules_inside("/a/") == rules[..2]
  expect Lookup(rules).rules_inside("/a/b/").is_empty()
}
