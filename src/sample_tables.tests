// Lines and paths for generated tables.
import ./redirects { Rule }
import ./sample_sites { Folder, Page }

// A line that someone might write by hand for a sample site. With no target, it's a `keep`.
pub type Line = folder(Folder, Folder?) | page(Folder, Page, (Folder, Page)?)

pub fn Line.rule(self) -> Rule {
  match self {
    :folder(from, to) => Rule { kind: :folder, source: from.path, target: to?.path }
    :page(folder, page, to) => Rule {
      kind: :page,
      source: folder.path + page.text,
      target: to.map(((new_folder, new_page)) => new_folder.path + new_page.text),
    }
  }
}

pub fn Line.text(self) -> Text {
  rule = @rule()
  "{rule.kind.name} {rule.source} {rule.target else "keep"}\n"
}

// Folders that a careless reader could take for one another.
pub table Place | path: Str {
  root          | "/"
  a             | "/a/"
  capital       | "/A/"
  ab            | "/ab/"
  a_in_a        | "/a/a/"
  b             | "/b/"
  accent        | "/é/"
}

// The slow model of a Lookup, which tries each rule in turn.
pub fn resolve_slowly(rules: [Rule], path: Str) -> Text? {
  for rule in rules {
    if path == rule.source or (rule.kind == :folder and path.starts_with(rule.source)) {
      return (try rule.target) + path[rule.source.size..]
    }
  }

  none
}
