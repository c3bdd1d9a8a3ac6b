import ./lists
import ./old_module { OldModule }
import ./sample_tables { Place }

test "a page rule is added for each path that the folder rules get wrong" {
  listed = lists.read("/z /y\n/a/1 /b/1\n/a/2 /a/new", "/a/live\n/home")
  rules = with_page_rules(Site(listed), [Rule { kind: :folder, source: "/a/", target: "/b/" }])
  expect table_text(rules) == """
    page /a/2 /a/new
    page /a/live keep
    page /a/new keep
    page /z /y
    folder /a/ /b/

    """
}

// The proofs are about `redirect`, which `resolve` is proved to follow. This ties both to the
// reader.
test "it resolves paths as the old reader does" (drawn: List<(Kind, Place, Place?)>) {
  rules = drawn.map(((kind, source, target)) => {
    Rule { kind, source: source.path, target: target?.path }
  })

  var paths: List<Text> = ["/a"]
  for place in Place.all { paths.append([place.path, "{place.path}page"]) }
  expect OldModule.resolve_all(table_text(rules), paths) == paths.map(path => resolve(rules, path))
}
