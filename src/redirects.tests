import ./lookup { Lookup }
import ./old_module { OldModule }
import ./sample_tables { Place }

// The proofs are about `redirect`, which a Lookup is proved to follow. This ties both to the
// reader.
test "it resolves paths as the old reader does" (drawn: List<(Kind, Place, Place?)>) {
  rules = drawn.map(((kind, source, target)) => {
    Rule { kind, source: source.path, target: target?.path }
  })

  var paths: List<Text> = ["/a"]
  for place in Place.all { paths.append([place.path, "{place.path}page"]) }
  expect OldModule.resolve_all(table_text(rules), paths)
    == paths.map(path => Lookup(rules).resolve(path))
}
