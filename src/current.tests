import ./old_module { OldModule }
import ./sample_tables { Place }

fn mistakes_in(text: Str) -> List<Text> {
  _ = read(text) catch e {
    return e.mistakes.map(mistake => "{mistake.line_number}: {mistake.reason.message()}")
  }

  []
}

test "a table may have comments, a byte-order mark and Windows line endings" {
  found = read("\u{feff}# May\r\n\r\npage /a /b\r\npage /c keep\r\nfolder /d/ /e/\r")
  expect found.moves == Map.of_pairs([("/a", "/b")]) and found.kept.keys() == ["/c"]
  expect found.folders.rules == [Rule { kind: :folder, source: "/d/", target: "/e/" }]
}

test "paths take the browser's spelling, and the first rule for a page decides" {
  found = read("page /menü /café\npage /men%C3%BC /other\nfolder /é/ /ü/\npage /%C3%A9/x keep")
  expect found.resolve("/men%C3%BC") == "/caf%C3%A9"
  expect found.resolve("/%C3%A9/x") == "/%C3%BC/x"
}

test "a line that the old reader can't read is wrong" {
  wrong_shapes = ["page /a", "page /a /b /c", "page  /a /b", "page\t/a /b", " page /a /b", "/a /b"]
  wrong_fields = ["move /a /b", "page keep /b", "page /a b", "folder /a /b/", "folder /a/ /b"]
  for line in wrong_shapes[..] + wrong_fields {
    expect OldModule.resolve_all(line, []) fails old_module.UnreadableTable { .. }
    expect mistakes_in(line).size == 1
  }
}

test "every wrong line is reported, in order" {
  expect mistakes_in("folder /a/ /é/\npage /x?y /z\nfolder /é/ /c/\nfolder /d keep\n#\rpage /e /f")
    == [
      "1: this leads to /é/, which the table's folder rules redirect to /c/",
      "2: /x?y has a ? or a #, but rules only match paths",
      "4: /d doesn't end with /, as a folder has to",
      "5: has a line break inside it, but lines have to end with LF or CR LF",
    ]
}

test "a folder rule can't lead where the folder rules redirect" {
  expect mistakes_in(each("folder /a/ /a/", "folder /a/ /a/v1/", "folder / /en/")).size == 1
  expect mistakes_in("page /b/ keep\nfolder /a/ /b/\nfolder /b/ /c/").size == 1
  expect mistakes_in("folder /a/v1/ keep\nfolder /a/ /a/v1/").is_empty()
  expect mistakes_in("page /b/ /c\nfolder /a/ /b/\nfolder /b/x/ /c/").is_empty()
}

test "a rule that never matches has no effect, wherever it leads" {
  expect read("folder /a/ /b/\nfolder /a/x/ /a/\nfolder /a/ keep").folders.rules.size == 1
}

test "a table with only blank lines is refused, and one with only a comment isn't" {
  expect read(each("", "\n \r\n", "\u{feff}")) fails BadTable { is_empty: true, mistakes: [] }
  expect read("# none").resolve("/") is none
}

// The old reader doesn't respell a path as `read` does, so both are given the browser's spelling.
fn as_requested(place: Place) -> Text { browser.request_for(place.path) }

test "in any order, the rules mean what they do to the old reader" (
  drawn: List<(Kind, Place, Place?)>,
) {
  var paths: List<Text> = ["/a"]
  for place in Place.all {
    paths.append([as_requested(place), "{as_requested(place)}page"])
  }

  // A line that would be wrong is left out, so that long tables are tried too.
  var text = "# drawn\n"
  for (kind, source, target) in drawn {
    line = "{kind.name} {as_requested(source)} {target.map(as_requested) else "keep"}\n"
    if mistakes_in(text + line).is_empty() { text.add(line) }
  }

  found = read(text)
  expect paths.map(path => found.resolve(path)) == OldModule.resolve_all(text, paths)
}
