// No proof can see into Python, so these tests are what tie the model to the real reader.
import ./old_module { OldModule }
import ./sample_tables { Place }

type Answer = unreadable | stays | goes_to(Text)

spec fn model_gives(answer: Answer, text: Str, path: Str) -> Bool {
  match answer {
    :unreadable => not can_read(text.bytes)
    :stays => can_read(text.bytes) and resolve(text.bytes, path.bytes) is none
    :goes_to(to) => can_read(text.bytes) and resolve(text.bytes, path.bytes) == to.bytes
  }
}

fn ask_reader(text: Str, path: Str) -> Answer {
  answers = OldModule.resolve_all(text, [path]) catch _ { return :unreadable }
  if answers[0] is some(to) { :goes_to(to) } else { :stays }
}

test "the model refuses the lines that the reader refuses" {
  wrong_shapes = ["page /a", "page /a /b /c", "page  /a /b", "page\t/a /b", " ", " # note"]
  wrong_pages = ["move /a /b", "page a /b", "page /a b", "page keep /b"]
  wrong_folders = ["folder /a /b/", "folder /a/ /b", "folder /a keep"]
  for line in wrong_shapes[..] + wrong_pages + wrong_folders {
    text = "page /x /y\n{line}\n"
    expect ask_reader(text, "/x") == :unreadable
    claim model_gives(:unreadable, text, "/x")
  }
}

test "the model skips the lines that the reader skips, and ends them where it does" {
  (text, answer) = each(
    ("# page /a /c\r\n\r\n\npage /a /b\r\n", Answer.goes_to("/b")),
    ("page /a /b", Answer.goes_to("/b")),
    ("# note\rpage /a /b\n", Answer.stays),
  )
  expect ask_reader(text, "/a") == answer
  claim model_gives(answer, text, "/a")
}

test "the model leaves alone what could lead to another host" {
  path = each("/a//b", `/a/\b`)
  expect ask_reader("folder /a/ /\n", path) == :stays
  claim model_gives(:stays, "folder /a/ /\n", path)
}

type Rules = List<(Bool, Place, Place?)> where it.size <= 5

test "the model resolves paths as the reader does" (rules: Rules, place: Place) {
  lines = rules.map(((is_page, source, target)) => {
    "{if is_page { "page" } else { "folder" }} {source.path} {target?.path else "keep"}\n"
  })

  text = lines.join("")
  for path in ["{place.path}", "{place.path}Page", "{place.path.trim_suffix("/")}"] {
    answer = ask_reader(text, path)
    expect answer != :unreadable
    claim model_gives(answer, text, path)
  }
}
