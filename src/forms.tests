import ./current

expect other_form("/about") == "/about/" and other_form("/team/") == "/team"
expect other_form("/") is none

test "only a dot in the last part keeps a path from gaining a slash" {
  expect other_form(each("/guide.pdf", "/a/.well-known", "/a/b.")) is none
  expect other_form("/v1.3/faq") == "/v1.3/faq/"
  expect other_form("/v1.2/") == "/v1.2"
  expect other_form("/a%2Eb") == "/a%2Eb/"
}

fn ends_for(moves: Str, live: Str = "") -> Map<Text, Text> {
  listed = lists.read(moves, live)
  Forms(listed, Current(), either_slash: true).ends(Site(listed))
}

test "each form gets its old path's final destination, even in the middle of a chain" {
  expect ends_for("/a /b/\n/b/ /c\n/ /home\n/d.pdf /e") == Map.of_pairs([
    ("/a/", "/c"),
    ("/b", "/c"),
    ("/c/", "/c/"),
    ("/home/", "/home/"),
    ("/e/", "/e/"),
  ])
}

test "a live page's form is its own end" {
  expect ends_for("", "/\n/a\n/b/\n/c.pdf") == Map.of_pairs([("/a/", "/a/"), ("/b", "/b")])
}

test "a form that the lists name is left out" {
  expect ends_for(each("/a /a/", "/a/ /a", "/a /\n/a/ /c.pdf", "/a /\n/c.pdf /a/")).is_empty()
  expect ends_for("/a /", "/a/").is_empty()
  expect ends_for("", "/a\n/a/").is_empty()
}

test "a form arrives where it's sent, with or without a last slash, unless it's sent on" {
  rules = current.read("folder /news/b/ /story/\nfolder /blog/ /news/").folders
  expect arrives(rules, "/blog/a/", each("/news/a", "/news/a/"))
  expect not arrives(rules, "/blog/a/", "/news/ab")
  expect not arrives(rules, "/blog/b/", "/news/b")
  expect not arrives(rules, "/news/a/", "/news/a")
}
