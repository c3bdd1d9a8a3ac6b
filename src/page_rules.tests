test "a page rule is added for each path that the folder rules get wrong" {
  listed = lists.read("/z /y\n/a/1 /b/1\n/a/2 /a/new", "/a/live\n/home")
  folders = Lookup([Rule { kind: :folder, source: "/a/", target: "/b/" }])
  rules = with_page_rules(Site(listed), folders)
  expect redirects.table_text(rules) == """
    page /a/2 /a/new
    page /a/live keep
    page /a/new keep
    page /z /y
    folder /a/ /b/

    """
}
