expect request_for("/é/日/🙂") == "/%C3%A9/%E6%97%A5/%F0%9F%99%82"
expect request_for("/\"<>\{}`") == "/%22%3C%3E%7B%7D%60"

test "everything else stays as typed" {
  path = each("/!$%&'()*+,-.:;=@[]^_|~", "/azAZ09", "/caf%C3%A9", "/caf%c3%a9", "/%41%2F")
  expect request_for(path) == path
}
