import ./current
import ./lists
import ./page_rules { with_page_rules }
import ./sample_sites { Change }
import ./sample_tables { resolve_slowly }

// Returns the lines of the whole table.
fn table_lines(moves: [Text], live: [Str] = []) -> List<Text> {
  site = Site(lists.read(moves.join("\n"), live.join("\n")))
  rules = with_page_rules(site, choose_rules(site))
  redirects.table_text(rules).lines().map(line => "{line}")
}

fn rules_under(site: Site, roles: Roles) -> List<Rule> {
  earlier = Lookup([])
  shortest_rules(
    site,
    earlier,
    with_subfolder_votes(site, earlier, page_votes(site, earlier), roles),
    roles,
  )
}

test "a folder that moved takes one rule, with its own page and its subfolders" {
  expect table_lines(
    ["/blog/ /news/", "/blog/a /news/a", "/blog/2020/b /news/2020/b"],
    ["/blogroll"],
  ) == ["folder /blog/ /news/"]
}

test "one page doesn't move its folder" { expect table_lines(["/a/1 /b/1"]) == ["page /a/1 /b/1"] }

test "a name has to match as a whole" {
  expect table_lines(["/a/1 /b/x1", "/a/2 /b/x2"]) == ["page /a/1 /b/x1", "page /a/2 /b/x2"]
}

test "the rule goes on the narrowest folder that has all the moves" {
  expect table_lines(["/a/x/1 /b/x/1", "/a/x/2 /b/x/2"]) == ["folder /a/x/ /b/x/"]
}

test "a folder that moved twice goes straight to its last place" {
  expect table_lines(["/a/1 /b/1", "/a/2 /b/2", "/b/1 /c/1", "/b/2 /c/2"])
    == ["folder /a/ /c/", "folder /b/ /c/"]
}

test "exceptions come before their folder's rule" {
  moves: List<Text> = [
    "/a/1 /b/1", "/a/2 /b/2", "/a/3 /b/3", "/a/4 /b/4", "/a/odd /c", "/a/x/1 /d/1", "/a/x/2 /d/2",
  ]
  expect table_lines(moves, ["/a/live", "/a/kept/1"]) == [
    "page /a/live keep",
    "page /a/odd /c",
    "folder /a/kept/ keep",
    "folder /a/x/ /d/",
    "folder /a/ /b/",
  ]
}

test "a folder gets no rule unless that saves one" {
  expect table_lines(["/a/1 /b/1", "/a/2 /b/2"], ["/a/live"])
    == ["page /a/1 /b/1", "page /a/2 /b/2"]
}

test "a subfolder that's split evenly supports either target" {
  expect table_lines(["/a/1 /b/1", "/a/x/1 /c/x/1", "/a/x/2 /b/x/2"])
    == ["page /a/x/1 /c/x/1", "folder /a/ /b/"]
  expect table_lines(["/a/1 /c/1", "/a/x/1 /c/x/1", "/a/x/2 /b/x/2"])
    == ["page /a/x/2 /b/x/2", "folder /a/ /c/"]
}

test "a folder can move into itself, or up a level" {
  expect table_lines(["/a/1 /a/v1/1", "/a/2 /a/v1/2", "/a/3 /a/v1/3"])
    == ["folder /a/v1/ keep", "folder /a/ /a/v1/"]
  expect table_lines(["/old/1 /1", "/old/2 /2"]) == ["folder /old/ /"]
}

test "the whole site only moves if its home page does" {
  expect table_lines(["/1 /en/1", "/2 /en/2", "/3 /en/3"])
    == ["page /1 /en/1", "page /2 /en/2", "page /3 /en/3"]
  expect table_lines(["/1 /en/1", "/2 /en/2", "/ /en/"]) == ["folder /en/ keep", "folder / /en/"]
}

test "no rule leads into a folder that's redirected" {
  var moves: List<Text> = ["/beta/x /docs/x", "/beta/y /docs/y"]
  for page in 1..=4 { moves.push("/docs/{page} /v1/{page}") }
  expect table_lines(moves) == [
    "page /beta/x /docs/x",
    "page /beta/y /docs/y",
    "page /docs/x keep",
    "page /docs/y keep",
    "folder /docs/ /v1/",
  ]
}

test "folders that were merged into one keep their rules, though other pages left that one" {
  var moves = List<Text>()
  for version in 0..10 {
    for page in 0..50 { moves.push("/v{version}/new{page} /docs/new{page}") }
  }

  for page in 0..52 { moves.push("/docs/old{page} /archive/old{page}") }

  expect table_lines(moves).size == 10 + 52
}

test "a folder keeps its rule if the folder that it leads to isn't redirected after all" {
  var moves = List<Text>()
  for (from, to, pages) in [("a", "b", 10), ("b", "c", 25), ("c", "d", 60)] {
    for page in 0..pages { moves.push("/{from}/{from}{page} /{to}/{from}{page}") }
  }

  expect table_lines(moves).filter(rule => rule.starts_with("folder"))
    == ["folder /a/ /b/", "folder /c/ /d/"]
}

test "a folder gets no rule if its subfolders' exceptions cost more than it saves" {
  var moves: List<Text> = ["/a/1 /b/1", "/a/2 /b/2"]
  for subfolder in ["x", "y", "z"] {
    for page in 1..=3 { moves.push("/a/{subfolder}/{page} /c/{page}") }
  }

  // This keeps the subfolders from having rules that lead to /c/.
  for page in 4..=20 { moves.push("/c/{page} /d/{page}") }

  rules = table_lines(moves, ["/a/x/live", "/a/y/live", "/a/z/live"])
  expect rules.filter(rule => rule.starts_with("folder")) == ["folder /c/ /d/"]
}

test "three folders that passed pages around don't trap an unlisted path" {
  var moves = List<Text>()
  for (first, second, third) in [("a", "b", "c"), ("b", "c", "a"), ("c", "a", "b")] {
    for subfolder in ["{first}1", "{first}2"] {
      moves.push("/{first}/{subfolder}/1 /{second}/{subfolder}/1")
      for page in 2..=3 {
        moves.push("/{second}/{subfolder}/{page} /{third}/{subfolder}/{page}")
      }
    }
  }

  site = Site(lists.read(moves.join("\n"), ""))
  shortest = rules_under(site, roles: Map())
  expect resolve_slowly(shortest, "/a/unlisted") == "/b/unlisted"
  expect resolve_slowly(shortest, "/b/unlisted") == "/c/unlisted"
  expect resolve_slowly(shortest, "/c/unlisted") == "/a/unlisted"

  chosen = choose_rules(site)
  expect chosen.resolve("/c/unlisted") == "/a/unlisted"
  expect chosen.resolve(each("/a/unlisted", "/b/unlisted")) is none
}

fn folders_above(path: Str) -> List<Text> {
  var above = List<Text>()
  for end in 1..=path.size {
    if path[end - 1] == '/' { above.push(path[..end]) }
  }

  above
}

// The model, which tries each of `targets` for each folder, and knows nothing of votes.
type Model { wanted: Map<Text, Text>, targets: Set<Text>, roles: Roles }

fn Model.new(site: Site, roles: Roles) -> Model {
  var wanted = copy site.moved
  for path in site.staying { wanted[path] = path }
  targets = Set.of(wanted.values().flat_map(path => folders_above(path)))
  Model { wanted, targets, roles }
}

// The fewest rules that serve the paths in `folder`, if the rules above send it to `inherited`.
fn Model.fewest_rules(self, folder: Str, inherited: Str) -> Int {
  if @roles.get(folder) == :destination {
    return @fewest_rules_inside(folder, folder) + if inherited == folder { 0 } else { 1 }
  }

  var fewest = @fewest_rules_inside(folder, inherited)
  for target in @targets {
    if folder == "/" and @wanted.get("/") != target { continue }
    if target != folder and @roles.get(target) == :source { continue }
    fewest = min(fewest, 1 + @fewest_rules_inside(folder, target))
  }

  fewest
}

fn Model.fewest_rules_inside(self, folder: Str, target: Str) -> Int {
  var page_rules = 0, subfolders = Set<Text>()
  for path, destination in @wanted {
    rest = path.strip_prefix(folder) else continue
    if rest.cut('/') is (name, some(_)) {
      subfolders.add("{name}/")
    } else if destination != target + rest {
      page_rules += 1
    }
  }

  page_rules + subfolders.keys().sum(name => @fewest_rules(folder + name, target + name))
}

test "whatever roles the folders have, no table is shorter" (
  changes: List<Change>,
  drawn: List<(sample_sites.Folder, Role)>,
) {
  site = Site(sample_sites.lists_after(changes))
  var roles: Roles = Map()
  if each(false, true) {
    for (folder, role) in drawn { roles[folder.path] = role }
  }

  // Then ban each target that's chosen, so that the next best has to be found.
  loop {
    rules = rules_under(site, roles)
    model = Model(site, roles)
    page_rules = model.wanted.count((path, to) => (resolve_slowly(rules, path) else path) != to)
    expect rules.size + page_rules == model.fewest_rules("/", "/")

    target = rules.filter_map(rule => rule.target).first_where(to => not roles.has(to)) else break
    roles[target] = :source
  }
}

// Tries every table that has at most one rule for each folder, and none into a redirected folder.
fn shortest_settled_size(site: Site, folders: [Str], rules: [Rule]) -> Int {
  [folder, ..] = folders else {
    return if Lookup(rules).unsettled().is_empty() {
      with_page_rules(site, Lookup(rules)).size
    } else {
      Int.max_value()
    }
  }

  var fewest = shortest_settled_size(site, folders[1..], rules)
  for target in ["/c/", "/d/", "/docs/"] {
    rule = Rule { kind: :folder, source: folder, target }
    fewest = min(fewest, shortest_settled_size(site, folders[1..], rules + [rule]))
  }

  fewest
}

test "if pages both enter and leave one folder, no table without loops is shorter" {
  var moves = List<Text>(), live = List<Text>()
  for page in 0..each(0, 2, 3, 6) { moves.push("/a/new{page} /docs/new{page}") }
  for page in 0..each(0, 2, 6) { moves.push("/b/new{page} /docs/new{page}") }
  for page in 0..each(0, 2, 5) { moves.push("/a/other{page} /c/other{page}") }
  for page in 0..each(4, 5, 8, 9, 12, 20) { moves.push("/docs/old{page} /d/old{page}") }
  for page in 0..each(0, 3) { live.push("/a/live{page}") }
  for page in 0..each(0, 1) { live.push("/docs/live{page}") }

  site = Site(lists.read(moves.join("\n"), live.join("\n")))
  expect with_page_rules(site, choose_rules(site)).size
    == shortest_settled_size(site, ["/a/", "/b/", "/docs/"], [])
}

// Returns the lines of just the folder rules.
fn folders_after(table_text: Str, moves: [Text], live: [Str] = []) -> List<Text> {
  site = Site(lists.read(moves.join("\n"), live.join("\n")))
  rules = choose_rules(site, current.read(table_text).folders).rules
  redirects.table_text(rules).lines().map(line => "{line}")
}

test "earlier rules are put in order, without those that change nothing" {
  expect folders_after("folder /z/ /y/\nfolder /a/x/ /b/x/\nfolder /a/ /b/\nfolder /k/ keep", [])
    == ["folder /a/ /b/", "folder /z/ /y/"]
}

test "an earlier rule for the root stays, though the home page isn't listed" {
  expect folders_after("folder /en/ keep\nfolder / /en/", [])
    == ["folder /en/ keep", "folder / /en/"]
}

test "pages that leave or enter a redirected folder don't change its rule" {
  moves: List<Text> =
    each(["/a/1 /c/1", "/a/2 /c/2"], ["/c/1 /a/1", "/c/2 /a/2"], ["/a/x/1 /1", "/a/x/2 /2"])
  expect folders_after("folder /a/ /b/", moves) == ["folder /a/ /b/"]
}

test "a kept folder doesn't move with the pages around it" {
  expect folders_after("folder /a/k/ keep", ["/a/1 /b/1", "/a/2 /b/2", "/a/3 /b/3"])
    == ["folder /a/k/ keep", "folder /a/ /b/"]
}

test "a kept folder moves with its own pages, and its exception goes if it can" {
  table_text = "folder /a/k/ keep\nfolder /a/ /b/"
  expect folders_after(table_text, ["/a/k/1 /c/1", "/a/k/2 /c/2"])
    == ["folder /a/k/ /c/", "folder /a/ /b/"]
  expect folders_after(table_text, ["/a/k/1 /b/k/1", "/a/k/2 /b/k/2"]) == ["folder /a/ /b/"]
}
