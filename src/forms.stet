// The other forms of the old paths, for `--either-slash`: /about/ for /about, and /team for /team/.
import ./lists { Lists }
import ./redirects { Rule }
import ./site { Site }

pub fn other_form(path: Str) -> Text? {
  if path == "/" { return none }
  (folder, some(last_part)) = path.cut_last('/') else panic("a listed path starts with a slash")
  if last_part.is_empty() { return folder }
  if last_part.has('.') { none } else { path + "/" }
}

// Gives each old path's other form that path's final destination. It leaves out the forms that the
// site knows, since those are pages of their own, which move or stay as they do without the option.
pub fn destinations(listed: Lists, site: Site) -> Map<Text, Text> {
  var found = Map<Text, Text>()
  for from, _ in listed.moves {
    form = other_form(from) else continue
    if not site.moved.has(form) and not site.staying.has(form) { found[form] = site.moved[from] }
  }

  found
}

// They differ by a last slash at most.
pub fn are_alike(one: Str, other: Str) -> Bool { one.trim_suffix("/") == other.trim_suffix("/") }

// One redirect takes a visitor from `form` to `end`, with or without a last slash, and no further.
pub fn arrives(rules: [Rule], form: Str, end: Str) -> Bool {
  next = redirects.resolve(rules, form) else return false
  are_alike(next, end) and redirects.resolve(rules, next) is none
}

// Names each old path whose other form doesn't follow it, though the lists don't name that form.
// Only the current table can be the cause.
pub fn notices(listed: Lists, site: Site, rules: [Rule]) -> List<Text> {
  named = listed.pages()
  listed.moves.keys().filter_map(from => {
    form = try other_form(from)
    end = site.moved[from]
    if named.has(form) or arrives(rules, form, end) { return none }
    "{form} doesn't follow {listed.spellings.of(from)} to {listed.spellings.of(end)}, "
      + "since the current table has a use for it, so list it as moved if it should"
  })
}
