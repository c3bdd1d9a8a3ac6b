// The other forms of the old paths, for `--either-slash`: /about/ for /about, and /team for /team/.
import ./carry
import ./current { Current }
import ./lists { Lists, is_plain }
import ./promises
import ./reader_model
import ./redirects { Rule, redirect }
import ./site { Site }

part proofs/forms

pub fn other_form(path: Str) -> Text? {
  claim result?.bytes == promises.other_form(path.bytes)
  claim if is_plain(path.bytes) and result is some(form) { is_plain(form.bytes) }

  if path == "/" { return none }
  (folder, some(last_part)) = path.cut_last('/') else panic("a listed path starts with a slash")
  if last_part.is_empty() { return folder }
  if last_part.has('.') { none } else { path + "/" }
}

pub spec fn are_plain(form_ends: Map<Text, Text>) -> Bool {
  every form, end in form_ends { is_plain(form.bytes) and is_plain(end.bytes) }
}

// The old path's other form is known to the site, or has that path's final destination.
pub spec fn covers(form_ends: Map<Text, Text>, site: Site, from: Str) -> Bool {
  every form: Text {
    if promises.other_form(from.bytes) == form.bytes {
      site.moved.has(form) or site.staying.has(form) or form_ends.get(form) == site.moved.get(from)
    }
  }
}

// Gives each old path's other form that path's final destination. It leaves out the forms that the
// site knows, since those are pages of their own, which move or stay as they do without the option.
pub fn destinations(listed: Lists, site: Site) -> Map<Text, Text> {
  proved require site.covers(listed)
  claim are_plain(result) and every from, _ in listed.moves { covers(result, site, from) }
  claim every form, _ in result { not site.moved.has(form) and not site.staying.has(form) }

  var found = Map<Text, Text>()
  for from, _ in listed.moves {
    invariant are_plain(found)
    invariant every done, _ in listed.moves { _rest.has(done) or covers(found, site, done) }

    form = other_form(from) else continue
    prove every other, _ in listed.moves {
      if promises.other_form(other.bytes) == form.bytes { other == from }
    } by {
      has_one_old_path(other.bytes, from.bytes)
    }

    if not site.moved.has(form) and not site.staying.has(form) { found[form] = site.moved[from] }
  }

  found
}

// They differ by a last slash at most.
pub fn are_alike(one: Str, other: Str) -> Bool { one.trim_suffix("/") == other.trim_suffix("/") }

pub spec fn is_served(rules: [Rule], form: Str, end: Str) -> Bool {
  any next: Text {
    redirect(rules, form.bytes) == next.bytes
      and promises.are_alike(next.bytes, end.bytes)
      and redirect(rules, next.bytes) is none
  }
}

pub spec fn are_served(rules: [Rule], now: Current, form_ends: Map<Text, Text>) -> Bool {
  every form, end in form_ends { now.redirects(form) or is_served(rules, form, end) }
}

// One redirect takes a visitor from `form` to `end`, with or without a last slash, and no further.
pub fn arrives(rules: [Rule], form: Str, end: Str) -> Bool {
  claim if result { is_served(rules, form, end) }

  next = redirects.resolve(rules, form) else return false
  are_alike(next, end) and redirects.resolve(rules, next) is none
}

// Names each old path whose other form doesn't follow it, though the lists don't name that form.
// Only the current table can be the cause.
pub fn notices(listed: Lists, site: Site, rules: [Rule]) -> List<Text> {
  named = listed.pages()
  listed.moves.keys().filter_map(from => {
    form = try other_form(from)
    end = site.moved[from]
    if named.has(form) or arrives(rules, form, end) { return none }
    "{form} doesn't follow {listed.spellings.of(from)} to {listed.spellings.of(end)}, "
      + "since the current table has a use for it, so list it as moved if it should"
  })
}
