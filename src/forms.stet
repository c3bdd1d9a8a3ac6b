// The listed pages' other forms, for `--either-slash`: /about/ for /about, and /team for /team/.
import ./carry
import ./chains
import ./current { Current }
import ./lists { Lists, is_plain }
import ./promises
import ./reader_model
import ./redirects { Rule, redirect }
import ./site { Site }

part proofs/forms

pub fn other_form(path: Str) -> Text? {
  claim result?.bytes == promises.other_form(path.bytes)
  claim if is_plain(path.bytes) and result is some(form) { is_plain(form.bytes) }

  if path == "/" { return none }
  (folder, some(last_part)) = path.cut_last('/') else panic("a listed path starts with a slash")
  if last_part.is_empty() { return folder }
  if last_part.has('.') { none } else { path + "/" }
}

// Names each final destination that may not exist, since its page moved somewhere else.
pub fn doubts(listed: Lists) -> List<Text> {
  proved require lists.has_plain_paths(listed)
  claim if result.is_empty() { promises.ends_are_clear(listed) }

  (ends, named) = (chains.follow(listed.moves).ends, listed.pages())
  listed.moves.keys().filter_map(from => {
    form = try other_form(from)
    is_end = named.has(form) and not listed.moves.has(form)
    if not is_end or listed.live.has(form) or ends.get(from) == form { return none }
    "a move ends at {listed.spellings.of(form)}, which is the other form of the old path "
      + "{listed.spellings.of(from)}, so list it as live or correct the move"
  })
}

pub spec fn are_plain(form_ends: Map<Text, Text>) -> Bool {
  every form, end in form_ends { is_plain(form.bytes) and is_plain(end.bytes) }
}

// Where a listed page's other form should end up. A form that has to stay is its own end.
fn end_for(site: Site, page: Str, form: Str) -> Text { site.moved.get(page) else form }

// The page's other form is known to the site, or has the end that it should.
pub spec fn covers(form_ends: Map<Text, Text>, site: Site, page: Str) -> Bool {
  every form: Text {
    if promises.other_form(page.bytes) == form.bytes {
      site.moved.has(form)
        or site.staying.has(form)
        or form_ends.get(form) == (site.moved.get(page) else form)
    }
  }
}

// Gives each listed page's other form its end. It leaves out the forms that the site knows, since
// those are pages of their own, which move or stay as they do without the option.
pub fn destinations(listed: Lists, site: Site) -> Map<Text, Text> {
  proved require lists.has_plain_paths(listed)
  claim are_plain(result)
  claim every page: Text {
    if listed.names(page) { covers(result, site, page) }
  }

  claim every form, _ in result { not site.moved.has(form) and not site.staying.has(form) }

  named = listed.pages()
  var found = Map<Text, Text>()
  for page in named {
    invariant are_plain(found)
    invariant every done in named { _rest.has(done) or covers(found, site, done) }

    form = other_form(page) else continue
    prove every other in named {
      if promises.other_form(other.bytes) == form.bytes { other == page }
    } by {
      has_one_page(other.bytes, page.bytes)
    }

    if not site.moved.has(form) and not site.staying.has(form) {
      found[form] = end_for(site, page, form)
    }
  }

  found
}

// They differ by a last slash at most.
pub fn are_alike(one: Str, other: Str) -> Bool { one.trim_suffix("/") == other.trim_suffix("/") }

pub spec fn is_served(rules: [Rule], form: Str, end: Str) -> Bool {
  if form == end { return redirect(rules, form.bytes) is none }
  any next: Text {
    redirect(rules, form.bytes) == next.bytes
      and promises.are_alike(next.bytes, end.bytes)
      and redirect(rules, next.bytes) is none
  }
}

pub spec fn are_served(rules: [Rule], now: Current, form_ends: Map<Text, Text>) -> Bool {
  every form, end in form_ends { now.redirects(form) or is_served(rules, form, end) }
}

// One redirect takes a visitor from `form` to `end`, with or without a last slash, and no further.
// A form that's its own end takes none.
pub fn arrives(rules: [Rule], form: Str, end: Str) -> Bool {
  claim if result { is_served(rules, form, end) }

  next = redirects.resolve(rules, form) else return form == end
  form != end and are_alike(next, end) and redirects.resolve(rules, next) is none
}

// Names each form that doesn't do what its page does, though the lists don't name that form. Only
// the current table can be the cause.
pub fn notices(listed: Lists, site: Site, rules: [Rule]) -> List<Text> {
  named = listed.pages()
  named.keys().filter_map(page => {
    form = try other_form(page)
    end = end_for(site, page, form)
    if named.has(form) or arrives(rules, form, end) { return none }
    if form == end {
      "{form} doesn't stay with {listed.spellings.of(page)}, "
        + "since the current table redirects it, so list it as live if it should"
    } else {
      "{form} doesn't follow {listed.spellings.of(page)} to {listed.spellings.of(end)}, "
        + "since the current table has a use for it, so list it as moved if it should"
    }
  })
}
