// The listed pages' other forms, for `--either-slash`: /about/ for /about, and /team for /team/.
import ./carry
import ./chains
import ./current { Current }
import ./links { EarlierLinks }
import ./lists { Lists, is_plain }
import ./lookup { Lookup }
import ./promises
import ./reader_model
import ./redirects { Rule, redirect }
import ./site { Site }

part proofs/forms

pub fn other_form(path: Str) -> Text? {
  claim result?.bytes == promises.other_form(path.bytes)
  claim if is_plain(path.bytes) and result is some(form) { is_plain(form.bytes) }

  if path == "/" { return none }
  (folder, some(last_part)) = path.cut_last('/') else panic("a listed path starts with a slash")
  if last_part.is_empty() { return folder }
  if last_part.has('.') { none } else { path + "/" }
}

// Names each final destination that may not exist, since its page moved somewhere else.
pub fn doubts(listed: Lists) -> List<Text> {
  proved require lists.has_plain_paths(listed)
  claim if result.is_empty() { promises.ends_are_clear(listed) }

  (ends, named) = (chains.follow(listed.moves).ends, listed.pages())
  listed.moves.keys().filter_map(from => {
    form = try other_form(from)
    is_end = named.has(form) and not listed.moves.has(form)
    if not is_end or listed.live.has(form) or ends.get(from) == form { return none }
    "a move ends at {listed.spellings.of(form)}, which is the other form of the old path "
      + "{listed.spellings.of(from)}, so list it as live or correct the move"
  })
}

// They differ by a last slash at most.
pub fn are_alike(one: Str, other: Str) -> Bool {
  claim result == promises.are_alike(one.bytes, other.bytes)

  one == other or one.strip_suffix("/") == other or other.strip_suffix("/") == one
}

// The forms that the current table sends to the same place as their pages, with those pages. The
// lists overrule that table for these forms, as they do for the pages.
pub fn tied(listed: Lists, now: Current) -> Map<Text, Text> {
  proved require lists.has_plain_paths(listed)
  claim every form: Text { result.has(form) == promises.is_tied(listed, now, form) }
  claim every _, page in result { listed.names(page) }

  named = listed.pages()
  var found = Map<Text, Text>()
  for page in named {
    invariant every form, tied_to in found {
      listed.names(tied_to) and promises.is_tied(listed, now, form)
    }

    invariant every done in named {
      _rest.has(done) or every form: Text {
        if promises.is_tied_to(now, form, done) and not listed.names(form) { found.has(form) }
      }
    }

    form = other_form(page) else continue
    if not named.has(form)
        and now.resolve(page) is some(one)
        and now.resolve(form) is some(other)
        and are_alike(one, other) {
      found[form] = page
    }
  }

  found
}

pub spec fn are_plain(form_ends: Map<Text, Text>) -> Bool {
  every form, end in form_ends { is_plain(form.bytes) and is_plain(end.bytes) }
}

// Where a listed page's other form should end up. A form that has to stay is its own end.
fn end_for(site: Site, page: Str, form: Str) -> Text { site.moved.get(page) else form }

// The page's other form is a page of its own, or has the end that it should.
pub spec fn covers(
  form_ends: Map<Text, Text>,
  site: Site,
  tied_forms: Map<Text, Text>,
  page: Str,
) -> Bool {
  every form: Text {
    if promises.other_form(page.bytes) == form.bytes {
      (site.knows(form) and not tied_forms.has(form))
        or form_ends.get(form) == (site.moved.get(page) else form)
    }
  }
}

// Gives each listed page's other form its end. A form that the site knows is left out unless it's
// tied, since it's a page of its own, which moves or stays as it does without the option.
pub fn destinations(
  listed: Lists,
  site: Site,
  tied_forms: Map<Text, Text> = Map(),
) -> Map<Text, Text> {
  proved require lists.has_plain_paths(listed)
  claim are_plain(result)
  claim every page: Text {
    if listed.names(page) { covers(result, site, tied_forms, page) }
  }

  named = listed.pages()
  var found = Map<Text, Text>()
  for page in named {
    invariant are_plain(found)
    invariant every done in named { _rest.has(done) or covers(found, site, tied_forms, done) }

    form = other_form(page) else continue
    prove every other in named {
      if promises.other_form(other.bytes) == form.bytes { other == page }
    } by {
      has_one_page(other.bytes, page.bytes)
    }

    if tied_forms.has(form) or not site.knows(form) { found[form] = end_for(site, page, form) }
  }

  found
}

pub spec fn is_served(rules: [Rule], form: Str, end: Str) -> Bool {
  if form == end { return redirect(rules, form.bytes) is none }
  any next: Text {
    redirect(rules, form.bytes) == next.bytes
      and promises.are_alike(next.bytes, end.bytes)
      and redirect(rules, next.bytes) is none
  }
}

// Only an earlier link that has to be kept can excuse a form.
pub spec fn are_served(rules: [Rule], to_keep: EarlierLinks, form_ends: Map<Text, Text>) -> Bool {
  every form, end in form_ends {
    (to_keep.now.redirects(form) and not to_keep.overruled.has(form)) or is_served(rules, form, end)
  }
}

// One redirect takes a visitor from `form` to `end`, with or without a last slash, and no further.
// A form that's its own end takes none.
pub fn arrives(new: Lookup, form: Str, end: Str) -> Bool {
  claim if result { is_served(new.rules, form, end) }

  next = new.resolve(form) else return form == end
  form != end and are_alike(next, end) and new.resolve(next) is none
}

// Names each form that doesn't do what its page does, though the lists don't name that form. Only
// the current table can be the cause.
pub fn notices(listed: Lists, site: Site, new: Lookup) -> List<Text> {
  proved require lists.has_plain_paths(listed)
  claim are_served_or_named(new.rules, site, listed, result)

  named = listed.pages()
  named.keys().filter_map(page => {
    form = try other_form(page)
    end = end_for(site, page, form)
    if named.has(form) or arrives(new, form, end) { return none }
    if form == end {
      "{form} doesn't stay with {listed.spellings.of(page)}, "
        + "since the current table redirects it, so list it as live if it should"
    } else {
      "{form} doesn't follow {listed.spellings.of(page)} to {listed.spellings.of(end)}, "
        + "since the current table has a use for it, so list it as moved if it should"
    }
  })
}
