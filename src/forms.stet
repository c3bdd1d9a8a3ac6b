// The listed pages' other forms, for `--either-slash`: /about/ for /about, and /team for /team/.
import ./carry
import ./chains
import ./current { Current }
import ./links { EarlierLinks }
import ./lists { Lists, is_plain }
import ./lookup { Lookup }
import ./promises
import ./reader_model
import ./redirects { Rule, redirect }
import ./site { Site }

part proofs/forms

pub fn other_form(path: Str) -> Text? {
  claim result?.bytes == promises.other_form(path.bytes)
  claim if is_plain(path.bytes) and result is some(form) { is_plain(form.bytes) }

  if path == "/" { return none }
  (folder, some(last_part)) = path.cut_last('/') else panic("a listed path starts with a slash")
  if last_part.is_empty() { return folder }
  if last_part.has('.') { none } else { path + "/" }
}

// Names each final destination that may not exist, since its page moved somewhere else.
fn doubts(listed: Lists, named: Set<Text>) -> List<Text> {
  proved require lists.has_plain_paths(listed),
    every path: Text { named.has(path) == listed.names(path) }
  claim if result.is_empty() { promises.ends_are_clear(listed) }

  ends = chains.follow(listed.moves).ends
  listed.moves.keys().filter_map(from => {
    form = try other_form(from)
    is_end = named.has(form) and not listed.moves.has(form)
    if not is_end or listed.live.has(form) or ends.get(from) == form { return none }
    "a move ends at {listed.spellings.of(form)}, which is the other form of the old path "
      + "{listed.spellings.of(from)}, so list it as live or correct the move"
  })
}

// They differ by a last slash at most.
pub fn are_alike(one: Str, other: Str) -> Bool {
  claim result == promises.are_alike(one.bytes, other.bytes)

  one == other or one.strip_suffix("/") == other or other.strip_suffix("/") == one
}

// All that `--either-slash` adds to a run. Without that option there are no forms.
pub type Forms {
  pub readonly pages: Map<Text, Text>,  // each form that the lists don't name, with its listed page
  pub readonly tied: Map<Text, Text>,   // those that the current table sends where their pages go
  pub readonly doubts: List<Text>,      // why the lists have to be refused, if they do
}
  claim has_plain_forms(@pages)

pub spec fn are_all_forms(pages: Map<Text, Text>, listed: Lists) -> Bool {
  opaque
  (every form, page in pages { promises.is_form_of(listed, form, page) })
    and every page: Text, form: Text {
      if promises.is_form_of(listed, form, page) { pages.get(form) == page }
    }
}

pub spec fn Forms.are_for(self, listed: Lists, now: Current, either_slash: Bool) -> Bool {
  if not either_slash { return @pages.is_empty() and @tied.is_empty() }
  are_all_forms(@pages, listed)
    and (every form: Text { @tied.has(form) == promises.is_tied(listed, now, form) })
    and (every _, page in @tied { listed.names(page) })
    and if @doubts.is_empty() { promises.ends_are_clear(listed) }
}

fn pages_by_form(listed: Lists, named: Set<Text>) -> Map<Text, Text> {
  proved require lists.has_plain_paths(listed),
    every path: Text { named.has(path) == listed.names(path) }
  claim has_plain_forms(result) and are_all_forms(result, listed)

  var pages = Map<Text, Text>()
  for page in named {
    invariant every form, its_page in pages { promises.is_form_of(listed, form, its_page) }
    invariant has_plain_forms(pages)
    invariant every done in named {
      _rest.has(done) or every form: Text {
        if promises.is_form_of(listed, form, done) { pages.get(form) == done }
      }
    }

    form = other_form(page) else continue
    prove every other in named {
      if promises.other_form(other.bytes) == form.bytes { other == page }
    } by {
      has_one_page(other.bytes, page.bytes)
    }

    if not named.has(form) { pages[form] = page }
  }

  pages
}

fn tied_among(pages: Map<Text, Text>, listed: Lists, now: Current) -> Map<Text, Text> {
  proved require are_all_forms(pages, listed)
  claim every form: Text { result.has(form) == promises.is_tied(listed, now, form) }
  claim every _, page in result { listed.names(page) }

  tied = pages.filter(
    (form, page) => now.resolve(page) is some(one)
      and now.resolve(form) is some(other)
      and are_alike(one, other)
  )

  // Stated for one form at a time, this keeps the proof short.
  prove every form, page in pages { tied.has(form) == promises.is_tied_to(now, form, page) }
  tied
}

pub fn Forms.new(listed: Lists, now: Current, either_slash: Bool) -> Forms {
  proved require lists.has_plain_paths(listed)
  claim result.are_for(listed, now, either_slash)

  if not either_slash { return Forms { pages: Map(), tied: Map(), doubts: [] } }
  named = listed.pages()
  pages = pages_by_form(listed, named)
  Forms { pages, tied: tied_among(pages, listed, now), doubts: doubts(listed, named) }
}

// The lists overrule the current table for a tied form, as they do for its page.
pub fn Forms.links_to_keep(self, listed: Lists, now: Current) -> EarlierLinks {
  from now
  claim identical(result.now, now)
  claim every path: Text {
    result.overruled.has(path) == (listed.names(path) or @tied.has(path))
  }

  EarlierLinks { now, overruled: listed.pages().union(Set.of(@tied.keys())) }
}

pub spec fn has_plain_forms(by_form: Map<Text, Text>) -> Bool {
  every form, path in by_form { is_plain(form.bytes) and is_plain(path.bytes) }
}

// Where a listed page's other form should end up. A form that has to stay is its own end.
fn end_for(site: Site, page: Str, form: Str) -> Text { site.moved.get(page) else form }

// Each form is a page of its own, or has the end that it should.
pub spec fn Forms.end_as_in(self, site: Site, form_ends: Map<Text, Text>) -> Bool {
  every form, page in @pages {
    (site.knows(form) and not @tied.has(form))
      or form_ends.get(form) == (site.moved.get(page) else form)
  }
}

// Gives each form its end. A form that the site knows is left out unless it's tied, since it's a
// page of its own, which moves or stays as it does without the option.
pub fn Forms.ends(self, site: Site) -> Map<Text, Text> {
  claim has_plain_forms(result) and @end_as_in(site, result)

  var ends = Map<Text, Text>()
  for form, page in @pages {
    if @tied.has(form) or not site.knows(form) { ends[form] = end_for(site, page, form) }
  }

  ends
}

pub spec fn is_served(rules: [Rule], form: Str, end: Str) -> Bool {
  if form == end { return redirect(rules, form.bytes) is none }
  any next: Text {
    redirect(rules, form.bytes) == next.bytes
      and promises.are_alike(next.bytes, end.bytes)
      and redirect(rules, next.bytes) is none
  }
}

// Only an earlier link that has to be kept can excuse a form.
pub spec fn are_served(rules: [Rule], to_keep: EarlierLinks, form_ends: Map<Text, Text>) -> Bool {
  every form, end in form_ends {
    (to_keep.now.redirects(form) and not to_keep.overruled.has(form)) or is_served(rules, form, end)
  }
}

// One redirect takes a visitor from `form` to `end`, with or without a last slash, and no further.
// A form that's its own end takes none.
pub fn arrives(new: Lookup, form: Str, end: Str) -> Bool {
  claim if result { is_served(new.rules, form, end) }

  next = new.resolve(form) else return form == end
  form != end and are_alike(next, end) and new.resolve(next) is none
}

// Names each form that doesn't do what its page does. Only the current table can be the cause.
pub fn Forms.notices(self, listed: Lists, site: Site, new: Lookup) -> List<Text> {
  claim @are_served_or_named(new.rules, site, result)

  @pages.filter_map((form, page) => {
    end = end_for(site, page, form)
    if arrives(new, form, end) { return none }
    if form == end {
      "{form} doesn't stay with {listed.spellings.of(page)}, "
        + "since the current table redirects it, so list it as live if it should"
    } else {
      "{form} doesn't follow {listed.spellings.of(page)} to {listed.spellings.of(end)}, "
        + "since the current table has a use for it, so list it as moved if it should"
    }
  })
}
