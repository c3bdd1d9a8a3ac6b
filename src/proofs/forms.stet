part of forms

// With no two slashes in a row, a form ends with one just if it gained it.
proof fn gives_back(path: [u8], form: [u8]) {
  require is_plain(path), promises.other_form(path) == form
  claim path == if form.ends_with("/") { form[..form.size - 1] } else { form + ['/'] }

  prove path[path.size - 2..] != "//"
}

proof fn has_one_page(one: [u8], other: [u8]) {
  require is_plain(one), is_plain(other)
  claim if promises.other_form(one) is some(form) and promises.other_form(other) == form {
    one == other
  }

  if promises.other_form(one) is some(form) and promises.other_form(other) == form {
    gives_back(one, form)
    gives_back(other, form)
  }
}

// The text sends each plain path where the rules do.
pub spec fn reads_as(table_text: [u8], rules: [Rule]) -> Bool {
  every path: Text {
    if is_plain(path.bytes) {
      reader_model.resolve(table_text, path.bytes) == redirect(rules, path.bytes)
    }
  }
}

// The text and the site are for these rules and lists.
pub spec fn belong_together(
  table_text: [u8],
  rules: [Rule],
  site: Site,
  listed: Lists,
  now: Current,
) -> Bool {
  redirects.are_writable(rules)
    and redirects.serves(rules, site)
    and reads_as(table_text, rules)
    and lists.has_plain_paths(listed)
    and site.covers(listed)
    and carry.accounts_for(site, listed, now)
}

proof fn stays_listed(listed: Lists, page: Text, steps: Int) {
  require listed.names(page)
  claim listed.names(chains.after(listed.moves, page, steps))

  if steps > 0 { stays_listed(listed, page, steps - 1) }
}

proof fn served_form_works(
  table_text: [u8],
  rules: [Rule],
  site: Site,
  listed: Lists,
  now: Current,
  page: Text,
  form: Text,
) {
  require belong_together(table_text, rules, site, listed, now),
    promises.is_form_of(listed, form, page)
  require is_served(rules, form, site.moved.get(page) else form)
  claim promises.form_works(table_text, listed, page, form)

  prove is_plain(page.bytes) and is_plain(form.bytes)

  redirects.stays_plain(rules, form.bytes)
  if site.moved.get(page) is some(end) {
    prove every steps: chains.Steps {
      listed.names(chains.after(listed.moves, page, steps.count))
    } by {
      stays_listed(listed, page, steps.count)
    }
  }
}

pub proof fn all_work(
  table_text: [u8],
  rules: [Rule],
  site: Site,
  listed: Lists,
  now: Current,
  form_ends: Map<Text, Text>,
  forms: Forms,
  to_keep: EarlierLinks,
) {
  require belong_together(table_text, rules, site, listed, now)
  require identical(to_keep.now, now), are_served(rules, to_keep, form_ends)
  require forms.are_for(listed, now, true), forms.end_as_in(site, form_ends)
  require every form, _ in forms.tied { to_keep.overruled.has(form) }
  claim promises.forms_work(table_text, listed, now)

  prove every page: Text, form: Text {
    if promises.is_form_of(listed, form, page)
        and not promises.is_held_back(listed, now, form, page) {
      promises.form_works(table_text, listed, page, form)
    }
  } by {
    // These two steps shorten the search.
    prove forms.pages.get(form) == page
    prove is_served(rules, form, site.moved.get(page) else form)
    served_form_works(table_text, rules, site, listed, now, page, form)
  }
}

pub spec fn Forms.are_served_or_named(self, rules: [Rule], site: Site, messages: [Text]) -> Bool {
  every form, page in @pages {
    is_served(rules, form, site.moved.get(page) else form) or promises.is_named(form, messages)
  }
}

pub proof fn none_fails_silently(
  table_text: [u8],
  rules: [Rule],
  site: Site,
  listed: Lists,
  now: Current,
  forms: Forms,
  messages: [Text],
) {
  require belong_together(table_text, rules, site, listed, now)
  require forms.are_for(listed, now, true), forms.are_served_or_named(rules, site, messages)
  claim promises.forms_work_or_are_named(table_text, listed, messages)

  prove every page: Text, form: Text {
    if promises.is_form_of(listed, form, page) and not promises.is_named(form, messages) {
      promises.form_works(table_text, listed, page, form)
    }
  } by {
    served_form_works(table_text, rules, site, listed, now, page, form)
  }
}
