part of forms

// With no two slashes in a row, a form ends with one just if it gained it.
proof fn gives_back(path: [u8], form: [u8]) {
  require is_plain(path), promises.other_form(path) == form
  claim path == if form.ends_with("/") { form[..form.size - 1] } else { form + ['/'] }

  prove path[path.size - 2..] != "//"
}

proof fn has_one_page(one: [u8], other: [u8]) {
  require is_plain(one), is_plain(other)
  claim if promises.other_form(one) is some(form) and promises.other_form(other) == form {
    one == other
  }

  if promises.other_form(one) is some(form) and promises.other_form(other) == form {
    gives_back(one, form)
    gives_back(other, form)
  }
}

// The text sends each plain path where the rules do.
pub spec fn reads_as(table_text: [u8], rules: [Rule]) -> Bool {
  every path: Text {
    if is_plain(path.bytes) {
      reader_model.resolve(table_text, path.bytes) == redirect(rules, path.bytes)
    }
  }
}

// Each path that the site knows comes from the lists or from the current table.
pub spec fn is_accounted_for(site: Site, listed: Lists, now: Current) -> Bool {
  every path: Text {
    if site.moved.has(path) or site.staying.has(path) { listed.names(path) or now.involves(path) }
  }
}

pub proof fn knows_no_more(site: Site, carried: Lists, listed: Lists, now: Current) {
  require site.is_within(carried), carry.adds_only(carried, listed, now)
  claim is_accounted_for(site, listed, now)
}

pub proof fn all_follow(
  table_text: [u8],
  rules: [Rule],
  form_ends: Map<Text, Text>,
  site: Site,
  listed: Lists,
  now: Current,
  tied_forms: Map<Text, Text>,
  overruled: Set<Text>,
) {
  require redirects.are_writable(rules), reads_as(table_text, rules)
  require site.covers(listed), is_accounted_for(site, listed, now)
  require are_plain(form_ends), are_served(rules, now, overruled, form_ends)
  require every page: Text {
    if listed.names(page) { covers(form_ends, site, tied_forms, page) }
  }

  require every form: Text {
    if promises.is_tied(listed, now, form) { tied_forms.has(form) and overruled.has(form) }
  }

  claim promises.forms_follow(table_text, listed, now)
  claim promises.forms_stay(table_text, listed, now)

  prove every form, end in form_ends {
    if form != end and is_served(rules, form, end) {
      promises.arrives(table_text, form.bytes, end.bytes)
    }
  }
}
