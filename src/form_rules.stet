// Adds the page rules that the forms need, for `--either-slash`, to a table that's otherwise
// finished.
import ./current { Current }
import ./forms
import ./links { EarlierLinks }
import ./lookup { Lookup }
import ./mending { Plan, is_sound, max_rounds, mend_pages }
import ./page_rules { with_page_rules }
import ./redirects { Rule }
import ./site { Site }

fn passes_through(new: Lookup, path: Str, place: Str) -> Bool {
  var at = copy path
  while at != place { at = new.resolve(at) else return false }
  true
}

// The next forms to get page rules, with where to, among those with no earlier link to keep.
fn fresh_forms(to_keep: EarlierLinks, new: Lookup, form_ends: Map<Text, Text>) -> Map<Text, Text> {
  proved require forms.has_plain_forms(form_ends)
  claim forms.has_plain_forms(result)
  claim if result.is_empty() { forms.are_served(new.rules, to_keep, form_ends) }

  unserved =
    form_ends.filter((form, end) => not to_keep.has(form) and not forms.arrives(new, form, end))

  // Those that stay come first, since a folder rule may take the others to them.
  staying = unserved.filter((form, end) => form == end)
  if staying.is_empty() { unserved } else { staying }
}

// An earlier link has to end up where its old destination does. It may get there sooner, or take
// that destination along if it now leads back here. Returns the forms that can, with where to.
fn earlier_forms(now: Current, new: Lookup, form_ends: Map<Text, Text>) -> Map<Text, Text> {
  proved require forms.has_plain_forms(form_ends)
  claim forms.has_plain_forms(result)

  var found = Map<Text, Text>()
  for form, end in form_ends {
    next = now.resolve(form) else continue
    if forms.arrives(new, form, end) { continue }
    stop = new.last_stop(next)
    if form != end and forms.are_alike(stop, end) {
      found[form] = stop
    } else if passes_through(new, next, form) {
      found[form] = end
    }
  }

  found
}

// The table serves the site and its forms, never loops, and keeps every earlier link.
pub spec fn is_complete(
  rules: [Rule],
  site: Site,
  to_keep: EarlierLinks,
  form_ends: Map<Text, Text>,
) -> Bool {
  is_sound(rules, site)
    and to_keep.are_kept_by(rules)
    and forms.are_served(rules, to_keep, form_ends)
}

// Adds a page rule for each form that needs one, and for each earlier link that has to follow a
// form. Returns none if some link can't be mended.
pub fn with_forms(plan: Plan, to_keep: EarlierLinks, form_ends: Map<Text, Text>) -> Lookup? {
  proved require forms.has_plain_forms(form_ends)
  claim if result is some(new) { is_complete(new.rules, plan.site, to_keep, form_ends) }

  var site = copy plan.site
  for _ in 0..max_rounds {
    invariant site.includes(plan.site)

    new = Lookup(with_page_rules(site, plan.folders))
    var next_forms = fresh_forms(to_keep, new, form_ends)

    // The earlier links wait, since they may have to follow the others.
    if next_forms.is_empty() {
      lost = to_keep.lost_by(new)
      if not lost.is_empty() {
        mend_pages(edit site, to_keep.now, new, lost.pages)
        continue
      }

      next_forms = earlier_forms(to_keep.now, new, form_ends)
      if next_forms.is_empty() { return new }
    }

    for form, to in next_forms {
      if form == to { site.add_live(form) } else { site.add_move(form, to) }
    }
  }

  none
}
