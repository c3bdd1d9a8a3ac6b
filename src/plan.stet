// Puts the whole table together.
//
// It's always right to leave the current table's folder rules as they are, with their targets in
// place. But if one of those targets has moved on, each of its pages then takes two rules or more.
// So we also try letting the rules follow their targets, and mend the links that this loses.
// Then the same goes for the old names of subfolders that have moved on.
import ./folders
import ./form_rules { with_forms }
import ./forms
import ./links { EarlierLinks }
import ./lookup { Lookup }
import ./mending { Plan, is_sound, mended }
import ./site { Site }
import ./subfolders { with_shortcuts }

// Chooses the folder rules afresh, and adds the page rules that they need.
fn planned(site: Site, to_keep: EarlierLinks, form_ends: Map<Text, Text>) -> Lookup {
  proved require forms.are_plain(form_ends)
  claim is_sound(result.rules, site) and to_keep.are_kept_by(result.rules)
  claim forms.are_served(result.rules, to_keep, form_ends)

  var fixed = Set.of(to_keep.now.folders.rules.filter_map(rule => rule.target))
  first_choice = folders.choose_rules(site, to_keep.now.folders, fixed)
  first = Plan(site, first_choice)

  var best_choice = copy first_choice, best = copy first

  // Lets a group of targets move. If that doesn't pay, each half is tried, so that one awkward
  // folder doesn't hold the others back.
  var groups = [fixed.keys().sorted()].filter(group => not group.is_empty())
  while groups.pop() is some(group) {
    invariant best.site.includes(site)

    fewer = fixed.difference(Set.of(group))
    choice = folders.choose_rules(site, to_keep.now.folders, fewer)
    if choice.rules == best_choice.rules { continue }
    if mended(copy site, to_keep, choice, best.rule_count()) is some(shorter) {
      fixed = fewer
      best_choice = choice
      best = shorter
    } else if group.size > 1 {
      groups.push(group[group.size / 2..])
      groups.push(group[..group.size / 2])
    }
  }

  // With its shortcuts, the table that leaves the targets in place may be the shorter after all.
  best = with_shortcuts(best, to_keep)
  if best_choice.rules != first_choice.rules {
    in_place = with_shortcuts(first, to_keep)
    if in_place.rule_count() <= best.rule_count() { best = in_place }
  }

  if not to_keep.lost_by(best.table).is_empty() {
    panic("a table that keeps the earlier folder rules loses no link")
  }

  if form_ends.is_empty() { return best.table }

  // The forms come last, so that they have no say in the folder rules, unless no table with those
  // can serve them.
  with_forms(best.site, to_keep, best.folders, form_ends)
    else with_forms(copy site, to_keep, first_choice, form_ends)
    else panic("a table that keeps the earlier folder rules can serve the forms")
}

// `form_ends` is from `forms.destinations`.
pub fn rules_for(site: Site, to_keep: EarlierLinks, form_ends: Map<Text, Text> = Map()) -> Lookup {
  proved require forms.are_plain(form_ends)
  claim is_sound(result.rules, site) and to_keep.are_kept_by(result.rules)
  claim forms.are_served(result.rules, to_keep, form_ends)

  new = planned(site, to_keep, form_ends)

  // Folder rules that look shorter may turn out longer, once the forms have their rules. If nothing
  // has moved, the current ones need no new rule, except for a form that doesn't work yet.
  if new.rules.size > to_keep.now.rule_count()
      and site.known_paths().all(path => to_keep.now.resolve(path) == site.moved.get(path))
      and mended(copy site, to_keep, to_keep.now.folders, new.rules.size + 1) is some(as_is)
      and with_forms(as_is.site, to_keep, as_is.folders, form_ends) is some(unchanged)
      and unchanged.rules.size <= new.rules.size {
    return unchanged
  }

  new
}
