// Chooses the shortest of the tables that we know how to make.
//
// It's always right to leave the current table's folder rules as they are, with their targets in
// place. But if one of those targets has moved on, each of its pages then takes two rules or more.
// So we also try letting the rules follow their targets, and mend the links that this loses.
import ./current { Current }
import ./folders { choose_rules }
import ./form_rules { is_complete, with_forms }
import ./forms
import ./halves { try_in_halves }
import ./links { EarlierLinks }
import ./lookup { Lookup }
import ./mending { Plan, mended }
import ./redirects { Rule }
import ./site { Site }
import ./subfolders { with_shortcuts }

// `chosen` has the folder rules that were chosen with the `fixed` targets held in place, and `plan`
// has the table that came of them.
type Choice { fixed: Set<Text>, chosen: List<Rule>, plan: Plan }

fn targets_in_place(site: Site, now: Current) -> Choice {
  claim identical(result.plan.site, site)

  fixed = Set.of(now.folders.rules.filter_map(rule => rule.target))
  chosen = choose_rules(site, now.folders, fixed)
  Choice { fixed, chosen: chosen.rules, plan: Plan(site, chosen) }
}

// Lets each target move, if that gives a shorter table.
fn targets_let_go(in_place: Choice, to_keep: EarlierLinks) -> Choice {
  claim result.plan.site.includes(in_place.plan.site)

  site = in_place.plan.site
  var best = copy in_place
  try_in_halves(in_place.fixed.keys().sorted(), group => {
    invariant best.plan.site.includes(site)

    fixed = best.fixed.difference(Set.of(group))
    chosen = choose_rules(site, to_keep.now.folders, fixed)
    if chosen.rules == best.chosen { return true }
    plan = mended(copy site, to_keep, chosen, best.plan.rule_count()) else return false
    best = Choice { fixed, chosen: chosen.rules, plan }
    true
  })

  best
}

fn shortest_plan(in_place: Choice, to_keep: EarlierLinks) -> Plan {
  claim result.site.includes(in_place.plan.site)

  Choice { chosen, plan, .. } = targets_let_go(in_place, to_keep)
  let_go = with_shortcuts(plan, to_keep)
  if chosen == in_place.chosen { return let_go }

  // With its shortcuts, the table that leaves the targets in place may be the shorter after all.
  held = with_shortcuts(in_place.plan, to_keep)
  if held.rule_count() <= let_go.rule_count() { held } else { let_go }
}

// The forms come last, so that they have no say in the folder rules, unless no table with those can
// serve them.
fn with_new_folders(site: Site, to_keep: EarlierLinks, form_ends: Map<Text, Text>) -> Lookup {
  proved require forms.has_plain_forms(form_ends)

  in_place = targets_in_place(site, to_keep.now)
  best = shortest_plan(in_place, to_keep)
  if not to_keep.lost_by(best.table).is_empty() {
    panic("a table that keeps the earlier folder rules loses no link")
  }

  if form_ends.is_empty() { return best.table }
  with_forms(best, to_keep, form_ends)
    else with_forms(in_place.plan, to_keep, form_ends)
    else panic("a table that keeps the earlier folder rules can serve the forms")
}

// Returns none unless the table has at most `limit` rules.
fn with_current_folders(
  site: Site,
  to_keep: EarlierLinks,
  form_ends: Map<Text, Text>,
  limit: Int,
) -> Lookup? {
  proved require forms.has_plain_forms(form_ends)

  plan = try mended(copy site, to_keep, to_keep.now.folders, to_beat: limit + 1)
  table = try with_forms(plan, to_keep, form_ends)
  if table.rules.size <= limit { table } else { none }
}

// Nothing has moved: the current table already sends each known path to the right place at once.
fn is_rerun(site: Site, now: Current) -> Bool {
  site.known_paths().all(path => now.resolve(path) == site.moved.get(path))
}

// `form_ends` says where each form should end up, and is empty without `--either-slash`.
pub fn rules_for(site: Site, to_keep: EarlierLinks, form_ends: Map<Text, Text>) -> Lookup {
  proved require forms.has_plain_forms(form_ends)
  claim is_complete(result.rules, site, to_keep, form_ends)

  new = with_new_folders(site, to_keep, form_ends)

  // A rerun mustn't grow the table, but folder rules that looked shorter may turn out longer once
  // the forms have their rules. The current ones need no new rule, except for a form that doesn't
  // work yet.
  if new.rules.size > to_keep.now.rule_count() and is_rerun(site, to_keep.now) {
    return with_current_folders(site, to_keep, form_ends, limit: new.rules.size) else new
  }

  new
}
