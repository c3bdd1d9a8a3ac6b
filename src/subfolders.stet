// Gives the old names of subfolders a rule of their own, where that's worth it.
//
// After `folder /blog/ /news/`, /blog/2020/ is an old name of /news/2020/. If that subfolder moves,
// its old name can reach it in two redirects. But the old names of known pages have to take one,
// which costs a rule for each unless the old name has a shortcut to where the subfolder went.
import ./current { Current }
import ./folder_map { folder_rule }
import ./halves { try_in_halves }
import ./links { EarlierLinks }
import ./lookup { Lookup }
import ./mending { Plan, mended }
import ./redirects { Rule, are_writable, is_folder, is_settled, rebased }
import ./site { Site }

// How many page rules each old name's shortcut would save, among the paths that it would decide.
fn pages_saved(site: Site, earlier: Lookup, folders: Lookup) -> Map<Text, Int> {
  claim every name, _ in result { is_folder(name.bytes) }

  var saved = Map<Text, Int>()
  for path in site.known_paths() {
    invariant every name, _ in saved { is_folder(name.bytes) }

    rule = earlier.folder_rule_for(path) else continue
    target = rule.target else continue
    next = rebased(path, rule.source, target)
    subfolder = folders.folder_rule_for(next)?.source else continue
    if subfolder.size <= target.size { continue }

    end = site.moved.get(path) else path
    edit count = saved.get_or_insert(rebased(subfolder, target, rule.source), 0)
    if folders.next_stop(path) != end { count += 1 }
    if folders.next_stop(next) != end { count -= 1 }
  }

  saved
}

// The pages in each folder that end up somewhere else than its rule would take them.
fn exceptions(folders: Lookup, new: Lookup) -> Map<Text, List<Text>> {
  var found = Map<Text, List<Text>>()
  for rule in new.rules {
    if rule.kind != :page { continue }
    folder = folders.folder_rule_for(rule.source)?.source else continue
    if new.last_stop(rule.source) != new.last_stop(folders.next_stop(rule.source)) {
      found.get_or_insert(folder, []).push(rule.source)
    }
  }

  found
}

spec fn are_folder_rules(rules: [Rule]) -> Bool {
  are_writable(rules) and every rule in rules { rule.kind == :folder }
}

// The rules for one subfolder's old names, which are tried together.
type Shortcuts { rules: List<Rule> }
  claim are_folder_rules(@rules)

// Returns the shortcuts that should make the table shorter.
fn shortcuts(site: Site, now: Current, folders: Lookup, new: Lookup) -> List<Shortcuts> {
  proved require is_settled(folders.rules)

  earlier = now.folders
  saved = pages_saved(site, earlier, folders)
  left_out = exceptions(folders, new)
  var has_rule = Set.of(folders.rules.map(rule => rule.source)), found = Map<Text, List<Rule>>()

  // The deepest come first, since a shortcut has to repeat each rule inside its subfolder.
  for name in reverse saved.keys().sorted() {
    invariant every _, rules in found { are_folder_rules(rules) }

    if has_rule.has(name) or saved[name] <= 1 { continue }
    subfolder = earlier.resolve(name) else panic("an old name is redirected")
    var gain = 0, needed = List<Rule>()
    for place in [subfolder] + folders.rules_inside(subfolder).map(rule => rule.source) {
      invariant are_folder_rules(needed)

      old_name = rebased(place, subfolder, name)
      if has_rule.has(old_name) or earlier.resolve(old_name) != place { continue }
      repeats = (left_out.get(place) else []).count(page => {
        link = rebased(page, place, old_name)
        not site.knows(link) and now.resolve(link) == page
      })

      gain += (saved.get(old_name) else 0) - 1 - repeats

      // One with no known path may not need its rule, so that's left to the check of the links.
      if saved.has(old_name) { needed.push(folder_rule(old_name, folders.next_stop(place))) }
    }

    if gain <= 0 { continue }
    has_rule.extend(needed.map(rule => rule.source))
    found.get_or_insert(subfolder, []).append(needed)
  }

  found.map((_, rules) => Shortcuts { rules })
}

// Adds the shortcuts that do make the table shorter, once their links have been mended.
pub fn with_shortcuts(take plan: Plan, to_keep: EarlierLinks) -> Plan {
  claim result.site.includes((old plan).site)

  try_in_halves(shortcuts(plan.site, to_keep.now, plan.folders, plan.table), group => {
    invariant plan.site.includes((old plan).site)

    added = group.flat_map(each => each.rules)
    plan = mended(copy plan.site, to_keep, plan.folders, plan.rule_count(), added) else return false
    true
  })

  plan
}
