// Finds the old names of subfolders that are worth a rule of their own.
//
// After `folder /blog/ /news/`, /blog/2020/ is an old name of /news/2020/. If that subfolder moves,
// its old name can reach it in two redirects. But the old names of known pages have to take one,
// which costs a rule for each unless the old name has a shortcut to where the subfolder went.
import ./current { Current }
import ./folder_map { folder_rule }
import ./links { last_stop }
import ./lists { is_plain }
import ./lookup { Lookup }
import ./redirects { Rule, are_writable, is_folder, is_settled, rebased }
import ./site { Site }

fn one_step(table: Lookup, path: Str) -> Text {
  proved require is_plain(path.bytes)
  claim is_plain(result.bytes)
  claim if is_settled(table.rules) and is_folder(path.bytes) { is_folder(result.bytes) }

  proof redirects.stays_plain(table.rules, path.bytes)
  table.resolve(path) else path
}

// How many page rules each old name's shortcut would save, among the paths that it would decide.
fn pages_saved(site: Site, earlier: Lookup, folders: Lookup) -> Map<Text, Int> {
  claim every name, _ in result { is_folder(name.bytes) }

  var saved = Map<Text, Int>()
  for path in site.known_paths() {
    invariant every name, _ in saved { is_folder(name.bytes) }

    rule = earlier.rules[earlier.first_folder(path) else continue]
    target = rule.target else continue
    next = rebased(path, rule.source, target)
    subfolder = folders.rules[folders.first_folder(next) else continue].source
    if subfolder.size <= target.size { continue }

    end = site.moved.get(path) else path
    edit count = saved.get_or_insert(rebased(subfolder, target, rule.source), 0)
    if one_step(folders, path) != end { count += 1 }
    if one_step(folders, next) != end { count -= 1 }
  }

  saved
}

// The pages in each folder that end up somewhere else than its rule would take them.
fn exceptions(folders: Lookup, new: Lookup) -> Map<Text, List<Text>> {
  var found = Map<Text, List<Text>>()
  for rule in new.rules {
    if rule.kind != :page { continue }
    folder = folders.rules[folders.first_folder(rule.source) else continue].source
    if last_stop(new, rule.source) != last_stop(new, one_step(folders, rule.source)) {
      found.get_or_insert(folder, []).push(rule.source)
    }
  }

  found
}

spec fn are_folder_rules(rules: [Rule]) -> Bool {
  are_writable(rules) and every rule in rules { rule.kind == :folder }
}

pub spec fn are_for_folders(groups: [List<Rule>]) -> Bool {
  every rules in groups { are_folder_rules(rules) }
}

// Returns the shortcuts that should make the table shorter, with a list for each subfolder.
pub fn shortcuts(site: Site, now: Current, folders: Lookup, new: Lookup) -> List<List<Rule>> {
  proved require is_settled(folders.rules)
  claim are_for_folders(result)

  earlier = Lookup(now.folders)
  saved = pages_saved(site, earlier, folders)
  left_out = exceptions(folders, new)
  var has_rule = Set.of(folders.rules.map(rule => rule.source)), found = Map<Text, List<Rule>>()

  // The deepest come first, since a shortcut has to repeat each rule inside its subfolder.
  for name in reverse saved.keys().sorted() {
    invariant every _, rules in found { are_folder_rules(rules) }

    if has_rule.has(name) or saved[name] <= 1 { continue }
    proof redirects.stays_plain(earlier.rules, name.bytes)
    subfolder = earlier.resolve(name) else panic("an old name is redirected")
    var gain = 0, needed = List<Rule>()
    for place in [subfolder] + folders.rules_inside(subfolder).map(rule => rule.source) {
      invariant are_folder_rules(needed)

      old_name = rebased(place, subfolder, name)
      if has_rule.has(old_name) or earlier.resolve(old_name) != place { continue }
      repeats = (left_out.get(place) else []).count(page => {
        link = rebased(page, place, old_name)
        not site.knows(link) and now.resolve(link) == page
      })

      gain += (saved.get(old_name) else 0) - 1 - repeats

      // One with no known path may not need its rule, so that's left to the check of the links.
      if saved.has(old_name) { needed.push(folder_rule(old_name, one_step(folders, place))) }
    }

    if gain <= 0 { continue }
    has_rule.extend(needed.map(rule => rule.source))
    found.get_or_insert(subfolder, []).append(needed)
  }

  found.values()
}
