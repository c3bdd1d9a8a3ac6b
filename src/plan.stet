// Puts the whole table together.
//
// It's always right to leave the current table's folder rules as they are, with their targets in
// place. But if one of those targets has moved on, each of its pages then takes two rules or more.
// So we also try letting the rules follow their targets, and mend the links that this loses.
// Then the same goes for the old names of subfolders that have moved on.
import ./current { Current }
import ./folder_map { FolderMap }
import ./folders
import ./forms
import ./links { EarlierLinks }
import ./lists { is_plain }
import ./lookup { Lookup }
import ./page_rules { with_page_rules }
import ./redirects { Rule, always_stop, are_writable, is_folder, is_settled, serves }
import ./site { Site }
import ./subfolders

// A round mends one more step of each chain of earlier rules. Longer chains get the longer table.
const max_rounds = 12

// A rule for this path, or the paths below it, would disturb nothing that we know of.
fn is_spare(site: Site, now: Current, path: Str) -> Bool {
  is_kept = now.folders.folder_rule(path) is some(rule) and rule.target is none
  not is_kept and not site.moved.has(path) and not site.staying.any(page => page.starts_with(path))
}

// Which path needs a rule, if `path` no longer ends up with `next`, its old destination.
//
// That's usually `path`. But `folder /docs/v1/ /docs/` also leads /docs/v1/v1/ to /docs/, and so on
// without end. Once /docs/ has moved to /help/, one rule for /help/v1/ serves all of those.
fn path_to_mend(site: Site, now: Current, new: Lookup, path: Str, next: Str) -> Text {
  proved require is_plain(path.bytes)
  claim is_plain(result.bytes)
  claim if is_settled(new.rules) and is_folder(path.bytes) { is_folder(result.bytes) }

  is_endless = now.folders.folder_rule(next) is some(rule)
    and rule.target is some(target)
    and rule.source.starts_with(target)
  if is_endless and new.resolve(path) is some(first) and is_spare(site, now, first) { return first }

  path
}

fn mend_folder(edit map: FolderMap, site: Site, now: Current, folders_only: Lookup, folder: Str) {
  proved require is_settled(folders_only.rules), is_folder(folder.bytes)

  next = now.folders.resolve(folder) else panic("only a redirected folder is lost")
  end = folders_only.last_stop(next)

  // After / has moved to /en/ and that to /de/, /de/ has to stay. Its old destination was /en/de/,
  // so that has to come back to it from /de/de/.
  if end.starts_with(folder) and is_spare(site, now, end) {
    map.send(end, folder)
  } else {
    map.send(path_to_mend(site, now, folders_only, folder, next), end)
  }
}

fn mend_pages(edit site: Site, now: Current, new: Lookup, lost: Set<Text>) {
  proved require every page in lost { is_plain(page.bytes) }
  claim site.includes(old site)

  // Several pages may share a rule, so none is added until all have been worked out.
  var moves = Map<Text, Text>()
  for page in lost {
    invariant every from, to in moves { is_plain(from.bytes) and is_plain(to.bytes) }

    next = now.resolve(page) else panic("only a redirected page is lost")
    if lost.has(next) { continue }
    moves[path_to_mend(site, now, new, page, next)] = new.last_stop(next)
  }

  for from, to in moves { site.add_move(from, to) }
}

spec fn is_sound(rules: [Rule], site: Site) -> Bool {
  are_writable(rules) and serves(rules, site) and always_stop(rules)
}

// A table, with what it was built from. `site` also has the moves that mend its links.
type Plan { site: Site, folders: Lookup, table: Lookup }
  claim is_settled(@folders.rules) and is_sound(@table.rules, @site)

// Adds a rule for each link that's lost. Returns none unless that takes fewer than `to_beat` rules.
fn mended(
  take site: Site,
  to_keep: EarlierLinks,
  chosen: Lookup,
  to_beat: Int,
  shortcuts: [Rule] = [],
) -> Plan? {
  proved require is_settled(chosen.rules)
  proved require are_writable(shortcuts), every rule in shortcuts { rule.kind == :folder }
  claim if result is some(plan) { plan.site.includes(old site) }

  var map = FolderMap()
  map.add(chosen.rules)

  // A kept folder may need no rule yet, but one that's added above it mustn't take it along.
  for kept in to_keep.now.folders.rules {
    if kept.target is not none { continue }
    map.send(kept.source, chosen.next_stop(kept.source))
  }

  map.add(shortcuts)

  for _ in 0..max_rounds {
    invariant site.includes(old site)

    folder_rules = map.rules()
    if folder_rules.size >= to_beat { return none }
    folders_only = Lookup(folder_rules)
    if not folders_only.unsettled().is_empty() { return none }

    // The folders come first, since one rule for a lost folder may save thousands for its pages.
    // And a page's rule is never changed, so the way from its old destination has to be right.
    lost_folders = links.lost_folders(to_keep.now, folders_only)
    for folder in lost_folders {
      mend_folder(edit map, site, to_keep.now, folders_only, folder)
    }

    if not lost_folders.is_empty() { continue }

    rules = with_page_rules(site, folders_only)
    if rules.size >= to_beat { return none }

    new = Lookup(rules)
    lost = to_keep.lost_by(new)
    if lost.is_empty() { return Plan { site, folders: folders_only, table: new } }
    mend_pages(edit site, to_keep.now, new, lost.pages)
  }

  none
}

// Gives subfolders' old names their own rules, where that's shorter. If it isn't for a group of
// subfolders, each half is tried.
fn with_shortcuts(take plan: Plan, to_keep: EarlierLinks) -> Plan {
  claim result.site.includes((old plan).site)

  all = subfolders.shortcuts(plan.site, to_keep.now, plan.folders, plan.table)
  var groups = [all].filter(group => not group.is_empty())
  while groups.pop() is some(group) {
    invariant plan.site.includes((old plan).site)
    invariant every each in groups { subfolders.are_for_folders(each) }

    shortcuts = group.join([])
    if mended(copy plan.site, to_keep, plan.folders, plan.table.rules.size, shortcuts)
        is some(shorter) {
      plan = shorter
    } else if group.size > 1 {
      groups.push(group[group.size / 2..])
      groups.push(group[..group.size / 2])
    }
  }

  plan
}

fn passes_through(new: Lookup, path: Str, place: Str) -> Bool {
  var at = copy path
  while at != place { at = new.resolve(at) else return false }
  true
}

// The next forms to get page rules, with where to, among those with no earlier link to keep.
fn fresh_forms(to_keep: EarlierLinks, new: Lookup, form_ends: Map<Text, Text>) -> Map<Text, Text> {
  proved require forms.are_plain(form_ends)
  claim forms.are_plain(result)
  claim if result.is_empty() { forms.are_served(new.rules, to_keep, form_ends) }

  unserved =
    form_ends.filter((form, end) => not to_keep.has(form) and not forms.arrives(new, form, end))

  // Those that stay come first, since a folder rule may take the others to them.
  staying = unserved.filter((form, end) => form == end)
  if staying.is_empty() { unserved } else { staying }
}

// An earlier link has to end up where its old destination does. It may get there sooner, or take
// that destination along if it now leads back here. Returns the forms that can, with where to.
fn earlier_forms(now: Current, new: Lookup, form_ends: Map<Text, Text>) -> Map<Text, Text> {
  proved require forms.are_plain(form_ends)
  claim forms.are_plain(result)

  var found = Map<Text, Text>()
  for form, end in form_ends {
    next = now.resolve(form) else continue
    if forms.arrives(new, form, end) { continue }
    stop = new.last_stop(next)
    if form != end and forms.are_alike(stop, end) {
      found[form] = stop
    } else if passes_through(new, next, form) {
      found[form] = end
    }
  }

  found
}

// Adds a page rule for each form that needs one, and for each earlier link that has to follow a
// form. Returns none if some link can't be mended.
fn with_forms(
  take site: Site,
  to_keep: EarlierLinks,
  folders: Lookup,
  form_ends: Map<Text, Text>,
) -> Lookup? {
  proved require is_settled(folders.rules), forms.are_plain(form_ends)
  claim if result is some(new) {
    is_sound(new.rules, old site)
      and to_keep.are_kept_by(new.rules)
      and forms.are_served(new.rules, to_keep, form_ends)
  }

  for _ in 0..max_rounds {
    invariant site.includes(old site)

    new = Lookup(with_page_rules(site, folders))
    var next_forms = fresh_forms(to_keep, new, form_ends)

    // The earlier links wait, since they may have to follow the others.
    if next_forms.is_empty() {
      lost = to_keep.lost_by(new)
      if not lost.is_empty() {
        mend_pages(edit site, to_keep.now, new, lost.pages)
        continue
      }

      next_forms = earlier_forms(to_keep.now, new, form_ends)
      if next_forms.is_empty() { return new }
    }

    for form, to in next_forms {
      if form == to { site.add_live(form) } else { site.add_move(form, to) }
    }
  }

  none
}

// Chooses the folder rules afresh, and adds the page rules that they need.
fn planned(site: Site, to_keep: EarlierLinks, form_ends: Map<Text, Text>) -> Lookup {
  proved require forms.are_plain(form_ends)
  claim is_sound(result.rules, site) and to_keep.are_kept_by(result.rules)
  claim forms.are_served(result.rules, to_keep, form_ends)

  var fixed = Set.of(to_keep.now.folders.rules.filter_map(rule => rule.target))
  first_choice = folders.choose_rules(site, to_keep.now.folders, fixed)
  first = Plan { site, folders: first_choice, table: Lookup(with_page_rules(site, first_choice)) }

  var best_choice = copy first_choice, best = copy first

  // Lets a group of targets move. If that doesn't pay, each half is tried, so that one awkward
  // folder doesn't hold the others back.
  var groups = [fixed.keys().sorted()].filter(group => not group.is_empty())
  while groups.pop() is some(group) {
    invariant best.site.includes(site)

    fewer = fixed.difference(Set.of(group))
    choice = folders.choose_rules(site, to_keep.now.folders, fewer)
    if choice.rules == best_choice.rules { continue }
    if mended(copy site, to_keep, choice, best.table.rules.size) is some(shorter) {
      fixed = fewer
      best_choice = choice
      best = shorter
    } else if group.size > 1 {
      groups.push(group[group.size / 2..])
      groups.push(group[..group.size / 2])
    }
  }

  // With its shortcuts, the table that leaves the targets in place may be the shorter after all.
  best = with_shortcuts(best, to_keep)
  if best_choice.rules != first_choice.rules {
    in_place = with_shortcuts(first, to_keep)
    if in_place.table.rules.size <= best.table.rules.size { best = in_place }
  }

  if not to_keep.lost_by(best.table).is_empty() {
    panic("a table that keeps the earlier folder rules loses no link")
  }

  if form_ends.is_empty() { return best.table }

  // The forms come last, so that they have no say in the folder rules, unless no table with those
  // can serve them.
  with_forms(best.site, to_keep, best.folders, form_ends)
    else with_forms(copy site, to_keep, first_choice, form_ends)
    else panic("a table that keeps the earlier folder rules can serve the forms")
}

// `form_ends` is from `forms.destinations`.
pub fn rules_for(site: Site, to_keep: EarlierLinks, form_ends: Map<Text, Text> = Map()) -> Lookup {
  proved require forms.are_plain(form_ends)
  claim is_sound(result.rules, site) and to_keep.are_kept_by(result.rules)
  claim forms.are_served(result.rules, to_keep, form_ends)

  new = planned(site, to_keep, form_ends)

  // Folder rules that look shorter may turn out longer, once the forms have their rules. If nothing
  // has moved, the current ones need no new rule, except for a form that doesn't work yet.
  if new.rules.size > to_keep.now.rule_count()
      and site.known_paths().all(path => to_keep.now.resolve(path) == site.moved.get(path))
      and mended(copy site, to_keep, to_keep.now.folders, new.rules.size + 1) is some(as_is)
      and with_forms(as_is.site, to_keep, as_is.folders, form_ends) is some(unchanged)
      and unchanged.rules.size <= new.rules.size {
    return unchanged
  }

  new
}
