// Finds the folders that moved together, and chooses the folder rules that give the shortest table.
//
// Each page or subfolder votes for where its folder would have to move for it to need no rule of
// its own. So /blog/a, which moved to /news/a, votes for /blog/ to move to /news/, and a page that
// stays votes for /blog/ itself. A subfolder gives a target one vote for each rule that it would
// save. That's usually one, for the winner of its own vote, since under any other target it needs
// just one more rule. This is how routing tables are compressed (Draves and others, "Constructing
// Optimal IP Routing Tables").
//
// `earlier` is the current table's folder rules. A folder that they redirect takes no part in the
// vote, since its unlisted paths have to end up where their old destinations do.
import ./folder_map { FolderMap, deepest_first, folder_rule }
import ./lists { is_plain }
import ./lookup { Lookup }
import ./redirects { Rule, are_writable, is_folder }
import ./site { Site }

const root = "/"

// The number of votes for each target of one folder.
type Votes = Map<Text, Int>

// No rule may lead into a folder that's redirected. So a folder that pages both enter and leave is
// given a role: no rule leads into a `source`, and a `destination` is never redirected.
type Role = source | destination
type Roles = Map<Text, Role>

spec fn has_folder_targets(votes: Votes) -> Bool {
  every target, _ in votes { is_folder(target.bytes) }
}

spec fn has_only_folders(folders: Map<Text, Votes>) -> Bool {
  every folder, votes in folders { is_folder(folder.bytes) and has_folder_targets(votes) }
}

// Splits a page's path after its last slash. A folder's own page, such as /blog/, has no name.
fn split_page(path: Str) -> (Str, Str) {
  slash = path.find_last('/') else panic("a listed path starts with a slash")
  (path[..slash + 1], path[slash + 1..])
}

// Splits /blog/2020/ into /blog/ and 2020/. The root has no parent.
fn split_folder(folder: Str) -> (Str, Str)? {
  slash = try folder.trim_suffix("/").find_last('/')
  (folder[..slash + 1], folder[slash + 1..])
}

// Something that was renamed as it moved has no vote, since no rule for its folder could serve it.
fn vote(edit votes: Votes, name: Str, destination: Str, count: Int) {
  proved require has_folder_targets(votes), is_plain(destination.bytes)
  claim has_folder_targets(votes)

  if destination.strip_suffix(name) is some(target) and target.ends_with("/") {
    votes.get_or_insert(target, 0) += count
  }
}

fn winners(votes: Votes) -> List<Text> {
  most = votes.values().max() else return []
  votes.filter((_, count) => count == most).keys()
}

fn is_allowed(site: Site, roles: Roles, folder: Str, target: Str) -> Bool {
  if target == folder { return true }

  // A rule for the root also catches /robots.txt, and whatever else nobody thought to list.
  if folder == root and site.moved.get(root) != target { return false }
  roles.get(folder) != :destination and roles.get(target) != :source
}

fn is_redirected(earlier: Lookup, folder: Str) -> Bool { earlier.resolve(folder) is not none }

fn has_keep_rule(earlier: Lookup, folder: Str) -> Bool {
  earlier.folder_rule_for(folder) is some(rule) and rule.source == folder and rule.target is none
}

fn add_folders_of(edit folders: Map<Text, Votes>, path: Str) {
  proved require has_only_folders(folders), is_plain(path.bytes)
  claim has_only_folders(folders)

  for at, byte in path.bytes {
    if byte == '/' { _ = folders.get_or_insert(path[..at + 1], Map()) }
  }
}

// Returns the pages' votes, for every folder that has a known path or one of the earlier rules'
// folders anywhere below it.
fn page_votes(site: Site, earlier: Lookup) -> Map<Text, Votes> {
  claim has_only_folders(result)

  var folders = Map<Text, Votes>()
  for path in site.known_paths() {
    invariant has_only_folders(folders)

    add_folders_of(edit folders, path)
    (folder, name) = split_page(path)
    vote(edit folders[folder], name, site.moved.get(path) else path, 1)
  }

  for rule in earlier.rules {
    invariant has_only_folders(folders)

    add_folders_of(edit folders, rule.source)
    if rule.target is some(target) { add_folders_of(edit folders, target) }
  }

  folders
}

fn with_subfolder_votes(
  site: Site,
  earlier: Lookup,
  pages: Map<Text, Votes>,
  roles: Roles,
) -> Map<Text, Votes> {
  proved require has_only_folders(pages)
  claim has_only_folders(result)

  var folders = copy pages

  // A folder sorts before everything inside it, so its subfolders have voted by its turn.
  for folder in reverse folders.keys().sorted() {
    invariant has_only_folders(folders)

    (parent, name) = split_folder(folder) else continue
    if is_redirected(earlier, folder) { continue }

    // A destination needs a rule to keep it in place, unless its parent stays too.
    if roles.get(folder) == :destination {
      vote(edit folders[parent], name, folder, 1)
      continue
    }

    // A kept folder makes its own choice, whatever its parent does.
    if has_keep_rule(earlier, folder) {
      target =
        best_target(folder, folders[folder], folder, to => is_allowed(site, roles, folder, to))
      vote(edit folders[parent], name, target, 1)
      continue
    }

    // A rule of its own would save `saved_alone` others, so the parent's target has to do better.
    votes = copy folders[folder]
    allowed = votes.filter((target, _) => is_allowed(site, roles, folder, target))
    saved_alone = (allowed.values().max() else 1) - 1
    for target, count in votes {
      if count > saved_alone {
        vote(edit folders[parent], name, target, count - saved_alone)
      }
    }
  }

  folders
}

// Returns where a folder should go, given where the rules above it would send it. Between tables of
// the same length, this chooses the one that redirects fewer unlisted paths.
fn best_target(folder: Str, votes: Votes, inherited: Str, may_go_to: fn(Str) -> Bool) -> Text {
  claim result == inherited or votes.has(result)

  allowed = winners(votes.filter((target, _) => may_go_to(target)))
  best = allowed.min_by(target => (target != folder, target[..])) else return inherited

  // The folder's own rule costs one of the rules that it saves.
  saved = votes[best] - (votes.get(inherited) else 0)
  if saved > 1 or (saved == 1 and best == folder) { best } else { inherited }
}

fn shortest_rules(
  site: Site,
  earlier: Lookup,
  folders: Map<Text, Votes>,
  roles: Roles,
) -> List<Rule> {
  proved require has_only_folders(folders)
  claim every rule in result { rule.kind == :folder }
  claim are_writable(result)

  var rules = List<Rule>(), targets = Map<Text, Text>()
  for folder in folders.keys().sorted() {
    invariant are_writable(rules)

    if is_redirected(earlier, folder) { continue }

    // A kept folder only moves with its own pages. It gets a rule here even if it stays, as the
    // folder above it may be redirected.
    has_rule = has_keep_rule(earlier, folder)
    inherited = if not has_rule and split_folder(folder) is some((parent, name)) {
      targets[parent] + name
    } else {
      folder
    }

    target = if roles.get(folder) == :destination {
      folder
    } else {
      best_target(folder, folders[folder], inherited, to => is_allowed(site, roles, folder, to))
    }

    if has_rule or target != inherited { rules.push(folder_rule(folder, target)) }
    targets[folder] = target
  }

  deepest_first(rules)
}

// How many rules a folder saves by going to its best target, and not staying where it is.
fn rules_saved(folder: Str, votes: Votes, may_go_to: fn(Str) -> Bool) -> Int {
  most = votes.filter((target, _) => may_go_to(target)).values().max() else return 0
  max(most - (votes.get(folder) else 0) - 1, 0)
}

// How many more rules the table would need under each role for one folder. It's an estimate, which
// leaves out any rules for the folders above.
type RoleCosts { as_source: Int, as_destination: Int }

fn role_costs(
  site: Site,
  folders: Map<Text, Votes>,
  roles: Roles,
  folder: Str,
  rules_in: [Rule],
) -> RoleCosts {
  as_source = rules_in.sum(rule => {
    from = rule.source
    votes = folders[from]
    rules_saved(from, votes, to => is_allowed(site, roles, from, to))
      - rules_saved(from, votes, to => is_allowed(site, roles, from, to) and to != folder)
  })

  as_destination = rules_saved(folder, folders[folder], to => is_allowed(site, roles, folder, to))
  RoleCosts { as_source, as_destination }
}

// Gives the cheaper role to each folder that one of `unsettled` leads into. One choice can make
// another free, so those with the most at stake come first.
fn assign_roles(
  site: Site,
  earlier: Lookup,
  folders: Map<Text, Votes>,
  edit roles: Roles,
  unsettled: [Rule],
) {
  rules_into = unsettled.group_by(rule => rule.target else panic("an exception leads nowhere"))
  by_stake = rules_into.keys().sorted_by(folder => {
    costs = role_costs(site, folders, roles, folder, rules_into[folder])
    -max(costs.as_source, costs.as_destination)
  })

  for folder in by_stake {
    costs = role_costs(site, folders, roles, folder, rules_into[folder])
    should_stay = costs.as_destination < costs.as_source and not is_redirected(earlier, folder)
    roles[folder] = if should_stay { :destination } else { :source }
  }
}

// The rule leads back along an earlier one, to a folder that was sent to this rule's own, or into
// it.
fn is_move_back(earlier: Lookup, fixed: Set<Text>, rule: Rule) -> Bool {
  target = rule.target else return false
  old_target = earlier.folder_rule_for(target)?.target else return false
  not fixed.has(old_target)
    and rule.source.starts_with(old_target)
    and earlier.resolve(target) is some(sent_to)
    and sent_to.starts_with(rule.source)
}

// Each earlier rule now leads to wherever `chosen` sends its target.
fn merged(earlier: Lookup, chosen: Lookup, fixed: Set<Text>) -> List<Rule> {
  proved require redirects.is_settled(earlier.rules)
  proved require every rule in chosen.rules { rule.kind == :folder }
  claim every rule in result { rule.kind == :folder }
  claim are_writable(result)

  var map = FolderMap()
  for rule in earlier.rules {
    target = rule.target else continue
    map.send(rule.source, chosen.next_stop(target))
  }

  map.add(chosen.rules)
  for rule in chosen.rules {
    target = rule.target else continue
    if is_move_back(earlier, fixed, rule) { map.send(target, target) }
  }

  map.rules()
}

// The votes only see known paths. Two rules can be right for all of those and still pass an
// unlisted path back and forth, so a redirected folder that a rule leads into is given a role, and
// the rules are chosen again. Each round gives a new folder its role, so the rounds end.
//
// `fixed` has the earlier rules' targets that mustn't move, so that those rules stay as they are.
pub fn choose_rules(site: Site, earlier: Lookup = Lookup([]), fixed: Set<Text> = Set()) -> Lookup {
  proved require redirects.is_settled(earlier.rules)
  claim redirects.is_settled(result.rules)

  pages = page_votes(site, earlier)
  var roles: Roles = Map()
  for folder in fixed { roles[folder] = :destination }

  loop {
    folders = with_subfolder_votes(site, earlier, pages, roles)
    shortest = Lookup(shortest_rules(site, earlier, folders, roles))
    chosen = Lookup(merged(earlier, shortest, fixed))
    unsettled = chosen.unsettled()
    if unsettled.is_empty() { return chosen }

    new_rules = unsettled.filter(rule => not is_redirected(earlier, rule.source))
    assign_roles(site, earlier, folders, edit roles, new_rules)

    // Only earlier rules are left, which followed their targets there. So those targets stay.
    if new_rules.is_empty() {
      for target in unsettled.filter_map(rule => earlier.resolve(rule.source)) {
        roles[target] = :destination
      }
    }
  }
}
