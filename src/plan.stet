// Puts the whole table together.
//
// It's always right to leave the current table's folder rules as they are, with their targets in
// place. But if one of those targets has moved on, each of its pages then takes two rules or more.
// So we also try letting the rules follow their targets, and mend the links that this loses.
import ./current { Current }
import ./folder_map { FolderMap }
import ./folders
import ./links { last_stop }
import ./redirects { Rule }
import ./site { Site }

// A round mends one more step of each chain of earlier rules. Longer chains get the longer table.
const max_rounds = 12

// Adds a rule for each link that's lost. Returns none unless that takes fewer than `to_beat` rules.
fn mended(
  take site: Site,
  now: Current,
  named: Set<Text>,
  chosen: [Rule],
  to_beat: Int,
) -> List<Rule>? {
  var map = FolderMap()
  map.add(chosen)
  for _ in 0..max_rounds {
    folder_rules = map.rules()
    if not redirects.unsettled(folder_rules).is_empty() { return none }
    rules = redirects.with_page_rules(site, folder_rules)
    if rules.size >= to_beat { return none }

    lost = links.lost(now, named, rules)
    if lost.is_empty() { return rules }

    for folder in lost.folders {
      next = redirects.resolve(now.folders, folder) else panic("only a redirected folder is lost")
      map.send(folder, last_stop(folder_rules, next))
    }

    // A page's rule is never changed, so it waits until the way from its old destination is right.
    if not lost.folders.is_empty() { continue }
    for page in lost.pages {
      next = now.resolve(page) else panic("only a redirected page is lost")
      if not lost.pages.has(next) { site.add_move(page, last_stop(rules, next)) }
    }
  }

  none
}

// `named` has the pages on the lists.
pub fn rules_for(site: Site, now: Current, named: Set<Text>) -> List<Rule> {
  cautious = redirects.with_page_rules(site, folders.choose_rules(site, now.folders, :stay))
  if not now.folders.is_empty() {
    following = folders.choose_rules(site, now.folders, :may_move)
    if mended(site, now, named, following, cautious.size) is some(shorter) { return shorter }
  }

  if not links.lost(now, named, cautious).is_empty() {
    panic("a table that keeps the earlier folder rules loses no link")
  }

  cautious
}
