// Makes a table from a choice of folder rules, by adding a rule for each earlier link that they'd
// lose.
import ./current { Current }
import ./folder_map { FolderMap }
import ./links { EarlierLinks }
import ./lists { is_plain }
import ./lookup { Lookup }
import ./page_rules { with_page_rules }
import ./redirects { Rule, always_stop, are_writable, is_folder, is_settled, serves }
import ./site { Site }

// A round mends one more step of each chain of earlier rules. Longer chains get the longer table.
pub const max_rounds = 12

// A rule for this path, or the paths below it, would disturb nothing that we know of.
fn is_spare(site: Site, now: Current, path: Str) -> Bool {
  is_kept = now.folders.folder_rule_for(path) is some(rule) and rule.target is none
  not is_kept and not site.moved.has(path) and not site.staying.any(page => page.starts_with(path))
}

// Which path needs a rule, if `path` no longer ends up with `next`, its old destination.
//
// That's usually `path`. But `folder /docs/v1/ /docs/` also leads /docs/v1/v1/ to /docs/, and so on
// without end. Once /docs/ has moved to /help/, one rule for /help/v1/ serves all of those.
fn path_to_mend(site: Site, now: Current, new: Lookup, path: Str, next: Str) -> Text {
  proved require is_plain(path.bytes)
  claim is_plain(result.bytes)
  claim if is_settled(new.rules) and is_folder(path.bytes) { is_folder(result.bytes) }

  is_endless = now.folders.folder_rule_for(next) is some(rule)
    and rule.target is some(target)
    and rule.source.starts_with(target)
  if is_endless and new.resolve(path) is some(first) and is_spare(site, now, first) { return first }

  path
}

fn mend_folder(edit map: FolderMap, site: Site, now: Current, folders_only: Lookup, folder: Str) {
  proved require is_settled(folders_only.rules), is_folder(folder.bytes)

  next = now.folders.resolve(folder) else panic("only a redirected folder is lost")
  end = folders_only.last_stop(next)

  // After / has moved to /en/ and that to /de/, /de/ has to stay. Its old destination was /en/de/,
  // so that has to come back to it from /de/de/.
  if end.starts_with(folder) and is_spare(site, now, end) {
    map.send(end, folder)
  } else {
    map.send(path_to_mend(site, now, folders_only, folder, next), end)
  }
}

pub fn mend_pages(edit site: Site, now: Current, new: Lookup, lost: Set<Text>) {
  proved require every page in lost { is_plain(page.bytes) }
  claim site.includes(old site)

  // Several pages may share a rule, so none is added until all have been worked out.
  var moves = Map<Text, Text>()
  for page in lost {
    invariant every from, to in moves { is_plain(from.bytes) and is_plain(to.bytes) }

    next = now.resolve(page) else panic("only a redirected page is lost")
    if lost.has(next) { continue }
    moves[path_to_mend(site, now, new, page, next)] = new.last_stop(next)
  }

  for from, to in moves { site.add_move(from, to) }
}

pub spec fn is_sound(rules: [Rule], site: Site) -> Bool {
  are_writable(rules) and serves(rules, site) and always_stop(rules)
}

// A table, with what it was built from. `site` also has the moves that mend its links.
pub type Plan { pub readonly site: Site, pub readonly folders: Lookup, pub readonly table: Lookup }
  claim is_settled(@folders.rules) and is_sound(@table.rules, @site)

// This has just the page rules that the site needs, so it may lose earlier links.
pub fn Plan.new(take site: Site, take folders: Lookup) -> Plan {
  proved require is_settled(folders.rules)
  claim identical(result.site, old site)

  table = Lookup(with_page_rules(site, folders))
  Plan { site, folders, table }
}

pub fn Plan.rule_count(self) -> Int { @table.rules.size }

// Adds a rule for each link that's lost. Returns none unless that takes fewer than `to_beat` rules.
pub fn mended(
  take site: Site,
  to_keep: EarlierLinks,
  chosen: Lookup,
  to_beat: Int,
  shortcuts: [Rule] = [],
) -> Plan? {
  proved require is_settled(chosen.rules)
  proved require are_writable(shortcuts), every rule in shortcuts { rule.kind == :folder }
  claim if result is some(plan) { plan.site.includes(old site) }

  var map = FolderMap()
  map.add(chosen.rules)

  // A kept folder may need no rule yet, but one that's added above it mustn't take it along.
  for kept in to_keep.now.folders.rules {
    if kept.target is not none { continue }
    map.send(kept.source, chosen.next_stop(kept.source))
  }

  map.add(shortcuts)

  for _ in 0..max_rounds {
    invariant site.includes(old site)

    folder_rules = map.rules()
    if folder_rules.size >= to_beat { return none }
    folders_only = Lookup(folder_rules)
    if not folders_only.unsettled().is_empty() { return none }

    // The folders come first, since one rule for a lost folder may save thousands for its pages.
    // And a page's rule is never changed, so the way from its old destination has to be right.
    lost_folders = links.lost_folders(to_keep.now, folders_only)
    for folder in lost_folders {
      mend_folder(edit map, site, to_keep.now, folders_only, folder)
    }

    if not lost_folders.is_empty() { continue }

    rules = with_page_rules(site, folders_only)
    if rules.size >= to_beat { return none }

    new = Lookup(rules)
    lost = to_keep.lost_by(new)
    if lost.is_empty() { return Plan { site, folders: folders_only, table: new } }
    mend_pages(edit site, to_keep.now, new, lost.pages)
  }

  none
}
