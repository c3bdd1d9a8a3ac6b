// Puts the whole table together.
import ./current { Current }
import ./folders
import ./links
import ./redirects { Rule }
import ./site { Site }

// `named` has the pages on the lists.
pub fn rules_for(site: Site, now: Current, named: Set<Text>) -> List<Rule> {
  rules = redirects.with_page_rules(site, folders.choose_rules(site, now.folders))
  if not links.lost(now, named, rules).is_empty() {
    panic("a table that keeps the earlier folder rules loses no link")
  }

  rules
}
