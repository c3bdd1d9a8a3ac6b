// Completes a table, once its folder rules have been chosen.
import ./lists { is_plain }
import ./lookup { Lookup }
import ./redirects { Rule, are_writable, is_settled, redirect, serves, stops_within }
import ./site { Site }

part proofs/page_rules

// Puts a page rule in front of `folders` for each known path that they get wrong. So the table
// is right whichever folder rules were chosen, and a poor choice only makes it longer.
pub fn with_page_rules(site: Site, folders: Lookup) -> List<Rule> {
  proved require is_settled(folders.rules)
  claim are_writable(result)
  claim serves(result, site)

  // Nobody is redirected forever, even from a path that's on neither list.
  claim every path: Text { stops_within(result, path.bytes, path.size + 2) }

  missed = site.known_paths().sorted().filter(path => folders.resolve(path) != site.moved.get(path))
  page_rules = missed.map(path => Rule { kind: :page, source: path, target: site.moved.get(path) })
  spec rules = page_rules + folders.rules

  // A page rule has only the site's own paths, which are plain.
  prove every path in missed { is_plain(path.bytes) }
  prove every _, to in site.moved { is_plain(to.bytes) }
  prove are_writable(page_rules) and are_writable(rules)

  prove every path, to in site.moved { redirect(rules, path.bytes) == to.bytes } by {
    page_rules_come_first(site, missed, page_rules, folders.rules, path)
  }

  prove every path in site.staying { redirect(rules, path.bytes) is none } by {
    prove site.moved.get(path) is none
    prove site.known_paths().has(path)
    prove missed.has(path) or folders.resolve(path) is none
    page_rules_come_first(site, missed, page_rules, folders.rules, path)
  }

  // A page rule leads to a final destination, so only folder rules could keep a visitor going.
  prove redirects.pages_are_final(page_rules, folders.rules) by {
    prove every rule in page_rules {
      if rule.target is some(to) { site.staying.has(to) }
    }
  }

  prove every path: Text { stops_within(rules, path.bytes, path.size + 2) } by {
    redirects.every_path_stops(page_rules, folders.rules, path.bytes)
  }

  page_rules + folders.rules
}
