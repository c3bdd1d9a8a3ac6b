// All that a run works out, from the lists and the current table to the new table's text. The
// command and the tests both start here.
import ./carry
import ./chains
import ./current { Current }
import ./forms { Forms }
import ./lists { Lists }
import ./plan
import ./promises
import ./redirects
import ./site { Site }
import ./spellings { Spellings }

// Lists that some table can serve. If there are any `doubts`, the lists may not say what was meant,
// and the run has to be refused.
pub type Job {
  pub readonly listed: read Lists,
  pub readonly now: read Current,
  pub readonly either_slash: Bool,
  pub readonly site: Site,
  pub readonly spellings: Spellings,
  pub readonly doubts: List<Text>,
  forms: Forms,
}
  claim lists.has_plain_paths(@listed) and @forms.are_for(@listed, @now, @either_slash)
  claim @site.covers(@listed) and carry.accounts_for(@site, @listed, @now)

pub data Refusal { messages: List<Text> }

// If the lists contradict themselves, `doubts` are shown first.
fn checked_site(listed: Lists, carried: Lists, doubts: [Text]) -> Site {
  proved require lists.has_plain_paths(carried), carry.puts_lists_first(carried, listed)
  claim if succeeds {
    result.covers(listed) and result.covers(carried) and result.is_within(carried)
  }

  claim every circle: List<Text> {
    if chains.is_circle(listed.moves, circle) {
      fails Refusal { messages }
        and any message in messages { promises.shows(message.bytes, circle, listed.spellings) }
    }
  }

  prove every circle: List<Text> {
    if chains.is_circle(listed.moves, circle) {
      chains.is_circle(carried.moves, circle)
        and every path in circle { carried.spellings.of(path) == listed.spellings.of(path) }
    }
  } by {
    carry.still_a_circle(carried, listed, circle)
  }

  site = Site(carried) catch e {
    messages = doubts + e.messages(carried.spellings)
    prove every circle: List<Text> {
      if chains.is_circle(listed.moves, circle) {
        any message in messages { promises.shows(message.bytes, circle, listed.spellings) }
      }
    } by {
      if e.circles.first_where(shown => circle.all(path => shown.has(path))) is some(shown) {
        prove every message in messages {
          if promises.shows(message.bytes, shown, carried.spellings) {
            promises.shows(message.bytes, circle, listed.spellings)
          }
        }
      }
    }

    fail Refusal { messages }
  }

  proof carry.still_covers(site, carried, listed)
  site
}

pub fn Job.new(listed: Lists, now: Current, either_slash: Bool) -> Job {
  proved require lists.has_plain_paths(listed)
  claim if succeeds {
    identical(result.listed, listed)
      and identical(result.now, now)
      and result.either_slash == either_slash
  }

  claim if succeeds and either_slash and result.doubts.is_empty() {
    promises.ends_are_clear(listed)
  }

  claim every circle: List<Text> {
    if chains.is_circle(listed.moves, circle) {
      fails Refusal { messages }
        and any message in messages { promises.shows(message.bytes, circle, listed.spellings) }
    }
  }

  other_forms = Forms(listed, now, either_slash)
  doubts = carry.doubts(listed, now) + other_forms.doubts
  carried = carry.into_lists(listed, now, other_forms.tied)
  site = checked_site(listed, carried, doubts)
  proof carry.knows_no_more(site, carried, listed, now)
  Job { listed, now, either_slash, site, spellings: carried.spellings, doubts, forms: other_forms }
}

pub data NewTable {
  text: Text,
  rule_count: Int,
  form_answers: List<(Text, Text?)>,  // each form that the site doesn't know, with where it's sent
  form_notices: List<Text>,           // a message for each form that's held back
}

pub fn Job.new_table(self) -> NewTable {
  claim promises.lists_are_obeyed(result.text.bytes, @listed)
  claim promises.links_are_kept(result.text.bytes, @listed, @now, @either_slash)
  claim if @either_slash { promises.forms_work(result.text.bytes, @listed, @now) }
  claim if @either_slash {
    promises.forms_work_or_are_named(result.text.bytes, @listed, result.form_notices)
  }

  (to_keep, form_ends) = (@forms.links_to_keep(@listed, @now), @forms.ends(@site))
  new = plan.rules_for(@site, to_keep, form_ends)
  text = redirects.table_text(new.rules)
  form_notices = @forms.notices(@listed, @site, new)

  prove every path: Text, next: Text {
    if lists.is_plain(path.bytes) and @now.sends(path, next) { lists.is_plain(next.bytes) }
  } by {
    redirects.stays_plain(@now.folders.rules, path.bytes)
  }

  prove forms.belong_together(text.bytes, new.rules, @site, @listed, @now)
  proof if @either_slash {
    forms.all_work(text.bytes, new.rules, @site, @listed, @now, form_ends, @forms, to_keep)
    forms.none_fails_silently(text.bytes, new.rules, @site, @listed, @now, @forms, form_notices)
  }

  form_answers =
    form_ends.keys().filter(form => not @site.knows(form)).map(form => (form, new.resolve(form)))
  NewTable { text, rule_count: new.rules.size, form_answers, form_notices }
}
