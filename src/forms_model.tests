// What `--either-slash` has to do to a table. It's written from NOTES.md's rules for that option,
// and has the old reader say what each table does.
import ./carry_model { expect_carried_over, last_stops, one_redirect }
import ./current { Current }
import ./job { table_after, with_either_slash }
import ./lists { Lists }
import ./old_module { OldModule }
import ./sample_sites
import ./sample_tables { resolve_slowly }

fn is_either(place: Str, end: Str) -> Bool {
  place == end or place == "{end}/" or "{place}/" == end
}

// A form that has to stay is its own `end`.
fn works_at_once(table_text: Str, form: Str, end: Str) -> Bool {
  next = one_redirect(table_text, form) else return form == end
  form != end and is_either(next, end) and one_redirect(table_text, next) is none
}

// The sample sites' paths have no dots.
fn form_of(page: Str) -> Text { page.strip_suffix("/") else "{page}/" }

// Where the other form of each listed page should end up, unless the lists name it.
fn wanted_ends(listed: Lists) -> Map<Text, Text> {
  named = listed.pages()
  Map.of(named.keys().filter(page => page != "/" and not named.has(form_of(page))), page => {
    form = form_of(page)
    (form, if listed.moves.has(page) { sample_sites.last_place(listed, page) } else { form })
  })
}

// The table takes a visitor from `start` to one of `places`, before any listed page.
fn leads_through(table_text: Str, listed: Lists, start: Str, places: [Text]) -> Bool {
  var at = "{start}"
  while not places.has(at) {
    if listed.pages().has(at) { return false }
    at = one_redirect(table_text, at) else return false
  }

  true
}

// One job, run without the option and with it.
type BothRuns {
  old_text: Text,
  now: Current,
  plain_text: Text,
  new_text: Text,
  notices: List<Text>,
  ends: Map<Text, Text>,       // where each form should end up
  held_back: Map<Text, Text>,  // those that don't
  tied: List<Text>,
  pages: List<Text>,      // the paths that are pages of their own
  drops_tied_rule: Bool,  // what was chosen for that rule's sake may go with it
}

fn BothRuns.new(old_text: Str, listed: Lists) -> BothRuns {
  (now, named, ends) = (current.read(old_text), listed.pages(), wanted_ends(listed))
  plain_text = table_after(old_text, listed)
  (new_text, notices) = with_either_slash(old_text, listed)
  tied = ends.keys().filter(
    form => one_redirect(old_text, form) is some(place)
      and one_redirect(old_text, form_of(form)) is some(page_place)
      and is_either(place, page_place)
  )
  carried = now.moves.keys().filter(from => not leads_through(old_text, listed, from, tied))
  pages = named.keys() + now.kept.keys() + last_stops(plain_text, carried)
  held_back = ends.filter((form, end) => not works_at_once(new_text, form, end))
  drops_tied_rule = carried.size < now.moves.size
    or tied.any(form => named.has(one_redirect(old_text, form) else form))
  BothRuns {
    old_text,
    now,
    plain_text,
    new_text,
    notices,
    ends,
    held_back,
    tied,
    pages,
    drops_tied_rule,
  }
}

fn BothRuns.expect_pages_unchanged(self) {
  expect OldModule.resolve_all(@new_text, @pages) == OldModule.resolve_all(@plain_text, @pages)
}

fn BothRuns.expect_held_back_named(self) {
  expect @notices.map(notice => "{notice.cut(' ').0}").sorted() == @held_back.keys().sorted()
}

// Only a page of its own, or an earlier link that has to end up elsewhere, excuses a form.
fn BothRuns.expect_held_back_excused(self) {
  for form, end in @held_back {
    expect not @tied.has(form)
    if @pages.has(form) { continue }
    var at = one_redirect(@old_text, form) else panic("{form} doesn't do what its page does")
    while one_redirect(@new_text, at) is some(next) {
      expect at != form
      at = next
    }

    expect at != form and (form == end or not is_either(at, end))
  }
}

fn BothRuns.expect_earlier_folders_stay(self, new: Current) {
  expect @now.folders.rules.all(
    rule => rule.target is none or resolve_slowly(new.folders.rules, rule.source) == rule.target
  )
}

fn BothRuns.expect_only_needed_page_rules(self, plain: Current, new: Current) {
  keeps = @ends
    .filter(
      (form, end) => form == end
        and not @held_back.has(form)
        and not works_at_once(@plain_text, form, end)
    )
    .keys()
  expect new.kept == plain.kept.union(Set.of(keeps))
  expect plain.moves.all((from, to) => new.moves.get(from) == to)
  expect new.moves.keys().is_sorted()

  // Under an earlier folder rule, the links to a form may need rules too.
  if @now.folders.rules.is_empty() {
    with_keeps = keeps.map(form => "page {form} keep\n").join("") + @plain_text
    needed = @ends.filter(
      (form, end) => not @pages.has(form)
        and @now.resolve(form) is none
        and not works_at_once(with_keeps, form, end)
    )
    expect new.moves.filter((from, _) => not plain.moves.has(from)) == needed
  }
}

// The table only gains page rules, unless the earlier folder rules had to stay as they were.
fn BothRuns.expect_smallest_change(self) {
  (plain, new) = (current.read(@plain_text), current.read(@new_text))
  if new.folders.rules == plain.folders.rules {
    @expect_only_needed_page_rules(plain, new)
  } else {
    @expect_earlier_folders_stay(new)
  }
}

pub fn expect_either_slash(old_text: Str, listed: Lists) {
  runs = BothRuns(old_text, listed)
  moved_forms = runs.ends.filter((form, end) => form != end).keys()
  expect_carried_over(old_text, listed, runs.new_text, moved_forms, runs.tied)
  runs.expect_pages_unchanged()
  runs.expect_held_back_named()
  runs.expect_held_back_excused()
  if not runs.drops_tied_rule { runs.expect_smallest_change() }
}
