# Notes

## Open questions
- **What is the private format?** SPEC.md only says that it uses the first match. We made one up, with `page` and `folder` rules and `keep` for exceptions. legacy/redirect_table.py defines it.
- **How many rules does it hold?** SPEC.md says "few" and gives no number. So we keep the table short, and there's no limit unless `--max-rules` gives one.
- **Is the list of live pages complete?** We assume so. A path that's on neither list, such as a picture, moves with its folder. An export that was only cut short can't be told from a whole one.
- **Can a page move to another host, or have a query?** SPEC.md speaks only of paths, so both are refused.
- **When is a final destination "spelled the same", so that its move is already made?** We compare the browser's spellings, as rule 7 needs, so /café is /caf%C3%A9. But /story isn't /story/, even with `--either-slash`.
- **Should a table shrink if reruns once made it grow?** We assume not, since `folder /en/en/ /` can't be told from a rule that staff need. It stays as long as it is, until they delete those rules or go back to the table from before.

## Rules that must always hold
1. When a browser asks for a listed old path, it reaches its final destination in one redirect.
2. When a browser asks for a page listed as still live, it's never redirected.
3. A circle of moves is refused, with each path in the circle shown.
4. No visitor is redirected forever, even from a path that's on neither list.
5. No table is written until the old reader has given the right answer for every known path.
6. A run that's refused leaves the table in `--out` as it was, and a crash never leaves half of one.
7. The table is the same whichever of a page's spellings each line uses.
8. An empty file never produces a table or replaces one.
9. No earlier link is lost: unless the lists name it, any path that the current table redirects ends up where its old destination now ends up. Links that probably never existed count too, such as /docs/v1/v1/x under `folder /docs/v1/ /docs/`. The one exception is with `--either-slash`: a form that the table sends to the same place as its listed page does what the lists say of that page.
10. With `--either-slash`, a link to a listed old path, final destination or live page works with or without its last slash, unless the lists or a message name that form. `/` and paths like /guide.pdf have no other form.
11. Running the same lists and options again on the table that they gave never makes it longer, apart from the rule for a form that the first run named as held back.

Rules 1 to 8 hold whatever the current table says, and also when `--out` names it.

## Other rules
- Two spellings of a page count as one in chains, circles, folders, repeated lines, the counts, and a page that's both moved and live.
- A message names a path as a list spells it. For a page with several spellings, that's the one on the wrong line, or else the last that isn't the browser's.
- `/blog` and `/blog/` are two pages, as are `/Blog` and `/blog`.
- A final destination is treated as live, whether or not it's listed.
- A page that's listed as both moved and live is refused, even in the middle of a chain.
- An old path with two different new paths is refused, even if they end at the same page. A repeated line is fine.
- A page that moves to itself, in either spelling, is a circle of one.
- Every wrong line is reported in one run. Once there are none, so is every circle, and every page that's both moved and live. An empty list is reported along with either.
- A line ends with LF or CR LF. One that has any other line break inside it is refused, even if it's a comment. Those are a lone CR, a vertical tab, a form feed, U+0085, U+2028 and U+2029.
- A path starts with `/`. It can't have `?`, `#`, `//`, a backslash, a `.` or `..` part, or an invisible character.
- U+200C and emoji selectors count as invisible. Staff can type just that character as escapes, such as `%E2%80%8C`.
- A folder gets a redirect only if that makes the table shorter. Where `keep` for a whole subfolder costs no more than `keep` for its pages, the subfolder gets it.
- The root folder gets a rule only if the home page, `/`, moves to the same target, or the current table has a rule for the root.
- To rule out loops, no folder rule leads into a folder that's itself redirected. So where pages both enter and leave a folder, either that folder or those that lead into it get narrower rules instead, whichever takes fewer. On a tie, that folder keeps its rule. Such a table needn't be the shortest possible.
- `folder /blog/` doesn't match `/blog`, which needs a move of its own, or `--either-slash` and a move for `/blog/`.
- Page rules come first, sorted by the browser's spelling, and then folder rules, deepest first. The order of the lists' lines makes no difference.
- `--out` can't name either list.
- A table with no rules is written as the one line `# none`, which `--current` accepts.

## Other rules with `--current`
- The table's paths have the lists' spelling and flaws, and its blank lines, comments and line endings are the lists' too. A rule needs just one space between its fields, as the old reader does.
- A rule that an earlier one hides has no effect, so it's only a wrong line if it's malformed or has a flaw.
- The table's wrong lines are reported along with whatever is wrong with the lists. Once it has none, so are its circles, and each final destination that it redirects.
- A page rule counts as a move, and a page with `keep` as live, unless the lists name that page. The rule's final destination is treated as live.
- A path that a folder rule sent straight to a listed page reaches that page's final destination in one redirect, unless the page's move is already made. Then it only gets a rule if its link would be lost, even if a page rule led to it. Other paths that a folder rule redirected may take more.
- If the current table already sends every known path to the right place at once, and the new one would be longer, the current folder rules stay unless others give a shorter table. The forms' rules count in that.
- A folder that the table redirects only goes where its old destination goes. Listed pages that go somewhere else from there get page rules, however many they are. So do pages that move into it, unless the folder is moving back.
- When a subfolder has a rule, each of its old names gets one to the same place if that makes the table shorter, counting the exceptions that it has to repeat. On a tie it gets none.
- A folder with `keep` stays, unless the pages that moved from inside it would earn it a rule by themselves.
- When a whole folder moves again, both of its old names get a rule to the new one. When it moves back, its earlier rule goes. So does any exception that's no longer needed.
- A folder that the table leads to only moves if that makes the whole table shorter, counting the exceptions that its old names then need.
- Where one of a folder's names is inside another, moving it again takes an extra rule. After / has moved to /en/ and that to /de/, `folder /de/de/ /de/` keeps the links to /de/x, which went to /en/de/x. After /docs/v1/ has moved to /docs/ and that to /help/, `folder /help/v1/ /help/` keeps those to /docs/v1/v1/x.
- If we find no such rules that keep every link, the earlier rule and its target stay as they are, and the pages get page rules. That happens if the extra rule's folder has a live page, or if a folder moves up a level while a rule such as `folder /de/de/ /de/` leads into it. Deleting that rule from the current table gives the short table.
- A live page that the table redirected is named only when a table is written, with the place that one redirect sent it to.
- The counts in the last message include the paths that were carried over.

## Other rules with `--either-slash`
- Each old path in the list of moves has an other form, even in the middle of a chain. Only a typed dot counts as a dot, so `/a%2Eb` gains a slash.
- Forms have no say in which folders get rules, except to keep the current ones when nothing has moved. But a form that one of the current table's page rules leads to is carried over with that rule, as any other step would be. If it follows its page, it does so to just that page's destination, even where that takes a rule of its own.
- A move that ends at another old path's form is reported along with any circles.
- A folder rule is only enough for a form if the visitor stays where it leads. So /blog/a/ does get a rule if /news/a/ is itself redirected.
- The current table sends a page and its form to the same place if it redirects both, and one redirect takes them there. So a form is held back, and named, if the two only meet after more redirects, or if the table keeps both. After `page /about keep` and `page /about/ keep`, the move `/about /company` leaves /about/ where it is.
- If the current table redirects a form apart from its page, the form ends up where its old destination does. If that's the old path's final destination, with or without a last slash, it gets there in one redirect. A live page's form stays if that destination now leads back to it.
- If a form's rule would part an earlier link from its old destination, that link gets a page rule too. After `folder /blog/ /news/`, when /news/ moves to /press/ and /news/d to /story, both /news/d/ and /blog/d/ go to /story. If /news/about is live, /blog/about/ goes to /news/about/.
- If we find no such rules, all the earlier folder rules and their targets stay as they are, and the pages get page rules. That's rare, and we've only seen it where one of a folder's names is inside another.
- A form that the current table holds back is named only when a table is written, and in the browser's spelling.
- The last message counts the forms as known paths, but not as moves.
