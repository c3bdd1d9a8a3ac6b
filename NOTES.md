# Notes
These notes and the code use a few words of our own.
- A *known path* is an old path, a final destination or a live page, whether it's listed or carried over from the current table.
- An *old name* of a page or a folder is a path that one of the current table's folder rules sends straight to it. After `folder /blog/ /news/`, /blog/d is an old name of /news/d.
- A listed move is *already made* if the current table sends its old path straight to its final destination. The browser's spellings are compared, so /café is /caf%C3%A9, but /story isn't /story/, even with `--either-slash`.
- With `--either-slash`, a *form* is a listed page's path with its last slash taken off, or one put on. It's *tied* if the lists don't name it, and one redirect of the current table takes both it and its page to the same place, with or without a last slash.

## Rules that must always hold
1. When a browser asks for a listed old path, it reaches its final destination in one redirect.
2. When a browser asks for a page listed as still live, it's never redirected.
3. A circle of moves is refused, with each path in the circle shown.
4. No visitor is redirected forever, even from a path that's on neither list.
5. No table is written until the old reader has given the right answer for every known path.
6. A run that's refused leaves the table in `--out` as it was, and a crash never leaves half of one, even if it's also the current table.
7. The table is the same whichever of a page's spellings each line uses.
8. An empty file never produces a table or replaces one.
9. No earlier link is lost: unless the lists name it or it's a tied form, any path that the current table redirects ends up where its old destination now ends up. Links that probably never existed count too, such as /docs/v1/v1/x under `folder /docs/v1/ /docs/`.
10. With `--either-slash`, a link to a listed old path, final destination or live page works with or without its last slash, unless the lists or a message name that form. `/` has no other form, and nor has a path whose last part has a typed dot, such as /guide.pdf.
11. Running the same lists and options again on the table that they gave never makes it longer, apart from the rule for a form that the first run named as held back.

## Other rules
### Paths and lists
- A path starts with `/`. It can't have `//`, a backslash, a `.` or `..` part, or an invisible character. U+200C and emoji selectors count as invisible, but can be typed as escapes, such as `%E2%80%8C`.
- The browser's spelling writes each character outside ASCII, and each of `"`, `<`, `>`, `{`, `}` and the backtick, as its UTF-8 bytes, each as % and two upper-case hex digits. Everything else stays as typed, including `%`, `^`, `|` and escapes. So `/caf%c3%a9` is another page, and so is `/café` with a combining accent.
- Spaces or a tab separate a move's paths. A line ends with LF or CR LF, and is refused if it has a lone CR, a vertical tab, a form feed, U+0085, U+2028 or U+2029 inside it, even in a comment.
- A final destination is treated as live. A page that's both moved and listed as live is refused, even in the middle of a chain.
- An old path with two different new paths is refused, even if they end at the same page, but a repeated line is fine. A page that moves to itself is a circle of one.
- Every wrong line and empty file is reported in one run. Once the lists have no wrong line, so is everything else that's wrong with them. What depends on the current table waits until that has none.
- A message names a path as a list spells it. For a page with several spellings, that's the one on the wrong line, or else the last that isn't the browser's.
- The last message counts carried paths as it does listed ones, and forms as known paths but not as moves.

### The table
- legacy/redirect_table.py defines the format, in which `folder /blog/` doesn't match `/blog`. There's no limit on a table's rules, unless `--max-rules` gives one, which counts every rule of the new table.
- Page rules come first, sorted by the browser's spelling, and then folder rules, deepest first. The order of the lists' lines makes no difference. A table with no rules is the one line `# none`.
- A folder gets a redirect only if that makes the whole table shorter, counting the exceptions that it and its old names then need. Where `keep` for a whole subfolder costs no more than `keep` for its pages, the subfolder gets it.
- The root folder gets a rule only if the home page, `/`, moves to the same target, or the current table has a rule for the root.
- No folder rule leads into a folder that's itself redirected. So where pages both enter and leave a folder, either that folder or those that lead into it get narrower rules, whichever takes fewer. On a tie, that folder keeps its rule.

### With `--current`
- The table is read as the lists are, but a rule needs just one space between its fields. Its rules may be in any order, and one that an earlier rule hides is only wrong if it's malformed or has a flawed path.
- A folder rule that leads to a folder which the table's folder rules redirect is a wrong line, as the first of `folder /a/ /b/` and `folder /b/ /c/` is.
- A page rule counts as a move, and a page with `keep` as live, unless the lists name that page. So a circle that the lists don't break is refused.
- A live page that the table redirected is named once the new table is written, with the place that one redirect sent it to.
- A listed page's old names reach its final destination in one redirect, unless its move is already made. Then they only get a rule if their link would be lost, even if a page rule led to one. Other paths that a folder rule redirected may take more redirects.
- A folder that the table redirects only goes where its old destination goes. Listed pages that go somewhere else from there get page rules, however many they are. So do pages that move into it, unless the folder is moving back.
- A folder with `keep` stays, unless the pages that moved from inside it would earn it a rule by themselves.
- When a whole folder moves again, its old names get a rule to the new place too. When it moves back, its earlier rule goes, as does any rule that's no longer needed. A subfolder's old name gets a rule to the same place only if that makes the table shorter.
- Where one of a folder's names is inside another, moving it again takes an extra rule. After / has moved to /en/ and that to /de/, `folder /de/de/ /de/` keeps the links to /de/x, which went to /en/de/x.
- If we find no such rules that keep every link, the earlier rule and its target stay as they are, and the pages get page rules. That happens if the extra rule's folder has a live page, or if a folder moves up a level while such a rule leads into it. Deleting that rule from the current table gives the short table.
- If the current table already sends every known path to the right place at once, and the new one would be longer, the current folder rules stay unless others give a shorter table, counting the forms' rules.
- A table that grew from reruns of an older release doesn't shrink, since `folder /en/en/ /` can't be told from a rule that staff need.

### With `--either-slash`
- Every listed page has a form, even in the middle of a chain. A path that was only carried over has none.
- A form gets a page rule only if it needs one, and that spells the destination as the lists do. A folder rule is enough if it takes the form to its page's destination, with or without a last slash, and the visitor stays there.
- A tied form does what the lists say of its page. If one of the current table's page rules leads to it, it's carried over with that rule, and goes to just its page's destination, even where that takes a rule of its own.
- Any other form that the current table redirects ends up where its old destination does. If that's its page's final destination, with or without a last slash, it takes one redirect. A live page's form stays if that destination now leads back to it.
- An old path's form that isn't tied stays if the current table keeps it with a page rule, or a page rule ends at it. So after `page /about keep` and `page /about/ keep`, the move `/about /company` leaves /about/ where it is.
- A form that those last two rules keep from doing what its page does is *held back*. It's named once the table is written, in the browser's spelling.
- An earlier link gets a page rule if a form's rule would part it from its old destination. After `folder /blog/ /news/`, when /news/ moves to /press/ and /news/d to /story, both /news/d/ and /blog/d/ go to /story.
- Forms have no other say in which folders get rules, unless we find no such page rules. Then all the earlier folder rules and their targets stay as they are.
