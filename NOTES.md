# Notes

## Open questions
- **What is the private format?** SPEC.md only says that it uses the first match. We made one up, with `page` and `folder` rules and `keep` for exceptions. legacy/redirect_table.py defines it.
- **How many rules does it hold?** SPEC.md says "few" and gives no number. So we keep the table short, and there's no limit unless `--max-rules` gives one.
- **Is the list of live pages complete?** We assume so. A path that's on neither list, such as a picture, moves with its folder. An empty list is accepted.
- **Can one page have two spellings?** We assume not. Paths are compared exactly, so `/Blog`, `/blog` and `/blog/` are three pages, and `/café` isn't `/caf%C3%A9`. Browsers send the second of those. So if the server doesn't decode it, a live `/blog/café` is still redirected by a rule for `/blog/`. So is `/blog/`, if only `/blog` is listed as live.
- **May a path have a joiner or an emoji's variation selector?** Persian words often have U+200C, and ❤️ has U+FE0F. They're refused as invisible, so such a path has to be listed percent-encoded.
- **Can a page move to another host, or have a query?** SPEC.md speaks only of paths, so both are refused.

## Rules that must always hold
1. Every listed old path reaches its final destination in one redirect.
2. A page listed as still live is never redirected.
3. A circle of moves is refused, with each path in the circle shown.
4. No visitor is redirected forever, even from a path that's on neither list.
5. No table is written until the old reader has given the right answer for every known path.
6. A run that's refused leaves the table in `--out` as it was, and a crash never leaves half of one.

## Other rules
- A final destination is treated as live, whether or not it's listed.
- A page that's listed as both moved and live is refused, even in the middle of a chain.
- An old path with two different new paths is refused, even if they end at the same page. A repeated line is fine.
- A page that moves to itself is a circle of one.
- Every wrong line is reported in one run. Once there are none, so is every circle, and every page that's both moved and live.
- A line ends with LF or CR LF. One that has any other line break inside it is refused, even if it's a comment. Those are a lone CR, a vertical tab, a form feed, U+0085, U+2028 and U+2029.
- A path starts with `/`. It can't have `?`, `#`, `//`, a backslash, a `.` or `..` part, or an invisible character.
- A folder gets a redirect only if that makes the table shorter. Where `keep` for a whole subfolder costs no more than `keep` for its pages, the subfolder gets it.
- The root folder gets a rule only if the home page, `/`, is listed as moving to the same target.
- To rule out loops, no folder rule leads into a folder that's itself redirected. So where pages both enter and leave a folder, either that folder or those that lead into it get narrower rules instead, whichever takes fewer. On a tie, that folder keeps its rule.
- `folder /blog/` doesn't match `/blog`, which needs a move of its own.
- Page rules come first, sorted by path, and then folder rules, deepest first. The order of the lists' lines makes no difference.
- `--out` can't name either list.
