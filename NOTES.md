# Notes

## Open questions
- **What is the private format?** SPEC.md only says that it uses the first match. We made one up, with `page` and `folder` rules and `keep` for exceptions. legacy/redirect_table.py defines it.
- **How many rules does it hold?** SPEC.md says "few" and gives no number. So the table is made as short as it can be, and there's no limit unless `--max-rules` gives one.
- **Is the list of live pages complete?** We assume so. A path that's on neither list, such as a picture, moves with its folder.
- **Can one page have two spellings?** We assume not. Paths are compared exactly, so `/Blog`, `/blog` and `/blog/` are three pages, and `/café` isn't `/caf%C3%A9`.
- **Can a page move to another host, or have a query?** SPEC.md speaks only of paths, so both are refused.

## Rules that must always hold
1. Every listed old path reaches its final destination in one redirect.
2. A page listed as still live is never redirected.
3. A circle of moves is refused, with each path in the circle shown.
4. No visitor is redirected forever, even from a path that's on neither list.
5. No table is written until the old reader has given the right answer for every known path.
6. A run that fails leaves the table that I already had as it was.
