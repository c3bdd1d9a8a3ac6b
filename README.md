# Site Move Redirect Writer
When a website's pages move, the links to their old paths have to be redirected. Our support staff get lists of hundreds of moved pages, but the company's redirect table holds few rules. `redirects` turns such a list into a short table. It gives one rule to a folder whose pages moved together, and it leaves the pages that are still live alone.

It replaces the writer in legacy/redirect_table.py, which gave every page a rule. That Python module also has the *old reader*, which still serves the table, and it describes the table's format.

## Writing a table
Build the program with `stet release -o out/redirects`, which needs Python 3.11 and a C compiler. To install it elsewhere, copy the whole of out/.

It takes two UTF-8 files. The first has an old path and a new path on each line, and the second has the pages that are still live.

```sh
cat > moves.txt <<END
/blog/a /news/a
/blog/b /news/b
/blog/2020/c /news/2020/c
/contact /reach-us
/reach-us /help/contact
END
echo /blog/about > live.txt
out/redirects moves.txt live.txt
```

That prints the table:

```text
page /blog/about keep
page /contact /help/contact
page /reach-us /help/contact
folder /blog/ /news/
```

The first rule that matches a path decides, and `keep` means no redirect. /contact moved twice, so it goes straight to its final destination.

- **A path that's on neither list moves with its folder.** So list everything that has to stay, including pictures and downloads.
- `/blog`, `/blog/` and `/Blog` are three pages, so list each one that visitors use.
- You can type `/café` or `/caf%C3%A9`. They're one page, and the table spells it the second way, as a browser does.
- Blank lines and lines that start with # are ignored. A file with only blank lines is refused, since a failed export leaves one. If it's meant to be empty, give it a comment, such as `# none`.

The program exits with 1 if it refuses the job, as it does when the moves go in a circle. It exits with 2 for a wrong argument or a file that can't be read, 3 if the table can't be written, and 4 if the old reader disagrees with the table.

## Options
`--out FILE` saves the table in a file, which can't be one of the lists. `--max-rules N` refuses a table that's longer than your server holds.

### `--current TABLE`, when the site moves again
Give this option the table that the site uses now, and the new table will serve its redirects too. This saves the table from above, and then moves /news/ to /press/:

```sh
out/redirects moves.txt live.txt --out table.txt
cat > moves.txt <<END
/news/a /press/a
/news/b /press/b
/news/2020/c /press/2020/c
/news/d /story
END
out/redirects moves.txt live.txt --current table.txt --out table.txt
cat table.txt
```

Links to /blog/ still work:

```text
page /blog/about keep
page /blog/d /story
page /contact /help/contact
page /news/d /story
page /reach-us /help/contact
folder /blog/ /press/
folder /news/ /press/
```

Where the lists and the table disagree, the lists win. If a move ends at a page that the table redirects, list that page as live, or the run is refused. So to move a folder back, list its pages as live at their first paths.

### `--either-slash`, if the site answers both /about and /about/
Each of those paths is the *other form* of the other. With this option, a listed page's other form moves or stays with the page.

```sh
echo /about /about-us > moves.txt
out/redirects moves.txt live.txt --either-slash
```

That prints a rule for each form:

```text
page /about /about-us
page /about/ /about-us
```

If you list the other form yourself, it does what you say. If the current table has a separate use for it, it's left alone, and a message tells you so. The moves `/old /team/` and `/team /people` don't say whether /team/ is a new page, so they're refused until you list it as live.

## Limits
Hundreds of moves usually take a tenth of a second, and 100,000 take a few seconds. But **runs can take minutes once many folders have merged into one.** After 240 did, one more move with 12,000 live pages takes two or three minutes and adds 241 rules. Moving 360 posts back into 120 date folders hadn't finished after 200 seconds.

**The table isn't always the shortest possible.** It gets long in these cases:
- A blog's posts leave their year folders while the year pages stay behind, and the blog later moves again.
- One of a folder's names is inside another, as when /docs/v1/ became /docs/, and the folder moves again.
- A new section opens inside a redirected folder, as /de/ does after the whole site moved to /en/. Adding a rule like `folder /de/ keep` to the current table by hand mends that.

**These happen with no message:**
- A file that was cut short is accepted.
- A `keep` that isn't needed yet is dropped.
- `--out` without `--current` replaces the earlier redirects, and only the last `--current` counts.
- A rule typed with an accent hides a later one that has the same path in escapes.
- Commas and stars pass as parts of paths.
- If two runs update a table at once, the later save loses the other's moves.

A page can't move to another host, or to a path with `?` or `#`. So a current rule that leads to `/help#faq` is refused.

## What's proved
These hold for lists of any length, with any options. src/promises.stet states the rules for a table, and src/main.stet claims them of whatever it writes.
- Reading the files loses no line of the lists and makes no path up. The current table is taken to mean what its first matching line says. A path is only changed to the browser's spelling.
- The old reader can read the new table.
- Every listed old path reaches its final destination in one redirect, and isn't redirected from there.
- A page listed as live is never redirected.
- No path, listed or not, is redirected forever.
- A circle of listed moves is refused with exit code 1, and each of its paths is shown. If a file can't be read or a list has a wrong line, you hear of that first.
- The checks of the lists catch every malformed line, old path with two new ones, circle, and page that's both moved and live. They never report one that isn't there.
- No table is written if one of the files has only blank lines.
- A run writes at most one table, only where you asked, and no other file. A run that's refused doesn't touch `--out`.
- With `--either-slash`, a listed page's other form does what the page does, though it may arrive with or without a last slash. The exceptions are the forms that you list, or that a message names.
- With `--either-slash`, no table is written if a final destination is an old path's other form, unless it's listed as live or is that path's own destination.

## What's checked on every run
It's proved that no table is written unless it passes these checks.
- The old reader gives the right answer for each old path, final destination and live page.
- No earlier link is lost. A path that the current table redirects ends up in the same place as its old destination, unless the lists name it. With `--either-slash`, that leaves out a listed page's other form, if the table sent both to the same place.
- With `--either-slash`, an unlisted form only fails to work if the current table has a separate use for it.

## What's only tested
- That good lists get a table at all, without a hang, a panic or a needless refusal.
- That the table is short, which folders get rules, the order of the rules, and that running the same lists again doesn't make it longer.
- That the real old reader agrees with src/reader_model.stet, the model of it that the proofs are about. No real browser is asked how it spells a path.
- That `--out` saves the table's text, survives a crash and can't name a list, and that `--max-rules` works.
- Which paths are allowed, which lines of the current table are wrong, and the other messages and exit codes.
- With `--current`, that an earlier link and its old destination end up at the right page, how many redirects that takes, and that whatever has `keep` stays.
- That the old reader is also asked about the current table's pages and the other forms.
- The smaller rules in NOTES.md.

## Changing the program
src/main.stet reads the files and writes the table. src/job.stet does everything in between, so start there. A module's tests are beside it, the whole command's are in src/command/ by subject, and test/ has scripts that run the built program on large inputs.

Run `stet test` as you work, and `stet prove --thorough` and `stet test --thorough --scripts` when you're done.
