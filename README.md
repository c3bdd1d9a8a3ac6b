# Site Move Redirect Writer
`redirects` turns a long list of moved pages into a short redirect table that leaves the surviving pages alone. It collapses chains of moves, gives one rule to each folder that moved together, and tests every known path through the old Python reader before it writes anything.

## Running it
Build it with `stet release -o out/redirects`, which needs Python 3.11 and a C compiler. Ship the whole of out/.

    cat > moves.txt <<END
    /blog/a /news/a
    /blog/b /news/b
    /blog/2020/c /news/2020/c
    /contact /reach-us
    /reach-us /help/contact
    END
    echo /blog/about > live.txt
    out/redirects moves.txt live.txt

That prints this table, in which the first match decides and `keep` means no redirect:

    page /blog/about keep
    page /contact /help/contact
    page /reach-us /help/contact
    folder /blog/ /news/

- The lists are UTF-8 text. Spaces or a tab separate the two paths of a move. Blank lines, and lines that start with #, are ignored.
- **A path that's on neither list moves with its folder.** So list everything that has to stay, including pictures and downloads.
- **List each form of a path that visitors use.** `/blog`, `/blog/` and `/Blog` are three pages. For the last slash, `--either-slash` does that for you.
- A path stands for what a browser sends for it, and the table uses only that spelling, since the server doesn't decode paths. Each character outside ASCII, and each of `"`, `<`, `>`, `{`, `}` and the backtick, becomes its UTF-8 bytes, each as % and two upper-case hex digits. So `/café` and `/caf%C3%A9` are one page.
- Everything else stays as typed, including `%`, `^`, `|` and escapes. So `/caf%c3%a9` is another page, and so is `/café` typed as an e and a combining accent. List those too if visitors use them.
- A list that's empty or has only blank lines is refused, since a failed export leaves one. If it's meant to be empty, give it a comment, such as `# none`.
- `--out FILE` saves the table, and leaves the old one in place if the run is refused. `--max-rules N` refuses a table that's longer than your server holds.
- A table with no rules is written as the one line `# none`.
- It exits with 1 if the lists are refused, 2 for a wrong argument or a list that can't be read, 3 if the table can't be written, and 4 if the old reader disagrees with the table.
- Hundreds of moves take a tenth of a second, and 100,000 that need 200 rules take 2 seconds. The old reader tries each rule on each path, so a table of 20,000 rules takes half a minute.

## Moving again
Give `--current` the table that the site uses now. The new table replaces it, and serves both its redirects and the lists. If the table above was saved as table.txt:

    cat > moves.txt <<END
    /news/a /press/a
    /news/b /press/b
    /news/2020/c /press/2020/c
    /news/d /story
    END
    out/redirects moves.txt live.txt --current table.txt --out table.txt

That leaves this in table.txt, so links to /blog/ still work:

    page /blog/about keep
    page /blog/d /story
    page /contact /help/contact
    page /news/d /story
    page /reach-us /help/contact
    folder /blog/ /press/
    folder /news/ /press/

- The table's rules may be in any order, and the first match decides. Its paths are read as listed ones are. If it's empty or can't be read, it's refused as such a list is.
- **A folder rule can't lead to a folder that the table's folder rules redirect.** With `folder /a/ /b/` and `folder /b/ /c/`, the first is a wrong line, so change it to `folder /a/ /c/`. The tables that `redirects` writes never have such a rule.
- **The lists come first.** A listed old path goes where they say. A live page stays, and if the table redirected it, it's named on standard error with where it used to go.
- **If a move ends at a page that the table redirects, list that page as live,** or the run is refused. So to move a folder back, list its pages as live under their first names.
- Any other path that the table redirects ends up where its old destination now does. That takes one redirect if it had a page rule or was sent straight to a listed page, and otherwise may take more. A circle that the lists don't break is refused.
- **You can run the same lists again on their own table,** and it gets no longer. A listed move is already made if the table sends its old path straight to its final destination. A path that a folder rule sends to that old path still ends up in the right place, but gets no rule to save it a redirect. A line that you add or correct gets its rules under each old name.
- A page with `keep` counts as live. A folder with `keep` stays, unless it goes along with pages that moved from inside it.
- If a subfolder moves again, its old names follow it where that's shorter. So after `folder /blog/ /news/`, moving /news/2020/ to /archive/ also adds `folder /blog/2020/ /archive/`.
- `--max-rules` counts the whole new table.
- Update a table from one run at a time. If two runs read it at once, the later save loses the other's moves.
- 50,000 moves on top of a table of 200 rules take 8 seconds. The old reader is asked about the listed pages under each of their old names, so 360 moves out of a folder that 120 rules lead to take 5 seconds. Running the list that gave those 120 rules again takes a second.

## With or without the last slash
If your site answers both /about and /about/, add `--either-slash`. Each listed page then has an other form. An old path's goes to the same final destination, and a live page's or a final destination's stays. So the moves `/about /about-us` and `/team/ /people/` give:

    page /about /about-us
    page /about/ /about-us
    page /team /people/
    page /team/ /people/

- A path that ends with a slash loses it, and any other gains one. `/` has no other form, and nor has a path whose last part has a dot, such as /guide.pdf.
- A form gets no rule if the table already takes it to that destination, with or without a last slash. So `folder /blog/ /news/` is enough for /blog/a/ when /blog/a moves to /news/a. A form that stays gets `keep` only if it would otherwise be redirected.
- **A form that the lists name does what they say.** If /about/ is live, is a destination or has a move of its own, the option leaves it alone.
- **If a move ends at another old path's form, list that destination as live,** or the run is refused. The moves `/old /team/` and `/team /people` don't say whether /team/ is a new page. A page may move to its own form, as in `/about /about/`.
- **A form that went with its page still does.** If the current table redirects both to the same place, with or without a last slash, the form does what the lists now say of the page. Earlier links to it end up where it does.
- **Otherwise the current table's links and pages come before a form.** If that table sends a form somewhere else, the form is left alone and named on standard error. So is an old path's form that it keeps with a page rule, or that a page rule ends at. To overrule the table, list the form as moved or live.
- Paths that `--current` carries over have no other form, but an earlier link to a form may get a rule so that it isn't lost.
- A form that was named as held back may get its rule if you run the lists again, since the new table may have no use for it.
- `--max-rules` counts the forms' rules.
- There are twice as many paths to test, so 100,000 moves take 7 seconds.

legacy/redirect_table.py is the old module, and describes the format. NOTES.md has the open questions and the smaller rules.

## What's proved
These hold for lists of any length, with or without `--current` and `--either-slash`. They cover everything from the text of the files that you name to the text of the table.
- Reading the lists loses no line, makes no path up, and changes a path only to the browser's spelling.
- The current table is taken to mean what it says: each path goes where its first matching line sends it, in the browser's spelling.
- The old reader can read the new table.
- Every listed old path reaches the end of its chain in one redirect, and isn't redirected from there.
- A page listed as live is never redirected.
- With `--either-slash`, each listed page's other form works, unless the lists name that form or the run prints a message that starts with it. An old path's form takes one redirect to its final destination, with or without a last slash, and isn't redirected from there. Any other page's form isn't redirected.
- With `--either-slash`, no table is written if a final destination is an old path's other form, unless it's listed as live or is that path's own destination.
- No path, listed or not, is redirected forever.
- A circle of listed moves is refused: the run exits with 1, writes no table, and names each circle's paths as the lists spell them. If a file can't be read or a list has a wrong line, you hear of that first, and of the circles once it's mended.
- No table is written if either list, or the current table, is empty or has only blank lines.
- The checks of the lists always catch a malformed line, an old path with two new ones, a circle, and a page that's both moved and live. They never report one that isn't there. With `--current`, the last two checks include the moves that were carried over.
- A run writes at most one table, only where you asked, and no other file. A run that's refused doesn't touch `--out`.

src/promises.stet states the rules for a table, src/main.stet claims them of whatever it writes, and src/browser.stet states what a browser sends.

## Where the proofs stop
- **At the exact path.** A rule about a listed path covers just what a browser sends for that path. So listing /blog/about as live doesn't protect /blog/About, or /blog/about/ without `--either-slash`. Like any unlisted path, those move with their folder.
- **At the Python.** The proofs are about src/reader_model.stet, a model of the old reader. That the real one agrees with it is only tested, and checked for the known paths on every run.
- **At the browser.** Which characters it escapes is taken from the rule above, and no real browser is asked.
- **At the save.** The printed text is proved to be the table. For `--out`, the one line that passes the table to the saving function is only tested, as is surviving a crash or a failing disk.
- **At which paths are allowed.** An accepted path is proved to start with a slash, and to have no space, line break, backslash or `//`. It's only tested that a path is refused for the other flaws in NOTES.md, and for nothing else.
- **At getting a table at all.** The proofs say that any table that's written keeps the rules above. It's only tested that good lists and a good current table do get one, without a hang, a panic or some other refusal.

## What's checked on every run
The old reader resolves each old path, final destination and live page from the table's own text. It's proved that no table is written unless all of its answers were right. With `--current`, it's also asked about the table's pages and their final destinations, and the paths that it sent straight to a listed page, unless that page's move is already made. With `--either-slash`, it's asked about each form. It isn't asked about other paths.

**No earlier link is lost:** unless the lists name it, any path that the current table redirects ends up where its old destination now ends up. With `--either-slash`, that leaves out a form which the table sends to the same place as its listed page, but not the links to that form. src/links.stet checks this of each new table. It's proved that the check covers every path with no space or line break, listed anywhere or not, and that no table is written unless it passes. The check only says that the link and its old destination end up together. It's only tested that they end up at the right page, where the lists don't name that destination.

**With `--either-slash`, only the current table holds a form back.** src/plan.stet checks this of each new table, and it's proved that no table is written unless each form works, apart from these:
- One that the lists name.
- One that the current table redirects, unless it sends the page to the same place.
- An old path's form that the current table keeps with a page rule, or reaches from one, with the same exception.

## What's only tested
- That the table's text is the same whichever spelling each line uses, and that it has only the browser's.
- That every wrong line is reported, with its number, and that no circle is reported twice.
- The messages, apart from a circle's paths and a form's name, and the exit codes, apart from a circle's. That includes those for an empty list.
- `--max-rules`, and that `--out` can't name one of the lists.
- That the root folder only gets a rule if the home page moved, and the order of the rules.
- That the table is short. It isn't always the shortest possible where pages both enter and leave a folder. With `--current` it can be far longer, in the cases that NOTES.md gives.
- With `--current`: which lines of the table are wrong, that its circles and doubtful destinations are refused, and the messages about live pages. That carried pages and the old names of listed pages take one redirect, unless the page's move is already made, that they're all among the paths that the old reader is asked about, and that pages and folders with `keep` stay. That the old names of a folder or a subfolder follow it when it moves again, and that rules which aren't needed go. That a second move takes seconds.
- That running the same lists and options again never makes their table longer, apart from a held-back form's rule. Which moves are already made, and that their old names get no needless rule.
- With `--either-slash`: that the table only gains the page rules that it needs, that those spell the destination as the lists do, that each form is among the paths that the old reader is asked about, and the rest of the messages. That a destination is only refused for being a form as described above, and that each such pair is named. That a form which the current table redirects takes one redirect to its old path's destination wherever that loses no link. That without the option, no form gets a rule.
- That a table with no rules is `# none`.
- The Python module.
