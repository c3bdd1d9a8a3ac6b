# Site Move Redirect Writer
`redirects` turns a long list of moved pages into a short redirect table that leaves the surviving pages alone. It collapses chains of moves, gives one rule to each folder that moved together, and tests every known path through the old Python reader before it writes anything.

## Running it
Build it with `stet release -o out/redirects`, which needs Python 3.11 and a C compiler. Ship the whole of out/.

    cat > moves.txt <<END
    /blog/a /news/a
    /blog/b /news/b
    /blog/2020/c /news/2020/c
    /contact /reach-us
    /reach-us /help/contact
    END
    echo /blog/about > live.txt
    out/redirects moves.txt live.txt

That prints this table, in which the first match decides and `keep` means no redirect:

    page /blog/about keep
    page /contact /help/contact
    page /reach-us /help/contact
    folder /blog/ /news/

- The lists are UTF-8 text. Spaces or a tab separate the two paths of a move. Blank lines, and lines that start with #, are ignored.
- **A path that's on neither list moves with its folder.** So list everything that has to stay, including pictures and downloads.
- `--out FILE` saves the table, and leaves the old one in place if the run is refused. `--max-rules N` refuses a table that's longer than your server holds.
- It exits with 1 if the lists are refused, 2 for a wrong argument or a list that can't be read, 3 if the table can't be written, and 4 if the old reader disagrees with the table.
- Hundreds of moves take a tenth of a second, and 100,000 that need 200 rules take 2 seconds. The old reader tries each rule on each path, so a table of 20,000 rules takes half a minute.

legacy/redirect_table.py is the old module, and describes the format. NOTES.md has the open questions and the smaller rules.

## What's proved
For any lists that have been read, with a table taken to mean "the first match decides":
- Every listed old path reaches the end of its chain in one redirect, and isn't redirected from there.
- A page listed as live is never redirected.
- No path, listed or not, is redirected forever.
- Lists with a circle are refused. Each circle that's reported is a real one, with all of its paths. The only other contradiction that's reported is a page that really is both moved and live.

## What's checked on every run
The old reader resolves each old path, final destination and live page from the table's own text. It's proved that no table is written unless all of its answers were right.

## What's only tested
- Reading the lists, the messages, `--max-rules`, and that a saved table survives a crash or a failing disk.
- That each circle is reported, when there are several.
- That the table is as short as it can be, within the rules in NOTES.md on the root folder and on loops. The second of those can cost more rules than it has to.
- The Python module, and that it reads a table as the proofs assume. Only the check above ties the two together on a real run, and it doesn't try unlisted paths.
