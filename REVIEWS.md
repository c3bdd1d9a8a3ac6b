# Reviews

## 2027-01-09, at 1866508
I found two bugs, both with `--current`. Neither sends a visitor to the wrong place.

### What I tried
- About 36,000 random runs of the built program, up to four moves in a row, on its own tables and on hand-written ones, with and without `--either-slash`. The Python reader checked the moves, live pages, forms, kept pages and folders, and earlier links. There was no wrong redirect, panic or hang.
- 3,000 simulated sites whose whole folders moved up to three times. Every past address reached its page, but many tables were far too long (bug 1).
- The same lists run again on their own table, and 250 kinds of second move, each timed on 100 folders (bug 2).
- Byte order marks, CR LF, UTF-16, Latin-1, files cut short, pipes, a full disk, and `--out` through hard, symbolic and dangling links. I didn't try a crash during the save.

### Bug 1: when a subfolder moves again, its old name takes a rule for each page

    echo 'folder /blog/ /news/' > table.txt
    echo /news/index > live.txt
    seq 300 | sed 's|.*|/news/2020/p& /archive/p&|' > moves.txt
    redirects moves.txt live.txt --current table.txt

**The right answer** has three rules:

    folder /blog/2020/ /archive/
    folder /news/2020/ /archive/
    folder /blog/ /news/

SPEC.md says that the format holds few rules, and that the command finds whole folders that moved together. NOTES.md says "When a whole folder moves again, both of its old names get a rule to the new one." None of its exceptions fits, since these pages go just where their old destinations go. Given those three rules as `--current`, with the same lists, the program passes them and prints them unchanged.

**The program** exits with 0 and writes 302 rules: `page /blog/2020/p1 /archive/p1` and 299 more like it, and then the last two rules above. With `--max-rules 50` it refuses the move: "the table needs 302 rules". The page rules stay on a later run with no moves, though carried page rules should fold into folder rules as listed moves do.

Running the same lists twice has a like effect. The 300 moves `/en/pN /pN` give `folder /en/ /`. Run again with that as `--current`, they give 301 rules, from `page /en/en/p1 /p1` on, where adding `folder /en/en/ /` would do.

### Bug 2: 1,200 moves on a table of 300 rules take a minute and a half

    seq 300 | sed 's|.*|folder /d&/v1/ /d&/|' > table.txt
    seq 300 | sed 's|.*|/h&/v1/k|' > live.txt
    for p in 1 2 3 4; do seq 300 | sed "s|.*|/d&/p$p /h&/p$p|"; done > moves.txt
    redirects moves.txt live.txt --current table.txt

Each of 300 products dropped its /v1/, and now moves to a folder that has a live page under /v1/. That's unusual, but allowed.

**The right answer** is a table within seconds. There are only 3,900 known paths, and README.md gives 8 seconds for 50,000 moves on 200 rules.

**The program** writes its table after 80 to 100 seconds. With 100 folders it takes under 5, so three times the input costs about 20 times as much. With `# none` as the live list, all 300 take half a second.

### For the owner to decide
These follow README.md or NOTES.md, so I don't count them as bugs. I ran each, and each could hurt a user.

1. **`--either-slash` doesn't protect a live page's other form.** With /blog/about live and three moves from /blog/ to /news/, /blog/about/ is redirected to /news/about/, which doesn't exist. There's no message, and the sites that use the option are those whose links have both forms. Should a live page's other form stay too?
2. **A chain breaks at a slash, with no message.** With `--either-slash`, the moves `/old /team/` and `/team /people` send /old to /team/, and leave /team/ with no rule, as it's a destination. So both links end at the page that moved, though the ticket says that a link to a moved page works with or without its slash. Likewise `/a /b/` and `/b /a/` aren't refused as a circle. Should such a form follow its page, or at least be named?
3. **A form that the option added doesn't follow a correction.** After `/about /about-us`, a second run with `/about /company` leaves /about/ going to /about-us. After `/team/ /people/`, the move `/people /staff` leaves /team/ and /people/ at the old page. Both are named on standard error, but the run exits with 0.
4. **Many folders that moved into one make later runs slow, and their tables long.** A blog that drops the dates from 12,000 posts gets 240 rules such as `folder /2007/01/ /`, in a second. With that table and those posts live, the one move `/contact /reach-us` takes 100 seconds and 1 GB, and adds 241 rules, such as `page /2007/01/contact /reach-us`. That's the price of giving links that never existed one redirect, and asking the old reader about 2.9 million of them. Is it worth it?
5. **A file that was cut short is accepted.** A current table that ends `page /contact /he`, with no line ending, gives a table with that rule and none of those that followed it. A live list that ends `/shop/checko` lets /shop/checkout move with its folder. Should a missing last line ending get a warning?
6. **Two moves are enough to redirect a whole folder.** `/shop/a /store/a` and `/shop/b /store/b` give `folder /shop/ /store/`, which takes every unlisted picture along.
7. **A `keep` that isn't needed yet is forgotten.** A table of just `page /shop/cart keep` and `folder /shop/img/ keep` becomes `# none`. So if /shop/ moves in a later run, both go with it unless they're listed as live.

## 2027-01-09, second review, at 2cace85
I found one more bug, which is a very slow run with `--current`. I saw no wrong redirect or panic. The code hasn't changed since the first review, so its two bugs are still open.

### What I tried
I used the release build, and looked where the first review didn't.
- A kill, and a disk error, at five points of an in-place save. The table was always the old one or the new one, whole. If only the last sync fails, it exits with 3 and "couldn't write the table", though the new table is in place.
- The release copied to another folder, reached through a link, and run with no environment, closed streams, or a false redirect_table.py on PYTHONPATH. `--out` keeps the file's owner and mode.
- 1,500 random tables, each written again from shuffled, repeated and respelled lines, and by the build from before `--either-slash`. They all matched, and the option only ever added page rules. No rule was idle, and without `--current`, each folder redirect made the table shorter.
- 500 simulated blogs whose many folders were merged, split, nested and renamed, with each run timed. I stopped 73 at 8 seconds, all of which had merged their folders, and followed up only a few (bug 3 and question 11).
- About 2,400 ways for one folder to move two or three times. Where its names lie inside one another, the table often has a rule for each page, much as in bug 1.
- A million live pages, paths 2,000 folders deep, and 500 folders that pages both enter and leave. Each took under 6 seconds.

### Bug 3: 360 moves on a table of 120 rules don't finish in 25 minutes
A blog drops the dates from ten years of posts, and later moves the posts into a subfolder.

    echo / > live.txt
    for y in $(seq 2017 2026); do for m in $(seq -w 12); do for p in 1 2 3; do
      echo "/blog/$y/$m/p$y$m$p /blog/p$y$m$p"
    done; done; done > first.txt
    redirects first.txt live.txt --out table.txt
    sed 's|.* /blog/\(.*\)|/blog/\1 /blog/posts/\1|' first.txt > second.txt
    redirects second.txt live.txt --current table.txt

**The right answer** is a table within seconds. SPEC.md is about lists of hundreds of moves, and README.md gives 8 seconds for 50,000 moves on 200 rules. The same 360 posts take under 2 seconds if they move to /news/ in place of /blog/posts/.

**The program** printed nothing in the second run, and had used 880 MB when I stopped it after 25 minutes. With fewer years it does finish, and sends each post to the right place:

| Years | Current rules | Moves | Time | New rules |
|-|-|-|-|-|
| 5 | 60 | 180 | 29 s | 242 |
| 7 | 84 | 252 | 138 s | 338 |
| 10 | 120 | 360 | over 1,500 s | |

It's about as slow if the dates were at the root, and the whole site then moves to /en/. Bug 2 needed an unusual live page, and this doesn't. Nor is it question 4's millions of known paths, as the seven-year run has 42,841.

### For the owner to decide
These follow README.md or NOTES.md, or an owner could have wanted them. I ran each, and each could hurt a user.

8. **Earlier redirects can be dropped with no message.** `--out table.txt` without `--current` replaces a working table with one that has only the new moves. `--current a --current b` ignores a. Both exit with 0. Should either be refused?
9. **A rule that never worked can replace one that does.** Take a table with `page /café /old-menu`, which no browser's request matches, and then `page /caf%C3%A9 /menu`. The old reader sends visitors to /menu, but with that as `--current`, the new table sends them to /old-menu, with no message. Should two spellings that disagree be named?
10. **Lines from other formats pass as paths.** With three moves from /blog/ to /news/, the live line `/blog/about,200` gives `page /blog/about,200 keep`, and /blog/about is redirected. The moves `/old/* /new/*`, `/a, /b` and `/c /d;` become page rules just as they're typed. Likewise the live line `/blog/caf%c3%a9`, in lower case, doesn't protect /blog/café. Should any of these get a warning?
11. **Year pages that stay can turn 20 rules into 3,420.** 300 posts move from /blog/2017/ … /blog/2026/ to /blog/, and the ten year pages stay live. When all of /blog/ then moves to /news/, the table has 3,420 rules and no `folder /blog/ /news/`, so unlisted pictures don't follow. No message says why. NOTES.md allows it, as "the extra rule's folder has a live page". Similarly, 180 posts that left 60 date folders for the root take 11,040 rules when they move on to /blog/.
12. **A new section inside a redirected folder takes a rule for each page.** After the site has moved to /en/, 300 live pages in /de/ get 300 `keep` rules, and each page that's published there later is redirected to /en/de/. `folder /de/ keep` would do, but rule 9 keeps links to /de/ that never existed. Staff can add that rule by hand, but nothing tells them to.
13. **A working table can be refused.** The old reader serves `page /faq /help#faq`, but `--current` calls it a wrong line. The only way on is to change or delete that redirect.
