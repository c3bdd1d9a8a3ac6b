#!/bin/sh
# Runs the built program, $PROGRAM, on lists far longer than the hundreds of pages that it's for.
set -eu

# 50 folders of 1,000 pages moved twice. Each left one page behind, and renamed one.
awk 'BEGIN {
  for (folder = 0; folder < 50; folder++) {
    for (page = 0; page < 1000; page++) {
      print "/first/" folder "/" page, "/second/s" folder "/" page > "moves"
      print "/second/s" folder "/" page, "/third/t" folder "/" page > "moves"
    }
    print "/first/" folder "/renamed", "/renamed-" folder > "moves"
    print "/first/" folder "/live" > "live"
  }
}'
"$PROGRAM" moves live > table
test "$(wc -l < table)" -eq 200
grep -qx 'folder /first/7/ /third/t7/' table
grep -qx 'page /first/7/live keep' table
test "$(grep -c '/live keep$' table)" -eq 50
"$PROGRAM" moves live --out saved
cmp table saved

# The same lists with accents give the same table, in the browser's spelling.
sed 's|/first/|/été/|' moves > accented-moves
sed 's|/first/|/%C3%A9té/|' live > accented-live
"$PROGRAM" accented-moves accented-live > accented-table
sed 's|/first/|/%C3%A9t%C3%A9/|' table | cmp - accented-table

# With either slash, only the renamed and live pages' forms need rules.
"$PROGRAM" moves live --either-slash > either-table
test "$(wc -l < either-table)" -eq 300
grep -qx 'page /first/7/renamed/ /renamed-7' either-table
grep -qx 'page /first/7/live/ keep' either-table
grep -v -e '/renamed/ ' -e '/live/ ' either-table | cmp - table

# The 50 folders move a third time, in place, and one page of each goes elsewhere.
awk 'BEGIN {
  for (folder = 0; folder < 50; folder++) {
    for (page = 0; page < 1000; page++) print "/third/t" folder "/" page, "/fourth/f" folder "/" page
    print "/third/t" folder "/odd", "/odd-" folder
  }
}' > next-moves
"$PROGRAM" next-moves live --current saved --out saved
test "$(wc -l < saved)" -eq 400
test "$(grep -c '^folder .* /fourth/f7/$' saved)" -eq 3
test "$(grep -c '/odd /odd-7$' saved)" -eq 3

# With either slash, the links to that page's form follow it, from both of its folder's old names.
"$PROGRAM" next-moves live --current table --either-slash > either-table
test "$(grep -c '/odd/ /odd-7$' either-table)" -eq 3
grep -v '/odd/ ' either-table | cmp - saved

# The old writer's table, with a rule for each of the first moves, is shortened just as they were.
echo '# none' > no-moves
sed 's/^/page /' moves > long-table
"$PROGRAM" no-moves live --current long-table | cmp - table

# One chain of 2,000 renames, which no folder rule can help with.
echo '# none' > live
awk 'BEGIN { for (page = 0; page < 2000; page++) print "/" page, "/" page + 1 }' > moves
"$PROGRAM" moves live > table
test "$(grep -c ' /2000$' table)" -eq 2000
"$PROGRAM" moves live --out saved
cmp table saved

# A circle of 100,000 paths is shown whole.
awk 'BEGIN { for (page = 0; page < 100000; page++) print "/" page, "/" (page + 1) % 100000 }' > moves
code=0
"$PROGRAM" moves live > table 2> err || code=$?
test "$code" -eq 1
test "$(tr ' ' '\n' < err | grep '^/' | sort -u | wc -l)" -eq 100000
