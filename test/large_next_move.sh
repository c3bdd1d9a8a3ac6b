#!/bin/sh
# The large lists' 50 folders move a third time, in place, and one page of each goes elsewhere.
set -eu
. "$(dirname "$0")/helpers"

large_lists
"$PROGRAM" moves live > table
cp table saved
awk 'BEGIN {
  for (folder = 0; folder < 50; folder++) {
    for (page = 0; page < 1000; page++) print "/third/t" folder "/" page, "/fourth/f" folder "/" page
    print "/third/t" folder "/odd", "/odd-" folder
  }
}' > next-moves
"$PROGRAM" next-moves live --current saved --out saved
test "$(wc -l < saved)" -eq 400
test "$(grep -c '^folder .* /fourth/f7/$' saved)" -eq 3
test "$(grep -c '/odd /odd-7$' saved)" -eq 3

# With either slash, the links to that page's form follow it, from both of its folder's old names.
"$PROGRAM" next-moves live --current table --either-slash > either-table
test "$(grep -c '/odd/ /odd-7$' either-table)" -eq 3
grep -v '/odd/ ' either-table | cmp - saved
