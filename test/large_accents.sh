#!/bin/sh
# The large lists with accents give the same table, in the browser's spelling.
set -eu
. "$(dirname "$0")/helpers"

large_lists
"$PROGRAM" moves live > table
sed 's|/first/|/été/|' moves > accented-moves
sed 's|/first/|/%C3%A9té/|' live > accented-live
"$PROGRAM" accented-moves accented-live > accented-table
sed 's|/first/|/%C3%A9t%C3%A9/|' table | cmp - accented-table
