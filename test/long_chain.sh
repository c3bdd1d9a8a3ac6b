#!/bin/sh
# One chain of 2,000 renames, which no folder rule can help with.
set -eu

echo '# none' > live
awk 'BEGIN { for (page = 0; page < 2000; page++) print "/" page, "/" page + 1 }' > moves
"$PROGRAM" moves live > table
test "$(grep -c ' /2000$' table)" -eq 2000
"$PROGRAM" moves live --out saved
cmp table saved
