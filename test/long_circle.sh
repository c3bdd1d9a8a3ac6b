#!/bin/sh
# A circle of 100,000 paths is shown whole.
set -eu

echo '# none' > live
awk 'BEGIN { for (page = 0; page < 100000; page++) print "/" page, "/" (page + 1) % 100000 }' > moves
code=0
"$PROGRAM" moves live > table 2> err || code=$?
test "$code" -eq 1
test "$(tr ' ' '\n' < err | grep '^/' | sort -u | wc -l)" -eq 100000
