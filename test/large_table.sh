#!/bin/sh
# 100,000 moves get the 200 rules that they need, printed or saved.
set -eu
. "$(dirname "$0")/helpers"

large_lists
"$PROGRAM" moves live > table
test "$(wc -l < table)" -eq 200
grep -qx 'folder /first/7/ /third/t7/' table
grep -qx 'page /first/7/live keep' table
test "$(grep -c '/live keep$' table)" -eq 50
"$PROGRAM" moves live --out saved
cmp table saved
