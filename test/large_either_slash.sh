#!/bin/sh
# With either slash, only the forms of the large lists' renamed and live pages need rules.
set -eu
. "$(dirname "$0")/helpers"

large_lists
"$PROGRAM" moves live > table
"$PROGRAM" moves live --either-slash > either-table
test "$(wc -l < either-table)" -eq 300
grep -qx 'page /first/7/renamed/ /renamed-7' either-table
grep -qx 'page /first/7/live/ keep' either-table
grep -v -e '/renamed/ ' -e '/live/ ' either-table | cmp - table
