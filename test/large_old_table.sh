#!/bin/sh
# The old writer's table, with a rule for each of the large lists' moves, is shortened as they are.
set -eu
. "$(dirname "$0")/helpers"

large_lists
"$PROGRAM" moves live > table
echo '# none' > no-moves
sed 's/^/page /' moves > long-table
"$PROGRAM" no-moves live --current long-table | cmp - table
