#!/bin/sh
# A blog drops the dates from ten years of posts, and runs the same lists again.
set -eu
. "$(dirname "$0")/helpers"

drop_dates 10
move_again 'the same lists' --max-rules 120
cmp table new-table
move_again 'the same lists, with either slash' --max-rules 120 --either-slash
cmp table new-table
