#!/bin/sh
# A blog that dropped its dates later moves the posts into a subfolder.
set -eu
. "$(dirname "$0")/helpers"

for years in 7 10; do
  drop_dates "$years"
  posts "$years" | awk '{ print "/blog/" $2, "/blog/posts/" $2 }' > moves
  move_again "$years years of posts" --max-rules $((years == 7 ? 338 : 482))
  grep -qx 'folder /blog/2020/01/ /blog/posts/' new-table
done
