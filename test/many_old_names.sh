#!/bin/sh
# Wherever a folder with 84 old names goes, and whichever pages it leaves out, the run finishes and
# the table needs only a few rules for each old name. A longer one takes the old reader minutes.
set -eu
. "$(dirname "$0")/helpers"

for move in '/blog/ /blog/posts/' '/blog/ /news/' '/blog/ /' '/ /en/'; do
  from=${move% *}
  to=${move#* }
  posts 7 | awk -v from="$from" '{ print "folder " from $1 "/", from }' | uniq > table
  for left_out in nothing live renamed; do
    posts 7 | awk -v from="$from" -v to="$to" '{ print from $2, to $2 }' > moves
    echo "$from $to" >> moves
    echo '# none' > live
    for page in about contact feed tags; do
      case $left_out in
        live) echo "$from$page" >> live ;;
        renamed) echo "$from$page /new-$page" >> moves ;;
      esac
    done

    move_again "$from to $to, leaving out $left_out" --max-rules 2000
    grep -qx "folder ${from}2020/01/ $to" new-table
  done
done
