#!/bin/sh
# Times the built program, $PROGRAM, on second moves. Each run takes seconds, and gets a minute.
set -eu

# Runs the moves in the file `moves` on the table in the file `table`.
move_again() {
  what=$1
  shift
  code=0
  timeout 60 "$PROGRAM" moves live --current table "$@" > new-table || code=$?
  if [ "$code" != 0 ]; then
    echo "$what: exit code $code, where 124 means that it didn't finish"
    exit 1
  fi
}

# Prints "YEAR/MONTH NAME" for three posts a month, for this many years.
posts() {
  awk -v years="$1" 'BEGIN {
    for (year = 2027 - years; year < 2027; year++)
      for (month = 1; month <= 12; month++)
        for (post = 1; post <= 3; post++) printf "%d/%02d p%d%02d%d\n", year, month, year, month, post
  }'
}

# A blog drops the dates from ten years of posts, and runs the same lists again.
echo / > live
posts 10 | awk '{ print "/blog/" $1 "/" $2, "/blog/" $2 }' > moves
"$PROGRAM" moves live > table
move_again 'the same lists' --max-rules 120
cmp table new-table
move_again 'the same lists, with either slash' --max-rules 120 --either-slash
cmp table new-table

# It later moves the posts into a subfolder.
for years in 7 10; do
  posts "$years" | awk '{ print "/blog/" $1 "/" $2, "/blog/" $2 }' > moves
  "$PROGRAM" moves live > table
  posts "$years" | awk '{ print "/blog/" $2, "/blog/posts/" $2 }' > moves
  move_again "$years years of posts" --max-rules $((years == 7 ? 338 : 482))
  grep -qx 'folder /blog/2020/01/ /blog/posts/' new-table
done

# Wherever a folder with 84 old names goes, and whichever pages it leaves out, the run finishes and
# the table needs only a few rules for each old name. A longer one takes the old reader minutes.
for move in '/blog/ /blog/posts/' '/blog/ /news/' '/blog/ /' '/ /en/'; do
  from=${move% *}
  to=${move#* }
  posts 7 | awk -v from="$from" '{ print "folder " from $1 "/", from }' | uniq > table
  for left_out in nothing live renamed; do
    posts 7 | awk -v from="$from" -v to="$to" '{ print from $2, to $2 }' > moves
    echo "$from $to" >> moves
    echo '# none' > live
    for page in about contact feed tags; do
      case $left_out in
        live) echo "$from$page" >> live ;;
        renamed) echo "$from$page /new-$page" >> moves ;;
      esac
    done

    move_again "$from to $to, leaving out $left_out" --max-rules 2000
    grep -qx "folder ${from}2020/01/ $to" new-table
  done
done

# A subfolder of that blog moves away, which takes one rule for each of its 121 names.
posts 10 | awk '{ print "folder /blog/" $1 "/ /blog/" }' | uniq > table
seq 300 | sed 's|.*|/blog/talks/p& /talks/p&|' > moves
echo /blog/ > live
move_again 'a subfolder' --max-rules 241

# Each of 300 products dropped its /v1/, and moves on to a folder that has a live page under /v1/.
seq 300 | sed 's|.*|folder /d&/v1/ /d&/|' > table
seq 300 | sed 's|.*|/h&/v1/k|' > live
for page in 1 2 3 4; do seq 300 | sed "s|.*|/d&/p$page /h&/p$page|"; done > moves
move_again '300 products' --max-rules 2700
