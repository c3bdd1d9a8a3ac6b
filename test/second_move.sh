#!/bin/sh
# Times the built program, $PROGRAM, on second moves. Each run takes seconds, and gets a minute.
set -eu

# Runs the moves in the file `moves` on the table in the file `table`.
move_again() {
  what=$1
  shift
  code=0
  timeout 60 "$PROGRAM" moves live --current table "$@" > new-table || code=$?
  if [ "$code" != 0 ]; then
    echo "$what: exit code $code, where 124 means that it didn't finish"
    exit 1
  fi
}

# Prints "YEAR/MONTH NAME" for three posts a month, for this many years.
posts() {
  awk -v years="$1" 'BEGIN {
    for (year = 2027 - years; year < 2027; year++)
      for (month = 1; month <= 12; month++)
        for (post = 1; post <= 3; post++) printf "%d/%02d p%d%02d%d\n", year, month, year, month, post
  }'
}

# A blog drops the dates from its posts, and later moves them into a subfolder.
echo / > live
for years in 7 10; do
  posts "$years" | awk '{ print "/blog/" $1 "/" $2, "/blog/" $2 }' > moves
  "$PROGRAM" moves live > table
  posts "$years" | awk '{ print "/blog/" $2, "/blog/posts/" $2 }' > moves
  move_again "$years years of posts" --max-rules $((years == 7 ? 338 : 482))
  grep -qx 'folder /blog/2020/01/ /blog/posts/' new-table
done
