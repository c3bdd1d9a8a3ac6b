# Lists and steps that the scripts share. Each runs the built program, $PROGRAM, in an empty folder.

# Writes the files `moves` and `live`, far longer than the hundreds of pages that the program is for.
# 50 folders of 1,000 pages moved twice. Each left one page behind, and renamed one.
large_lists() {
  awk 'BEGIN {
    for (folder = 0; folder < 50; folder++) {
      for (page = 0; page < 1000; page++) {
        print "/first/" folder "/" page, "/second/s" folder "/" page > "moves"
        print "/second/s" folder "/" page, "/third/t" folder "/" page > "moves"
      }
      print "/first/" folder "/renamed", "/renamed-" folder > "moves"
      print "/first/" folder "/live" > "live"
    }
  }'
}

# Prints "YEAR/MONTH NAME" for three posts a month, for this many years.
posts() {
  awk -v years="$1" 'BEGIN {
    for (year = 2027 - years; year < 2027; year++)
      for (month = 1; month <= 12; month++)
        for (post = 1; post <= 3; post++) printf "%d/%02d p%d%02d%d\n", year, month, year, month, post
  }'
}

# A blog drops the dates from this many years of posts. Writes the files `moves`, `live` and `table`.
drop_dates() {
  posts "$1" | awk '{ print "/blog/" $1 "/" $2, "/blog/" $2 }' > moves
  echo / > live
  "$PROGRAM" moves live > table
}

# Runs the lists on the file `table`, and writes `new-table`. That takes seconds, and gets a minute.
move_again() {
  what=$1
  shift
  code=0
  timeout 60 "$PROGRAM" moves live --current table "$@" > new-table || code=$?
  if [ "$code" != 0 ]; then
    echo "$what: exit code $code, where 124 means that it didn't finish"
    exit 1
  fi
}
