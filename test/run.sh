#!/bin/sh
# Tests the output and exit codes of the built program, $PROGRAM. It runs in an empty folder.
set -eu

# Runs a command, saves what it prints in the files out and err, and checks its exit code.
expect_exit() {
  expected_code=$1
  shift
  code=0
  "$@" > out 2> err || code=$?
  if [ "$code" != "$expected_code" ]; then
    echo "$*: expected exit code $expected_code, but got $code: $(cat err)"
    exit 1
  fi
}

expect_text() {
  grep -qF -- "$2" "$1" || { echo "expected '$2' in $1, but got: $(cat "$1")"; exit 1; }
}

printf '/a /b\n/b /c\n' > moves
printf '/\n' > live
printf 'page /a /c\npage /b /c\n' > expected
expect_exit 0 "$PROGRAM" moves live
diff expected out

expect_exit 0 "$PROGRAM" moves live --out table
diff expected table

# The current table may be updated in place.
printf '/c /d\n' > next-moves
cp table current
expect_exit 0 "$PROGRAM" next-moves live --current current --out current
printf 'page /a /d\npage /b /d\npage /c /d\n' | diff - current

# A link to a list is that list.
ln -s live link
expect_exit 2 "$PROGRAM" moves live --out link
test "$(cat live)" = /

printf '/c /a\n' >> moves
expect_exit 1 "$PROGRAM" moves live
expect_text err '/a -> /b -> /c -> /a'
test ! -s out
expect_exit 1 "$PROGRAM" moves live --out table
diff expected table

expect_exit 2 "$PROGRAM" missing live
expect_text err 'no such file or folder'

expect_exit 0 "$PROGRAM" --help
expect_text out usage
