#!/bin/sh
# Tests the output and exit codes of the built program, $PROGRAM. It runs in an empty folder.
set -eu

# Runs a command, saves what it prints in the files out and err, and checks its exit code.
expect_exit() {
  expected_code=$1
  shift
  code=0
  "$@" > out 2> err || code=$?
  if [ "$code" != "$expected_code" ]; then
    echo "$*: expected exit code $expected_code, but got $code: $(cat err)"
    exit 1
  fi
}

expect_text() {
  grep -qF -- "$2" "$1" || { echo "expected '$2' in $1, but got: $(cat "$1")"; exit 1; }
}

printf 'five guests\nan endless bus\nendlessly many buses\n' > lesson
expect_exit 0 "$PROGRAM" explain lesson
expect_text out 'room 4n + 20'

expect_exit 2 "$PROGRAM" explain missing
expect_text err 'no such file or folder'

expect_exit 0 "$PROGRAM" --help
expect_text out usage

expect_exit 2 "$PROGRAM" trace lesson

# Output that's lost isn't a success.
expect_exit 3 sh -c '"$PROGRAM" explain lesson > /dev/full'
expect_exit 3 sh -c '"$PROGRAM" draw lesson > /dev/full'

# A script that comes from standard input isn't replaced either.
cp lesson kept
"$PROGRAM" draw - -o lesson < lesson 2> err || true
cmp lesson kept
