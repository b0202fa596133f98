#!/bin/sh
# Tests the output and exit codes of the built program, $PROGRAM. It runs in an empty folder.
set -eu

# Runs a command, saves what it prints in the files out and err, and checks its exit code.
expect_exit() {
  expected_code=$1
  shift
  code=0
  "$@" > out 2> err || code=$?
  if [ "$code" != "$expected_code" ]; then
    echo "$*: expected exit code $expected_code, but got $code: $(cat err)"
    exit 1
  fi
}

expect_text() {
  grep -qF -- "$2" "$1" || { echo "expected '$2' in $1, but got: $(cat "$1")"; exit 1; }
}

printf 'five guests\nan endless bus\nendlessly many buses\n' > lesson
expect_exit 0 "$PROGRAM" explain lesson
expect_text out 'room 4n + 20'

expect_exit 2 "$PROGRAM" explain missing
expect_text err 'no such file or folder'

expect_exit 0 "$PROGRAM" --help
expect_text out usage
for form in --steps '--after K' '--from ROOM' '--count N' 'trace room 7 after arrival 2' \
  'five guests as the Smiths'; do
  expect_text out "$form"
done

expect_exit 2 "$PROGRAM" trace lesson

# Whatever is being printed, output that's lost exits with 3 and says so.
for words in 'explain lesson' 'draw lesson' 'follow lesson guest 1' 'trace lesson 1' \
  'rooms lesson' 'draw lesson --after 1' 'draw lesson --steps' \
  --help -h help 'explain --help' 'draw -h' 'follow --help' 'help trace'; do
  expect_exit 0 sh -c "\"\$PROGRAM\" $words"
  for lost in '> /dev/full' '>&-'; do
    expect_exit 3 sh -c "\"\$PROGRAM\" $words $lost"
    expect_text err 'hotel: "standard output"'
  done
done

# However the script and the picture are named, no script is ever replaced, and a picture is.
cp lesson kept
ln -s lesson soft
ln lesson hard
for source in lesson ./soft hard '- < lesson' '- < soft' '- < hard' '- 0<> lesson' \
  '/dev/stdin < lesson' '/dev/fd/3 3< lesson'; do
  for target in lesson "$PWD/lesson" soft hard; do
    expect_exit 2 sh -c "\"\$PROGRAM\" draw $source -o '$target'"
    expect_text err "would overwrite the script \"$target\""
    cmp "$target" kept
  done

  cp lesson copy
  expect_exit 2 sh -c "\"\$PROGRAM\" draw $source -o copy"
  expect_text err '"copy"'
  cmp copy kept

  echo '<svg/>' > picture
  expect_exit 0 sh -c "\"\$PROGRAM\" draw $source -o picture"
  expect_text picture '>After arrival 3 of 3'
done

for target in lesson "$PWD/lesson" soft hard; do
  expect_exit 2 sh -c "cat lesson | \"\$PROGRAM\" draw - -o '$target'"
  expect_text err "\"$target\""
  cmp "$target" kept
done

# An empty script is a script too.
: > empty
expect_exit 2 "$PROGRAM" draw empty -o empty
[ ! -s empty ]

# New files, empty ones, pipes and devices get SVG, whatever they're called.
"$PROGRAM" draw lesson > printed
for target in new.txt empty; do
  expect_exit 0 "$PROGRAM" draw lesson -o "$target"
  cmp "$target" printed
done

mkfifo pipe.txt
timeout 60 cat pipe.txt > piped &
expect_exit 0 "$PROGRAM" draw lesson -o pipe.txt
wait
cmp piped printed
expect_exit 0 "$PROGRAM" draw lesson -o /dev/null

# A standard stream is added to, even if it leads to a file that has something in it.
for stream in '/dev/stdout >>' '/dev/fd/1 >>' '/dev/stderr 2>>' '/dev/fd/2 2>>'; do
  echo '<html>' > page
  expect_exit 0 sh -c "\"\$PROGRAM\" draw lesson -o $stream page"
  { echo '<html>'; cat printed; } | cmp - page
done
