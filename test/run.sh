#!/bin/sh
# Tests the output and exit codes of the built program, $PROGRAM. It runs in an empty folder.
set -e

# Runs a command, saves what it prints in the files out and err, and checks its exit code.
expect_exit() {
  expected_code=$1
  shift
  code=0
  "$@" > out 2> err || code=$?
  if [ "$code" != "$expected_code" ]; then
    echo "$*: expected exit code $expected_code, but got $code: $(cat err)"
    exit 1
  fi
}

expect_text() {
  grep -qF -- "$2" "$1" || { echo "expected '$2' in $1, but got: $(cat "$1")"; exit 1; }
}

printf 'AAB\nD.B\nDCC\n' > pinwheel
expect_exit 0 "$PROGRAM" check pinwheel
expect_text out 'Jammed by 4 pieces'

# A million squares, in which only the last row has room to slide.
awk 'BEGIN {
  for (i = 0; i < 250; i++) { even = even "AABB"; odd = odd "CCDD" }
  for (row = 0; row < 999; row++) print (row % 2 ? odd : even)
  print substr(odd, 1, 998) "E."
}' > large
expect_exit 1 "$PROGRAM" check large --plain
expect_text out 'can slide right together'

# An L with arms of 100,000 squares has few squares, though the box around it has ten billion.
awk 'BEGIN {
  for (i = 0; i < 100000; i++) printf "A"
  for (i = 0; i < 100000; i++) print (i ? "A" : "")
}' > ell
expect_exit 0 timeout 20 "$PROGRAM" check ell
expect_text out 'Jammed by 1 piece, covering 199,999 of 199,999 squares'

expect_exit 2 "$PROGRAM" check missing
expect_text err 'no such file or folder'

if [ -w /dev/full ]; then
  expect_exit 3 sh -c '"$PROGRAM" check pinwheel > /dev/full'
  expect_text err 'the output is incomplete'
fi

# This asks the real machine how much memory it has.
expect_exit 2 "$PROGRAM" find 12x120000000000 T4
expect_text err 'more memory than this machine has'

expect_exit 0 "$PROGRAM" --help
expect_text out usage
