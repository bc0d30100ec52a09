#!/bin/sh
# Tests that searches with the built program, $PROGRAM, stop on time. They should be within a second
# of their limits, and get a second more here, since other scripts share the machine.
set -e
slack=2

# Arguments: the limit in seconds, and then the program's own. Sets $took to the seconds that setting
# up and searching took.
run_for() {
  limit=$1
  shift
  code=0
  timeout 30 "$PROGRAM" "$@" --time "${limit}s" --plain --stats > out 2> err || code=$?
  case $code in
    0 | 1 | 4) took=$(sed -n 's/.* tests in \([0-9.]*\) s.*/\1/p' err) ;;
    *) fail "exited with $code" "$@" ;;
  esac
}

fail() {
  problem=$1
  shift
  echo "$problem: $(echo "$*" | cut -c 1-200) $(cat err)"
  exit 1
}

# Arguments: two numbers of seconds.
is_within_slack() { awk "BEGIN { exit !($1 <= $2 + $slack) }"; }

expect_on_time() {
  run_for "$@"
  is_within_slack "$took" "$1" || fail "took $took s, with a limit of" "$@"
}

awk 'BEGIN {
  for (row = 0; row < 300; row++) {
    for (i = 0; i < 300; i++) printf "%s", (row % 10 == 5 && i % 10 == 5 ? "#" : ".")
    print ""
  }
}' > pegs

expect_on_time 2 find pegs pentominoes:1
expect_on_time 2 count pegs pentominoes:1
expect_on_time 3 find 500x500 pentominoes:1 T4
expect_on_time 15 find 1000x1000 pentominoes:1 T4

octominoes=$(sed 's/[x./][x./]*/&:1/g' "$(dirname "$0")/octominoes")
expect_on_time 4 find 40x40 $octominoes

for command in "1 find" "3 count"; do
  expect_on_time $command 500x500 pentominoes:1 U5 --pieces 2000
  [ "$code $(cat out)" = "4 Time ran out before a jam of 2,000 pieces was found." ] ||
    fail "printed $(cat out)" $command
done
