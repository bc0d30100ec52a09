#!/bin/sh
# Tests that searches with the built program, $PROGRAM, stop on time. They should be within a second
# of their limits, and get a second more here, since other scripts share the machine.
set -e
slack=2

# Arguments: the limit in seconds, and then the program's own. Sets $took to the seconds that setting
# up and searching took.
run_for() {
  limit=$1
  shift
  code=0
  timeout 30 "$PROGRAM" "$@" --time "${limit}s" --plain --stats > out 2> err || code=$?
  case $code in
    0 | 1 | 4) took=$(sed -n 's/.* tests in \([0-9.]*\) s.*/\1/p' err) ;;
    *) fail "exited with $code" "$@" ;;
  esac
}

fail() {
  problem=$1
  shift
  echo "$problem: $(echo "$*" | cut -c 1-200) $(cat err)"
  exit 1
}

# Arguments: two numbers of seconds.
is_within_slack() { awk "BEGIN { exit !($1 <= $2 + $slack) }"; }

expect_on_time() {
  run_for "$@"
  is_within_slack "$took" "$1" || fail "took $took s, with a limit of" "$@"
}

awk 'BEGIN {
  for (row = 0; row < 300; row++) {
    for (i = 0; i < 300; i++) printf "%s", (row % 10 == 5 && i % 10 == 5 ? "#" : ".")
    print ""
  }
}' > pegs

expect_on_time 2 find pegs pentominoes:1
expect_on_time 2 count pegs pentominoes:1
expect_on_time 3 find 500x500 pentominoes:1 T4
expect_on_time 15 find 1000x1000 pentominoes:1 T4

octominoes=$(sed 's/[x./][x./]*/&:1/g' "$(dirname "$0")/octominoes")
expect_on_time 4 find 40x40 $octominoes

for command in "1 find" "3 count"; do
  expect_on_time $command 500x500 pentominoes:1 U5 --pieces 2000
  [ "$code $(cat out)" = "4 Time ran out before a jam of 2,000 pieces was found." ] ||
    fail "printed $(cat out)" $command
done

# Argument: a seed. It draws a tray in the file tray, and prints a command for it. Each of a tray's
# sizes, each outline and each sort of stock makes some step of the search costly.
draw_puzzle() {
  awk -v seed="$1" '
    function below(n) { state = state * 16807 % 2147483647; return int(state / 64) % n }
    function is_wall(row, i) {
      if (outline == 1) return row % period == 2 && i % period == 2
      if (outline == 2) return row % 6 == 5 || i % 6 == 5
      if (outline == 3) return below(100) == 0
      if (outline == 4) return row <= 2 && i <= 2 && (row == 2 || i == 2)
      return 0
    }
    # Each row is a run of squares that reaches the middle column.
    function shape(side,  row, i, first, last, text) {
      for (row = 0; row < side; row++) {
        first = below(int(side / 2) + 1)
        last = side - 1 - below(int(side / 2))
        for (i = 0; i <= last; i++) text = text (i < first ? "." : "x")
        if (row < side - 1) text = text "/"
      }
      return text
    }
    BEGIN {
      state = 1 + seed * 7919
      for (i = 0; i < 5; i++) below(2)
      count = below(2) ? "" : ":" (1 + below(3))
      sort = seed % 5
      if (sort == 0) {
        width = 300 + below(400); height = 300 + below(400)
        stock = "pentominoes" count (below(2) ? " T4" : "")
      } else if (sort == 1) {
        width = 50000 + below(50000); height = 2 + below(2)
        stock = "I2 tetrominoes:" below(2)
      } else if (sort == 2) {
        width = 20 + below(60); height = 20 + below(60)
        for (i = 30 + below(60); i > 0; i--) stock = stock " " shape(4 + below(2)) count
      } else if (sort == 3) {
        width = 300 + below(300); height = 300 + below(300)
        stock = shape(10 + below(20)) count " tetrominoes" count
      } else {
        width = 20 + below(13); height = 20 + below(13)
        for (i = 5 + below(5); i > 0; i--) stock = stock " " shape(8 + below(6)) count
      }

      outline = sort == 1 || sort == 4 ? 0 : below(5)
      period = 4 + below(10)
      for (row = 0; row < height; row++) {
        for (i = 0; i < width; i++) printf "%s", (is_wall(row, i) ? "#" : ".") > "tray"
        print "" > "tray"
      }

      pieces = sort == 1 || below(2) ? "" : " --pieces " (3 + below(10))
      print (below(2) ? "find" : "count") " tray " stock pieces
    }'
}

# Setting up isn't cut short, so a search that seems late is compared with one that only sets up.
# For a longer trial, set PUZZLES.
for seed in $(seq "${PUZZLES:-10}"); do
  command=$(draw_puzzle "$seed")
  run_for 2 $command
  if is_within_slack "$took" 2; then continue; fi
  late=$took
  run_for 0 $command
  is_within_slack "$late" "$took" || fail "puzzle $seed took $late s, with a limit of 2" $command
done
