#!/bin/sh
# Runs real searches with the built program, $PROGRAM, and gives each answer back to check.
set -e

fail() { echo "$1: $(cat out err)"; exit 1; }

# Arguments: the tray, the shapes, the time limit.
find_and_check() {
  "$PROGRAM" find "$1" $2 --time "$3" --plain --stats > out 2> err || fail "$1 $2 found nothing"
  grep -v ' ' out > layout
  "$PROGRAM" check layout $2 > checked || fail "check rejects the answer to $1 $2"
}

# Arguments: the tray, the shapes, the fewest pieces.
expect_fewest() {
  find_and_check "$1" "$2" 5m
  grep -q "^Jammed by $3 pieces" out || fail "$1 $2 should take $3 pieces"
  grep -q '^No jam is emptier' out || fail "$1 $2 wasn't searched in full"
}

# T tetrominoes jam an n by n tray with 2n/3 pieces, rounded down, unless 3 divides n.
for n in 4 5 7 8 10 11 13 14; do expect_fewest "${n}x$n" T4 $((2 * n / 3)); done

expect_fewest 7x7 I2 22
expect_fewest 10x10 U5 12
expect_fewest 10x10 pentominoes:1 5

# A search that finishes gives the same answer every time.
cp out first
expect_fewest 10x10 pentominoes:1 5
cmp first out

# These are too large to search in full.
find_and_check 30x30 I2 3s
grep -q '^Time ran out' out || fail "it should admit that it didn't finish"
find_and_check 50x50 T4 5s
grep -q '^Jammed by 33 pieces' out || fail "the beam search missed the diagonal chain"
millions=$(sed -n 's/.* or \([0-9]*\)\.[0-9] million a second$/\1/p' err)
[ "$millions" -ge 2 ] || fail "expected millions of tests a second"

# A long, thin tray once took a minute to build each graph.
find_and_check 100000x1 I2 10s
grep -q '^Jammed by 50,000 pieces' out || fail "only a full row is jammed"
grep -q ' in 1[0-9]\.[0-9]* s' err || fail "a thin tray overran its time limit"
