#!/bin/sh
# Runs real searches with the built program, $PROGRAM. It gives what find draws back to check, and
# compares what count lists with known totals.
set -e

fail() { echo "$1: $(cat out err)"; exit 1; }

# Arguments: the tray, the shapes, the time limit.
find_and_check() {
  "$PROGRAM" find "$1" $2 --time "$3" --plain --stats > out 2> err || fail "$1 $2 found nothing"
  grep -v ' ' out > layout
  "$PROGRAM" check layout $2 > checked || fail "check rejects the answer to $1 $2"
}

# Arguments: the tray, the shapes, the fewest pieces.
expect_fewest() {
  find_and_check "$1" "$2" 5m
  grep -q "^Jammed by $3 pieces" out || fail "$1 $2 should take $3 pieces"
  grep -q '^No jam is emptier' out || fail "$1 $2 wasn't searched in full"
}

# T tetrominoes jam an n by n tray with 2n/3 pieces, rounded down, unless 3 divides n.
for n in 4 5 7 8 10 11 13 14; do expect_fewest "${n}x$n" T4 $((2 * n / 3)); done

expect_fewest 7x7 I2 22
expect_fewest 12x12 I2 62
expect_fewest 10x10 U5 12
expect_fewest 10x10 pentominoes:1 5

# A search that finishes gives the same answer every time.
cp out first
expect_fewest 10x10 pentominoes:1 5
cmp first out

# A puzzle maker's batch. These answers are from a search with no memo and no bound on reach.
awk 'BEGIN {
  for (row = 0; row < 14; row++) print (row < 2 || row > 11 ? "##..........##" : "..............")
}' > corners
expect_fewest 12x12 pentominoes:1 6
expect_fewest 12x12 tetrominoes 8
expect_fewest corners tetrominoes:2 8
expect_fewest 12x12 T4 11
expect_fewest 8x8 I2 28
expect_fewest 11x11 U5 14

# The answer doesn't depend on the number of cores either.
STET_CORES=1 "$PROGRAM" find 11x11 U5 --time 5m --plain | cmp - out

# Arguments: the tray, the shapes, how many jams tie for the emptiest, and perhaps a time limit.
expect_ties() {
  "$PROGRAM" find "$1" $2 --time "${4:-5m}" --plain --show 1000000 > out 2> err
  [ "$(grep -c '^Jammed' out)" = "$3" ] || fail "$1 $2 should have $3 emptiest jams"
}

expect_ties 8x8 I2 1
expect_ties 12x12 T4 5
expect_ties 11x11 U5 5

# The ties that are already listed mustn't slow the search for more. Dominoes tile 26x2 in 196,418
# ways, of which 610 are their own mirror images. The engraving makes it too wide for an atlas.
awk 'BEGIN { for (row = 0; row < 2; row++) print "*###..........................###*" }' > strip
expect_ties strip I2 98514 20s

# This is too large for an atlas, but its diagonal chain is as short as could cross it.
expect_fewest 50x50 T4 33

# This is too large to search in full.
find_and_check 30x30 I2 3s
grep -q '^Time ran out' out || fail "it should admit that it didn't finish"
millions=$(sed -n 's/.* or \([0-9]*\)\.[0-9] million a second$/\1/p' err)
[ "$millions" -ge 2 ] || fail "expected millions of tests a second"

# A long, thin tray once took a minute to build each graph.
find_and_check 100000x1 I2 10s
grep -q '^Jammed by 50,000 pieces' out || fail "only a full row is jammed"
grep -q ' in 1\{0,1\}[0-9]\.[0-9]* s' err || fail "a thin tray overran its time limit"

# Arguments: the number of sets, their solutions in all, and then count's own.
expect_count() {
  sets=$1 solutions=$2
  shift 2
  "$PROGRAM" count "$@" > out 2> err || fail "count $* listed nothing"
  grep -q "^That's every jam" out || fail "count $* didn't finish"
  totals=$(tr -d , < out | awk '/solution/ { sets++; sum += $1 } END { print sets, sum }')
  [ "$totals" = "$sets $solutions" ] || fail "count $* has $totals sets and solutions"
}

# This has to finish in the default time, and give the same answer on one core.
expect_count 454 119307 7x7 pentominoes:1 --pieces 4
STET_CORES=1 "$PROGRAM" count 7x7 pentominoes:1 --pieces 4 --time 5m | cmp - out

expect_count 351 43805 8x8 pentominoes:1 --time 5m
[ "$(grep -c '^1 solution:' out)" = 4 ] || fail "four sets of pentominoes jam 8x8 in just one way"
expect_count 1 5 11x11 U5 --time 5m
expect_count 1 2339 10x6 pentominoes:1 --pieces all --time 5m

# Only a beam search finds these two in time.
"$PROGRAM" find 100x100 T4 --pieces 500 --time 5m --plain > out 2> err || fail "no jam of 500 Ts"
grep -q '^Jammed by 500 pieces' out || fail "there should be just 500 Ts"

# A faster machine finds a jam of fewer dominoes. Ten times this work takes it from 395 to 381.
"$PROGRAM" count 30x30 I2 --time 3s > out 2> err || fail "count should list what it has found"
grep -q '^At least .*: I2:[34][0-9][0-9]$' out || fail "count should admit that it didn't finish"

# Arguments: the month and the day. It draws a calendar's tray, with those two engraved.
calendar() {
  awk -v month="$1" -v day="$2" 'BEGIN {
    for (i = 1; i <= 12; i++) printf "%s%s", (i == month ? "*" : "."), (i % 6 ? "" : "\n")
    for (i = 1; i <= 31; i++) printf "%s%s", (i == day ? "*" : "."), (i % 7 ? "" : "\n")
  }' > date
}

# Arguments: the month, the day, and how many ways these pieces can leave that date showing.
expect_date() {
  calendar "$1" "$2"
  expect_count 1 "$3" date xxx/xxx:1 L5:1 N5:1 P5:1 U5:1 V5:1 Y5:1 Z5:1 --pieces all --time 5m
}

expect_date 1 1 64
expect_date 1 25 216
expect_date 10 6 7

# A large tray, engraved in a corner and in the middle. Less its pieces, the answer is the tray.
awk 'BEGIN {
  for (row = 0; row < 1000; row++) {
    for (i = 0; i < 1000; i++) {
      printf "%s", (row < 100 && i >= 900 || row == 500 && i == 500 ? "*" : ".")
    }
    print ""
  }
}' > marked
expect_fewest marked T4 666
sed '$d; s/[A-Za-z]/./g' layout | cmp - marked
