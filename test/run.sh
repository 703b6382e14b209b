#!/bin/sh
# Runs the built program, $PROGRAM, on its defaults and on scenarios that are large in each way.
set -eu

expect_line() {
  grep -qE -- "$1" out || { echo "expected a line like '$1', but got:"; cat out; exit 1; }
}

"$PROGRAM" > out
expect_line '^Repairs, reversed and then newest first \(10 of [0-9]+\)$'
expect_line '^Disputes, open and then newest first \([0-9]+ of [0-9]+\)$'
expect_line '^Items longest without an audit \(10 of 20\)$'
"$PROGRAM" | cmp - out

# With correct catalogs, the curators find no repair to reverse.
for size in "--libraries 500 --days 60" "--blocks 20000 --items 1 --days 5 --decay 0.05" \
  "--items 5000 --days 60" "--days 7300" "--libraries 100 --sample 99 --days 30"; do
  "$PROGRAM" $size --miscataloged 0 --curator-days 5 > out
  expect_line '^Repairs +[1-9][0-9,]* made, 0 reversed$'
done

# Polls widen until they find a rare edition. Only items 5 and 14 have one that too few peers hold.
"$PROGRAM" --libraries 60 --revised 1 --miscataloged 0 > out
test "$(grep 'never$' out | cut -d ' ' -f 1 | tr '\n' ' ')" = "5 14 "

# With every message lost, decay goes unrepaired, and the report says so.
"$PROGRAM" --loss 1 > out
expect_line '^Repairs +0 made'
expect_line '^Blocks .* [1-9][0-9]* damaged at the end$'
expect_line '^0 +365 +0 +[12] +never$'

code=0
"$PROGRAM" --majority 50 2> out || code=$?
test "$code" = 2
expect_line 'must be from 51 to 100'
