#!/bin/sh
# Runs the built program, $PROGRAM, on drills that are large in each way.
set -eu

expect_count() {
  found=$(grep -cE -- "$2" out || true)
  test "$found" = "$1" || { echo "expected $1 lines like '$2', but got $found"; exit 1; }
}

# Prints the second argument for each number from 0 to the first, in place of &.
for_each() { seq 0 "$1" | sed "s/.*/$2/"; }

{ for_each 299 'hold library& gazette 1 news'; echo 'hold oak gazette 1 smudge'; } > libraries.txt
"$PROGRAM" drill libraries.txt --days 2 > out
expect_count 1 'repaired: smudge -> news, backed by library0 .* library299$'

{ for_each 199 'hold odd& gazette 1 x&'; for_each 200 'hold good& gazette 1 news'; } > odd.txt
"$PROGRAM" drill odd.txt --days 1 > out
expect_count 200 'repaired: x[0-9]+ -> news, backed by good0 .* good200$'

{ for_each 49999 'hold oak item& 1 news'; for_each 49999 'hold elm item& 1 news'; } > items.txt
"$PROGRAM" drill items.txt > out
expect_count 100000 ' never '

{ cat items.txt; for_each 49999 'at & 9 poll oak item&'; } > requests.txt
"$PROGRAM" drill requests.txt --days 50000 > out
expect_count 50000 'poll requested$'
expect_count 1 '^Polls  150,000 started'

{
  for library in elm ash yew; do echo hold $library gazette 1 $(for_each 99999 news); done
  echo hold oak gazette 1 $(for_each 99999 smudge)
  for_each 99999 'at 0 9 reverse oak gazette &'
} > blocks.txt
"$PROGRAM" drill blocks.txt --days 2 > out
expect_count 100000 'reversed: news -> smudge$'

# The largest numbers that a drill and its options allow still fit the clock.
cat > far.txt <<END
hold oak gazette 1000000 news
hold elm gazette 1000000 news
at 1000000 23 link oak elm 1000000
at 1000000 23 crash elm 1000000
at 1000000 23 damage elm gazette 0 smudge
END
"$PROGRAM" drill --days 3000000 --poll-days 2999999 far.txt > out
expect_count 1 '^Polls  4 started'
expect_count 1 '^1000000 +23 +elm +gazette +0 +damaged: news -> smudge$'
