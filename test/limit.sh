#!/bin/sh
# Checks that a search which is stopped a step from its end costs about as much as the whole one.
set -eu
. "$(dirname "$0")/cost"

steps=21897361

# Prints the least processor time that three runs took, in hundredths of a second.
cost() {
  for _ in 1 2 3; do
    ("$PROGRAM" 23 --base 16 --limit "$1" > out || true; times) | tail -n 1
  done | awk -F '[ms]' '{ print int(($1 * 60 + $2) * 100) }' | sort -n | head -n 1
}

whole=$(cost "$steps")
grep -q '^Complete: ' out
stopped=$(cost $((steps - 1)))
grep -q '^Stopped by the work limit ' out

if [ "$stopped" -gt $((2 * whole + 5)) ]; then
  echo "the whole search took ${whole}0 ms, but with one step fewer it took ${stopped}0 ms"
  exit 1
fi

# Nor does one that's stopped halfway, with long numbers in a large base.
measure 600 --base 600 --values 'd^899'
expect_line 'Work: 1,913,823 steps .*'
expect_within "$spent" 600 --base 600 --values 'd^899' --limit 1000000

measure 1000 --base 1000 --values 'd^1499' --limit 2000000
[ "$(cksum < out)" = '1105709974 2051' ] || { echo "a stopped search's figures changed"; exit 1; }
