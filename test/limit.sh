#!/bin/sh
# Checks that a search which is stopped a step from its end costs about as much as the whole one.
set -eu

steps=21897361

# Prints the least processor time that three runs took, in hundredths of a second.
cost() {
  for _ in 1 2 3; do
    ("$PROGRAM" 23 --base 16 --limit "$1" > out || true; times) | tail -n 1
  done | awk -F '[ms]' '{ print int(($1 * 60 + $2) * 100) }' | sort -n | head -n 1
}

whole=$(cost "$steps")
grep -q '^Complete: ' out
stopped=$(cost $((steps - 1)))
grep -q '^Stopped by the work limit ' out

if [ "$stopped" -gt $((2 * whole + 5)) ]; then
  echo "the whole search took ${whole}0 ms, but with one step fewer it took ${stopped}0 ms"
  exit 1
fi
