#!/bin/sh
# Checks that a run that's killed keeps the numbers that it has found, and has no summary.
set -eu
. "$(dirname "$0")/helpers"

# The short lengths' numbers reach the file while the long ones are searched, which takes hours.
expect_exit 0 1..8 --base 16
grep -v '^[A-Z]' out > short
: > out
timeout 60 "$PROGRAM" 1..100 --base 16 --limit 1000000000000000 > out &
searching=$!
for _ in $(seq 300); do
  if grep -qx "$(tail -n 1 short)" out; then break; fi
  sleep 0.1
done
kill "$searching"
wait "$searching" 2> err || true
head -n "$(wc -l < short)" out | cmp - short || { echo "a killed run lost its numbers"; exit 1; }
if grep '^[A-Z]' out; then exit 1; fi
