#!/bin/sh
# Checks that a stopped search's time goes by its steps.
set -eu
. "$(dirname "$0")/helpers"

# One that's stopped a step from its end costs about as much as the whole search.
steps=21897361
measure_best 23 --base 16 --limit "$steps"
expect_line 'Complete: .*'
expect_within $((2 * spent + 5)) 23 --base 16 --limit $((steps - 1))
expect_line 'Stopped by the work limit .*'

# One that's stopped halfway costs no more than the whole, with long numbers in a large base.
measure 600 --base 600 --values 'd^899'
expect_line 'Work: 1,913,823 steps .*'
expect_within "$spent" 600 --base 600 --values 'd^899' --limit 1000000

# Beyond what the first step costs, an eighth of the steps get a third of the time. That's so for
# short and long numbers, in small and large bases.
while read -r length base values steps; do
  set -- "$length" --base "$base" --values "$values" --limit
  measure "$@" 1
  for_one=$spent
  measure "$@" "$steps"
  expect_line "Stopped by the work limit .*"
  expect_within $((for_one + (spent - for_one) / 3 + 10)) "$@" $((steps / 8))
done <<END
30 16 d^n 16000000
100 64 d^n 8000000
1000 7 d^1082 4000000
3 5000 d^n 32000000
30 2000 d^59 16000000
200 200 d^279 8000000
300 1000 d^499 8000000
300 600 d! 8000000
1500 200 d^n 4000000
END
