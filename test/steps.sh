#!/bin/sh
# Checks that a sweep takes just the steps that the walkers would, however its cores share them. One
# branch that's wrongly dropped or kept would change these figures.
set -eu
. "$(dirname "$0")/helpers"

expect_work 0 9,014,776 62 --base 12
expect_work 16 11,906,310 21 --base 16
expect_work 2 5,121,141 8 --base 36
for cores in 1 2 7; do
  export STET_CORES=$cores
  expect_work 89 13,010,333 1..60 --limit 13010333
  expect_exit 1 39 --limit 500000
  expect_line 'Work: 500,000 steps settled 1,645,259,398 .*, and left 31,847,242 at that length.'

  # This one is long enough for the crew to grow before it's stopped.
  expect_exit 1 25..30 --base 16 --limit 40000000
  expect_line 'Work: 40,000,000 steps .*'
  if [ "$cores" = 1 ]; then cp out on_one_core; fi
  cmp out on_one_core
done
