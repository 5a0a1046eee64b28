#!/bin/sh
# Checks that values which are far larger than the length's numbers cost little more than it takes
# to work them out, which is all that a search of no steps does.
set -eu
. "$(dirname "$0")/helpers"

expect_cheap() {
  measure "$@" --limit 0
  expect_within $((2 * spent + 50)) "$@"
}

saved="Saved: nothing, $against"
expect_cheap 1 --base 6000 --values 'd!'
expect_output 1 2 'Complete: 2 numbers of 1 digit in base 6000.' \
  'Work: 11,996 steps settled 6,000 choices of digit counts.' "$saved"

expect_cheap 1 --base 6000 --values 'd^d'
expect_output 1 'Complete: 1 number of 1 digit in base 6000.' \
  'Work: 11,996 steps settled 6,000 choices of digit counts.' "$saved"

expect_cheap 3 --values 'd^1000000'
expect_line 'Work: 32 steps settled 220 choices of digit counts.'
