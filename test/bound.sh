#!/bin/sh
# Checks the searches of all lengths, which end at the bound.
set -eu
. "$(dirname "$0")/helpers"

# A search of all lengths finds just what 1..60 does, and says how far the numbers go.
bound='Bound: from 61 digits on, every sum is too small.'
expect_exit 0 1..60
numbers=$(grep '^[0-9]' out)
expect_exit 0 all
expect_output "$numbers" 'Complete: 89 numbers of any length in base 10.' 'Longest: 39 digits.' \
  "$bound" 'Work: 13,010,333 steps settled 396,704,524,215 choices of digit counts.' \
  "Saved: 396,691,513,882 steps (99.99%), $against"

# A stopped one says where to go on from.
expect_exit 1 38..all --limit 717670
expect_output 12815792078366059955099770545296129367 \
  'Stopped by the work limit at length 39: 1 number of 38 or more digits in base 10 so far, and there may be more.' \
  'Longest so far: 38 digits.' "$bound" \
  'Work: 717,670 steps settled 1,362,649,145 choices of digit counts, and left 1,677,106,640 at that length.' \
  "Saved: 1,361,931,475 steps (99.94%), $against" 'Next: search 39..all with a higher --limit.'
expect_exit 1 all --base 1000 --limit 0
expect_output \
  'Stopped by the work limit at length 1: 0 numbers of any length in base 1000 so far, and there may be more.' \
  'Longest so far: none.' 'Bound: from 16,618 digits on, every sum is too small.' \
  'Work: 0 steps settled 0 choices of digit counts, and left 1,000 at that length.' \
  "Saved: nothing, $against" 'Next: search 1..all with a higher --limit.'

# The bound in base 1,000 is right, and takes no more than a second of processor time.
expect_bound() {
  measure 100000..all --base 1000 --values "$1"
  [ "$spent" -le 100 ] || { echo "$1: finding the bound took ${spent}0 ms"; exit 1; }
  expect_line 'Complete: .*'
  expect_line "Bound: from $2 digits on, every sum is too small."
}

expect_bound 'd^n' 16,618
expect_bound 'n^d' 1,002
expect_bound 'd^d' 1,001
expect_bound 'd!' 857
