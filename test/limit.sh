#!/bin/sh
# Checks what a search prints when it meets its limit.
set -eu
. "$(dirname "$0")/helpers"

# A search that ends on the very last step of its limit is complete.
expect_exit 0 39 -l 605364
expect_output 115132219018763992565095597973971522400 115132219018763992565095597973971522401 \
  'Complete: 2 numbers of 39 digits in base 10.' \
  'Work: 605,364 steps settled 1,677,106,640 choices of digit counts.' \
  "Saved: 1,676,501,276 steps (99.96%), $against"
expect_exit 0 38..39 -l 1323034
expect_output 12815792078366059955099770545296129367 \
  115132219018763992565095597973971522400 115132219018763992565095597973971522401 \
  'Complete: 3 numbers of 38 to 39 digits in base 10.' \
  'Work: 1,323,034 steps settled 3,039,755,785 choices of digit counts.' \
  "Saved: 3,038,432,751 steps (99.95%), $against"
expect_exit 0 1..127 -b 3 -l 152
expect_output 0 1 2 12 22 122 'Complete: 6 numbers of 1 to 127 digits in base 3.' \
  'Work: 152 steps settled 357,759 choices of digit counts.' \
  "Saved: 357,607 steps (99.95%), $against"

# A length that gets no steps has all of its choices left.
stopped='Stopped by the work limit at length 39:'
so_far='digits in base 10 so far, and there may be more.'
left='choices of digit counts, and left 1,677,106,640 at that length.'
expect_exit 1 38..39 -l 717670
expect_output 12815792078366059955099770545296129367 "$stopped 1 number of 38 to 39 $so_far" \
  "Work: 717,670 steps settled 1,362,649,145 $left" "Saved: 1,361,931,475 steps (99.94%), $against"
expect_exit 1 39 -l 0
expect_output "$stopped 0 numbers of 39 $so_far" "Work: 0 steps settled 0 $left" \
  "Saved: nothing, $against"

# A stopped search never calls itself complete.
expect_exit 1 60 --base 16 --limit 1000000
expect_line 'Stopped by the work limit at length 60: .*, and there may be more.'
expect_line 'Work: 1,000,000 steps .*'
if grep -i complete out; then exit 1; fi

# Long numbers in a large base stop at the same branches every time.
measure 1000 --base 1000 --values 'd^1499' --limit 2000000
[ "$(cksum < out)" = '1105709974 2051' ] || { echo "a stopped search's figures changed"; exit 1; }
