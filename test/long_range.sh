#!/bin/sh
# Checks that the lengths from the bound on add no noticeable time to a search.
set -eu
. "$(dirname "$0")/helpers"

measure all
grep '^[0-9]' out > numbers
for_all=$spent

expect_within $((2 * for_all + 100)) 1..100000
grep '^[0-9]' out | cmp - numbers
expect_line 'Complete: 89 numbers of 1 to 100,000 digits in base 10.'
expect_line 'Work: 13,110,273 steps settled 27,572,479,387,625,429,282,964,310,984,735,898,240,967,500 choices of digit counts.'
expect_line 'Saved: 27,572,479,387,625,429,282,964,310,984,735,898,227,857,227 steps (99.99%), against a step for each choice settled.'

expect_within $((2 * for_all + 100)) 1..1000000000000
grep '^[0-9]' out | cmp - numbers
expect_line 'Stopped by the work limit at length 986989728: 89 numbers of 1 to 1,000,000,000,000 digits in base 10 so far, and there may be more.'
expect_line 'Work: 1,000,000,000 steps settled 241,748,236,719,214,700,978,804,395,849,351,777,856,339,875,380,543,104,428,952,457,392,198,824,745,304,927,695 choices of digit counts, and left 2,449,349,064,747,457,037,149,675,339,370,419,241,651,316,105,495,913,574,785,982,548,667,404,416,445 at that length.'
expect_line 'Saved: 241,748,236,719,214,700,978,804,395,849,351,777,856,339,875,380,543,104,428,952,457,392,198,824,744,304,927,695 steps (99.99%), against a step for each choice settled.'

expect_within 100 1000000000000
expect_line 'Complete: 0 numbers of 1,000,000,000,000 digits in base 10.'
expect_line 'Work: 1 step settled 2,755,731,922,522,597,001,766,065,917,107,609,815,917,107,758,137,676,367,585,221,009,702,170,634,920,638,152,281,746,034,575,000,000,001 choices of digit counts.'
expect_line 'Saved: 2,755,731,922,522,597,001,766,065,917,107,609,815,917,107,758,137,676,367,585,221,009,702,170,634,920,638,152,281,746,034,575,000,000,000 steps (99.99%), against a step for each choice settled.'

expect_within 100 2..1000000 --values '(n-1)^d'
expect_line 13177388
expect_line 'Complete: 1 number of 2 to 1,000,000 digits in base 10.'
expect_line 'Work: 1,004,084 steps settled 275,588,349,129,193,714,218,963,266,660,718,953,485,866,609,784,674,990 choices of digit counts.'
expect_line 'Saved: 275,588,349,129,193,714,218,963,266,660,718,953,485,866,609,783,670,906 steps (99.99%), against a step for each choice settled.'

expect_within 100 1..1000000000 --values 'd!'
expect_line 'Stopped by the work limit at length .*: 4 numbers of 1 to 1,000,000,000 digits .*'

# No sum of cubes reaches 5 digits, and each later length costs just a step.
expect_work 6 100,378 1..100000 --values 'd^3'

# The choices past the bound are soon counted in a large base too, though that figure has 145,000
# digits.
expect_within 100 100000..1000000 --base 100000 --values 'd^2'
[ "$(cksum < out)" = '3819435214 388263' ] || { echo "the large base's figures changed"; exit 1; }
