#!/bin/sh
# Checks the numbers that searches of a real size find.
set -eu
. "$(dirname "$0")/helpers"

# The 88 published narcissistic numbers, and 0. Past 60 digits, even all 9s fall short.
expect_exit 0 1..60
expect_line 'Complete: 89 numbers of 1 to 60 digits in base 10.'
expect_line 115132219018763992565095597973971522401
grep '^[0-9]' out | awk '{ print length }' | uniq -c | awk '{ print $2 ":" $1 }' > by_length
printf '%s\n' 1:10 3:4 4:3 5:3 6:1 7:4 8:3 9:4 10:1 11:8 14:1 16:2 17:3 19:4 20:1 21:2 23:5 24:3 \
  25:5 27:5 29:4 31:3 32:1 33:2 34:1 35:2 37:1 38:1 39:2 | diff - by_length

# If only the digit 1 has a value, and that's 10^4999, then 10^4999 is the one solution.
long=$(printf '1%04999d' 0)
expect_exit 0 5000 --values "0,$long,0,0,0,0,0,0,0,0"
expect_line 'Complete: 1 number of 5,000 digits in base 10.'
[ "$(head -n 1 out)" = "$long" ]
