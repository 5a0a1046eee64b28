#!/bin/sh
# Runs the built program, $PROGRAM, on searches of their real size. It runs in an empty folder.
set -eu

# Runs the program, saves what it prints in the files out and err, and checks its exit code.
expect_exit() {
  expected_code=$1
  shift
  code=0
  "$PROGRAM" "$@" > out 2> err || code=$?
  if [ "$code" != "$expected_code" ]; then
    echo "$*: expected exit code $expected_code, but got $code: $(cat err)"
    exit 1
  fi
}

expect_line() {
  grep -qx -- "$1" out || { echo "expected the line '$1', but got: $(cat out)"; exit 1; }
}

# The 88 published narcissistic numbers, and 0. Past 60 digits, even all 9s fall short.
expect_exit 0 1..60
expect_line 'Complete: 89 numbers of 1 to 60 digits in base 10.'
expect_line 115132219018763992565095597973971522401
grep '^[0-9]' out | awk '{ print length }' | uniq -c | awk '{ print $2 ":" $1 }' > by_length
printf '%s\n' 1:10 3:4 4:3 5:3 6:1 7:4 8:3 9:4 10:1 11:8 14:1 16:2 17:3 19:4 20:1 21:2 23:5 24:3 \
  25:5 27:5 29:4 31:3 32:1 33:2 34:1 35:2 37:1 38:1 39:2 | diff - by_length

# A sweep takes just the steps that the walkers did before there was one, however its cores share
# them. One branch that's wrongly dropped or kept would change these figures.
expect_work() {
  expected="Complete: $1 numbers .*"
  work="Work: $2 steps .*"
  shift 2
  expect_exit 0 "$@"
  expect_line "$expected"
  expect_line "$work"
}

expect_work 0 9,014,776 62 --base 12
expect_work 16 11,906,310 21 --base 16
expect_work 2 5,121,141 8 --base 36
for cores in 1 2 7; do
  export STET_CORES=$cores
  expect_work 89 13,010,333 1..60 --limit 13010333
  expect_exit 1 39 --limit 500000
  expect_line 'Work: 500,000 steps settled 1,645,259,398 .*, and left 31,847,242 at that length.'

  # This one is long enough for the crew to grow before it's stopped.
  expect_exit 1 25..30 --base 16 --limit 40000000
  expect_line 'Work: 40,000,000 steps .*'
  if [ "$cores" = 1 ]; then cp out on_one_core; fi
  cmp out on_one_core
done
unset STET_CORES

expect_output() {
  printf '%s\n' "$@" | diff - out
}

# A search that ends on the very last step of its limit is complete.
against='against a step for each choice settled.'
expect_exit 0 39 -l 605364
expect_output 115132219018763992565095597973971522400 115132219018763992565095597973971522401 \
  'Complete: 2 numbers of 39 digits in base 10.' \
  'Work: 605,364 steps settled 1,677,106,640 choices of digit counts.' \
  "Saved: 1,676,501,276 steps (99.96%), $against"
expect_exit 0 38..39 -l 1323034
expect_output 12815792078366059955099770545296129367 \
  115132219018763992565095597973971522400 115132219018763992565095597973971522401 \
  'Complete: 3 numbers of 38 to 39 digits in base 10.' \
  'Work: 1,323,034 steps settled 3,039,755,785 choices of digit counts.' \
  "Saved: 3,038,432,751 steps (99.95%), $against"
expect_exit 0 1..127 -b 3 -l 152
expect_output 0 1 2 12 22 122 'Complete: 6 numbers of 1 to 127 digits in base 3.' \
  'Work: 152 steps settled 357,759 choices of digit counts.' \
  "Saved: 357,607 steps (99.95%), $against"

# A length that gets no steps has all of its choices left.
stopped='Stopped by the work limit at length 39:'
so_far='digits in base 10 so far, and there may be more.'
left='choices of digit counts, and left 1,677,106,640 at that length.'
expect_exit 1 38..39 -l 717670
expect_output 12815792078366059955099770545296129367 "$stopped 1 number of 38 to 39 $so_far" \
  "Work: 717,670 steps settled 1,362,649,145 $left" "Saved: 1,361,931,475 steps (99.94%), $against"
expect_exit 1 39 -l 0
expect_output "$stopped 0 numbers of 39 $so_far" "Work: 0 steps settled 0 $left" \
  "Saved: nothing, $against"

# A search of all lengths finds just what 1..60 does, and says how far the numbers go.
bound='Bound: from 61 digits on, every sum is too small.'
expect_exit 0 1..60
numbers=$(grep '^[0-9]' out)
expect_exit 0 all
expect_output "$numbers" 'Complete: 89 numbers of any length in base 10.' 'Longest: 39 digits.' \
  "$bound" 'Work: 13,010,333 steps settled 396,704,524,215 choices of digit counts.' \
  "Saved: 396,691,513,882 steps (99.99%), $against"
expect_exit 1 38..all --limit 717670
expect_output 12815792078366059955099770545296129367 "$stopped 1 number of 38 or more $so_far" \
  'Longest so far: 38 digits.' "$bound" "Work: 717,670 steps settled 1,362,649,145 $left" \
  "Saved: 1,361,931,475 steps (99.94%), $against" 'Next: search 39..all with a higher --limit.'
expect_exit 1 all --base 1000 --limit 0
expect_output \
  'Stopped by the work limit at length 1: 0 numbers of any length in base 1000 so far, and there may be more.' \
  'Longest so far: none.' 'Bound: from 16,618 digits on, every sum is too small.' \
  'Work: 0 steps settled 0 choices of digit counts, and left 1,000 at that length.' \
  "Saved: nothing, $against" 'Next: search 1..all with a higher --limit.'

expect_exit 1 60 --base 16 --limit 1000000
expect_line 'Stopped by the work limit at length 60: .*, and there may be more.'
expect_line 'Work: 1,000,000 steps .*'
if grep -i complete out; then exit 1; fi

# The short lengths' numbers reach the file while the long ones are searched, which takes hours. So
# a run that's killed keeps them, and has no summary.
expect_exit 0 1..8 --base 16
grep -v '^[A-Z]' out > short
: > out
timeout 60 "$PROGRAM" 1..100 --base 16 --limit 1000000000000000 > out &
searching=$!
for _ in $(seq 300); do
  if grep -qx "$(tail -n 1 short)" out; then break; fi
  sleep 0.1
done
kill "$searching"
wait "$searching" 2> err || true
head -n "$(wc -l < short)" out | cmp - short || { echo "a killed run lost its numbers"; exit 1; }
if grep '^[A-Z]' out; then exit 1; fi

# No sum of cubes reaches 5 digits, and each later length costs just a step.
expect_work 6 100,378 1..100000 --values 'd^3'

# If only the digit 1 has a value, and that's 10^4999, then 10^4999 is the one solution.
long=$(printf '1%04999d' 0)
expect_exit 0 5000 --values "0,$long,0,0,0,0,0,0,0,0"
expect_line 'Complete: 1 number of 5,000 digits in base 10.'
[ "$(head -n 1 out)" = "$long" ]

expect_exit 2 0
