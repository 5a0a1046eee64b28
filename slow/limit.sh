#!/bin/sh
# Tries the limit on searches of hundreds of millions of steps. Run it as slow/survey.sh says.
set -eu

[ "$("$PROGRAM" 34 -b 16 -l 425396102)" = "Complete: 0 numbers of 34 digits in base 16.
Work: 425,396,102 steps settled 1,575,580,702,584 choices of digit counts.
Saved: 1,575,155,306,482 steps (99.97%), against a step for each choice settled." ]
"$PROGRAM" 34 -b 16 -l 425396101 | grep -q '^Work: 425,396,101 steps .* at that length.$'

# The default limit stops this search sooner than a larger one lets it finish.
start=$(date +%s%N)
"$PROGRAM" 40 -b 16 | grep -q '^Work: 1,000,000,000 steps '
middle=$(date +%s%N)
"$PROGRAM" 40 -b 16 -l 100000000000 | grep -q '^Work: 1,690,212,060 steps '
end=$(date +%s%N)
[ $((middle - start)) -lt $((end - middle)) ] || { echo "the stopped search took longer"; exit 1; }

# In a large base, a thirteenth of the steps takes less than half of the time.
start=$(date +%s%N)
[ "$("$PROGRAM" 1000 -b 1000 -v 'd^1499' -l 2000000 | cksum)" = '1105709974 2051' ]
middle=$(date +%s%N)
[ "$("$PROGRAM" 1000 -b 1000 -v 'd^1499' | cksum)" = '657632695 5779' ]
end=$(date +%s%N)
[ $((2 * (middle - start))) -lt $((end - middle)) ] || { echo "base 1,000 stopped slowly"; exit 1; }

# This stops just where it would with its values packed in full. It takes 2.5 GB.
[ "$(timeout 60 "$PROGRAM" 2000 -b 4000 -v 'd!' -l 5000000 | cksum)" = '3972389781 6442' ]
