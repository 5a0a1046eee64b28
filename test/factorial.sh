#!/bin/sh
# Checks that d! is about as quick as d^d, whose values are larger.
set -eu
. "$(dirname "$0")/cost"

expect_as_quick() {
  measure "$@" --values 'd^d'
  expect_within $((2 * spent + 20)) "$@" --values 'd!'
}

expect_as_quick 1 --base 10000 --limit 0
expect_line 'Work: 0 steps settled 0 choices of digit counts, and left 10,000 at that length.'
expect_as_quick all --base 20000 --limit 0
expect_line 'Bound: from 17,983 digits on, every sum is too small.'
