#!/bin/sh
# Checks that d! is about as quick as d^d, whose values are larger.
set -eu
. "$(dirname "$0")/helpers"

expect_as_quick() {
  measure "$@" --values 'd^d'
  expect_within $((2 * spent + 20)) "$@" --values 'd!'
}

# Values are worked out to find the bound, to tell a length from it, and for each length's search.
expect_as_quick 1000000..all --base 60000
expect_as_quick 1000000 --base 60000
expect_as_quick 1..5 --base 2000 --limit 20000
expect_as_quick 300..100000 --base 256

# With no steps to take, there's little to do.
expect_as_quick 1 --base 10000 --limit 0
expect_line 'Work: 0 steps settled 0 choices of digit counts, and left 10,000 at that length.'
expect_as_quick all --base 20000 --limit 0
expect_line 'Bound: from 17,983 digits on, every sum is too small.'
