#!/bin/sh
# Checks that the bound in base 1,000 is right, and takes no more than a second of processor time.
set -eu

expect_bound() {
  ("$PROGRAM" 100000..all --base 1000 --values "$1" > out; times) > spent
  grep -qx "Bound: from $2 digits on, every sum is too small." out || { cat out; exit 1; }

  hundredths=$(tail -n 1 spent | awk -F '[ms]' '{ print int(($1 * 60 + $2) * 100) }')
  [ "$hundredths" -le 100 ] || { echo "$1: finding the bound took ${hundredths}0 ms"; exit 1; }
}

expect_bound 'd^n' 16,618
expect_bound 'n^d' 1,002
expect_bound 'd^d' 1,001
expect_bound 'd!' 857
