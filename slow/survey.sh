#!/bin/sh
# Runs a survey of 1.8 billion steps, and checks that it prints just what the walkers alone would.
# Run it as `PROGRAM=tmp/main slow/survey.sh` after `stet build`. It takes two seconds then, but
# nearly two minutes with the development build that `stet test --scripts` uses.
set -eu

expect_checksum() {
  expected=$1
  shift
  [ "$("$PROGRAM" "$@" | cksum)" = "$expected" ] || { echo "$*: the output has changed"; exit 1; }
}

expect_checksum '883427450 1778' 1..60
expect_checksum '369637626 1970' 1..70 --base 12
expect_checksum '1712734371 2519' 1..30 --base 16
expect_checksum '3447133091 501' 1..12 --base 36
