#!/bin/sh
# Checks that the built program exits with 2 when its command line is wrong.
set -eu
. "$(dirname "$0")/helpers"

expect_exit 2 0
