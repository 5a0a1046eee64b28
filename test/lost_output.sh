#!/bin/sh
# Checks that a search whose output can't be written says so, whether or not its limit stops it.
set -u

if [ ! -w /dev/full ]; then
  echo "there's no /dev/full" > "$SKIP_FILE"
  exit 0
fi

for arguments in '1..39' '1..39 -l 500000' '3 -l 0' all 'all -l 0' 61..all; do
  for output in '> /dev/full' '>&-'; do
    message=$(eval "\"\$PROGRAM\" $arguments 2>&1 $output")
    code=$?
    if [ "$code: $message" != "101: The program couldn't write its standard output." ]; then
      echo "$arguments $output: it exited with $code, and said '$message'"
      exit 1
    fi
  done
done

# A reader that has gone is no error, even where its signal is ignored.
mkfifo pipe
exec 3<> pipe 4> pipe 3<&-
trap '' PIPE
for limit in 0 1000; do
  "$PROGRAM" 3 -l "$limit" >&4
  code=$?
  [ "$code" = 141 ] || { echo "3 -l $limit: a closed pipe made it exit with $code"; exit 1; }
done
