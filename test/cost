# Helps the scripts that measure what a search costs. They read it with `.`, and it isn't run alone.

# Runs the program, and saves what it prints in the file out. Sets `spent` to its processor time, in
# hundredths of a second. A run that hasn't ended in a minute is a failure.
measure() {
  (
    code=0
    timeout 60 "$PROGRAM" "$@" > out || code=$?
    [ "$code" -le 1 ] || { echo "$*: it exited with $code" >&2; exit 1; }
    times
  ) > times
  spent=$(tail -n 1 times | awk -F '[ms]' '{ print int(($1 * 60 + $2) * 100) }')
}

# Measures a run, which may take no more than the first argument's hundredths of a second. Other
# work on the machine only slows it, so it's the best of three that counts.
expect_within() {
  allowed=$1
  shift
  for _ in 1 2 3; do
    measure "$@"
    if [ "$spent" -le "$allowed" ]; then return; fi
  done

  echo "$*: it took ${spent}0 ms, where ${allowed}0 ms were allowed"
  exit 1
}

expect_line() {
  grep -qx -- "$1" out || { echo "expected the line '$1', but got: $(cat out)"; exit 1; }
}
