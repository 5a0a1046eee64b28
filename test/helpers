# Helpers for the scripts, which read this file with `.`. Each script runs the built program,
# $PROGRAM, in an empty folder.

# Runs the program, saves what it prints in the files out and err, and checks its exit code.
expect_exit() {
  expected_code=$1
  shift
  code=0
  "$PROGRAM" "$@" > out 2> err || code=$?
  if [ "$code" != "$expected_code" ]; then
    echo "$*: expected exit code $expected_code, but got $code: $(cat err)"
    exit 1
  fi
}

# Checks that the last run printed a line that matches this pattern.
expect_line() {
  grep -qx -- "$1" out || { echo "expected the line '$1', but got: $(cat out)"; exit 1; }
}

# Checks that the last run printed just these lines.
expect_output() {
  printf '%s\n' "$@" | diff - out
}

# Checks that a search is complete, with the first argument's numbers and the second's steps.
expect_work() {
  expected="Complete: $1 numbers .*"
  work="Work: $2 steps .*"
  shift 2
  expect_exit 0 "$@"
  expect_line "$expected"
  expect_line "$work"
}

# How every Saved line ends.
against='against a step for each choice settled.'

# Runs the program, and saves what it prints in the file out. Sets `spent` to its processor time, in
# hundredths of a second. A run that hasn't ended in a minute is a failure.
measure() {
  (
    code=0
    timeout 60 "$PROGRAM" "$@" > out || code=$?
    [ "$code" -le 1 ] || { echo "$*: it exited with $code" >&2; exit 1; }
    times
  ) > times
  spent=$(tail -n 1 times | awk -F '[ms]' '{ print int(($1 * 60 + $2) * 100) }')
}

# Sets `spent` to the least processor time of three runs.
measure_best() {
  least=
  for _ in 1 2 3; do
    measure "$@"
    if [ -z "$least" ] || [ "$spent" -lt "$least" ]; then least=$spent; fi
  done
  spent=$least
}

# Measures a run, which may take no more than the first argument's hundredths of a second. Other
# work on the machine only slows it, so it's the best of three that counts.
expect_within() {
  allowed=$1
  shift
  for _ in 1 2 3; do
    measure "$@"
    if [ "$spent" -le "$allowed" ]; then return; fi
  done

  echo "$*: it took ${spent}0 ms, where ${allowed}0 ms were allowed"
  exit 1
}
