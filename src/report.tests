fn searched(numbers: List<Digits>, steps: Steps, choices: Int, left: Int) -> Outcome {
  Outcome {
    numbers,
    steps,
    choices: Integer.from_int(choices),
    choices_left: Integer.from_int(left),
  }
}

test "a saving is rounded down" {
  var report = Report(10, Lengths { first: 3, last: 3 })
  report.add(searched([[1, 5, 3]], 1, 1_000_000, 0))
  expect report.summary().lines() == [
    "Complete: 1 number of 3 digits in base 10.",
    "Work: 1 step settled 1,000,000 choices of digit counts.",
    "Saved: 999,999 steps (99.99%), against a step for each choice settled.",
  ]
}

test "a stopped search says where, and saves nothing by what it didn't reach" {
  var report = Report(10, Lengths { first: 2, last: 4 })
  report.add(searched([], 50, 55, 0))
  report.add(searched([], 15, 220, 210))
  expect report.summary().lines() == [
    "Stopped by the work limit at length 3: 0 numbers of 2 to 4 digits in base 10 so far, and there may be more.",
    "Work: 65 steps settled 65 choices of digit counts, and left 210 at that length.",
    "Saved: nothing, against a step for each choice settled.",
  ]
}

test "long lengths have commas, as the other figures do" {
  range = Report(2, Lengths { first: 1000, last: 2000 })
  expect range.summary().contains("1,000 to 2,000 digits")
}

test "the longest number may be of the stopped length, and the lengths to paste have no commas" {
  var report = Report(2, Lengths { first: 1000, last: none }, bound: 2000)
  report.add(searched([List.filled(1000, 1)], 1, 1001, 0))
  report.add(searched([List.filled(1001, 1)], 1, 1002, 2))
  expect report.summary().lines() == [
    "Stopped by the work limit at length 1001: 2 numbers of 1,000 or more digits in base 2 so far, and there may be more.",
    "Longest so far: 1,001 digits.",
    "Bound: from 2,000 digits on, every sum is too small.",
    "Work: 2 steps settled 2,001 choices of digit counts, and left 2 at that length.",
    "Saved: 1,999 steps (99.90%), against a step for each choice settled.",
    "Next: search 1001..all with a higher --limit.",
  ]
}
