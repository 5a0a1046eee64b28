// These tests run the real main on a simulated machine.
import server/scenarios { CommandResult, run_command }
import ./helpers { parsed }
import ./model

fn with_tool(scene: fn()) { scenarios.run(main, autostart: false, scene) }

// The numbers that a complete search prints, above its three lines of summary.
fn numbers(arguments: Str) -> Text {
  ran = run_command(arguments)
  lines = ran.stdout.lines()
  expect ran.exit_code == 0 and ran.stderr == "" and lines[lines.size - 3].starts_with("Complete: ")
  lines[..lines.size - 3].join(" ")
}

// ---- The numbers that are found

test "it finds the numbers of well-known families" with scenarios {
  with_tool(() => {
    expect numbers("3") == "153 370 371 407"
    expect numbers("1..9 --values d^4") == "0 1 1634 8208 9474"
    expect numbers("1..9 --values d!") == "1 2 145 40585"
    expect numbers("1..11 --values d^d") == "1 3435"
    expect numbers("9 -v 0,1,4,27,256,3125,46656,823543,16777216,387420489") == "438579088"
    expect numbers("2..9 --base 3") == "12 22 122"
  })
}

test "it finds numbers with letters, in large bases and under negative values" with scenarios {
  with_tool(() => {
    expect numbers("2 --base 12") == "25 a5"
    expect numbers("2 --base 37") == "4:12 7:15 18:19 19:19 30:15 33:12"
    expect numbers("2 --base 2 --values -5,7") == "10"
  })
}

test "above base 36, a number of one digit has no colon" with scenarios {
  stdout = """
    0
    1
    4:12
    7:15
    18:19
    19:19
    30:15
    33:12
    Complete: 8 numbers of 1 to 3 digits in base 37.
    Work: 5,839 steps settled 9,879 choices of digit counts.
    Saved: 4,040 steps (40.89%), against a step for each choice settled.

    """
  with_tool(() => {
    expect run_command("1..3 --base 37 --values d^2") == CommandResult { exit_code: 0, stdout }
  })
}

test "huge values of opposite signs may cancel" with scenarios {
  zeros = "0".repeat(79)
  stdout = """
    10
    Complete: 1 number of 2 digits in base 2.
    Work: 3 steps settled 3 choices of digit counts.
    Saved: nothing, against a step for each choice settled.

    """
  with_tool(() => {
    expect run_command("2 --base 2 --values=-1{zeros}0,1{zeros}2")
      == CommandResult { exit_code: 0, stdout }
  })
}

type Value = Int where -10 <= it <= 40

test "the output matches trying every number" (table: [Value; 4]) with scenarios {
  expected = [1, 2, 3, 4].flat_map(length => model.by_every_number(table.map(v => Int(v)), length))
  with_tool(() => {
    expect numbers("1..4 --base 4 --values {table.map(value => "{value}").join(",")}")
      == expected.map(digits => digits.map(digit => "{digit}").join("")).join(" ")
  })
}

// ---- Formulas

test "a formula with no d still serves for a range" with scenarios {
  with_tool(() => { expect numbers("1..9 --values 2^n") == "2" })
}

test "a power may be one more than the length" with scenarios {
  stdout = """
    0
    1
    4150
    4151
    564240140138
    Complete: 5 numbers of 1 to 12 digits in base 10.
    Work: 7,797 steps settled 646,645 choices of digit counts.
    Saved: 638,848 steps (98.79%), against a step for each choice settled.

    """
  with_tool(() => {
    expect run_command("1..12 --values d^(n+1)") == CommandResult { exit_code: 0, stdout }
  })
}

test "a power may be one less than the length" with scenarios {
  stdout = """
    1
    194979
    14459929
    Complete: 3 numbers of 1 to 10 digits in base 10.
    Work: 5,071 steps settled 184,755 choices of digit counts.
    Saved: 179,684 steps (97.25%), against a step for each choice settled.

    """
  with_tool(() => {
    expect run_command("1..10 --values d^(n-1)") == CommandResult { exit_code: 0, stdout }
  })
}

test "a formula may add to the digit" with scenarios {
  stdout = """
    141
    251
    560
    664807556
    424710875510
    863812804425
    Complete: 6 numbers of 1 to 12 digits in base 10.
    Work: 27,771 steps settled 646,645 choices of digit counts.
    Saved: 618,874 steps (95.70%), against a step for each choice settled.

    """
  with_tool(() => {
    expect run_command("1..12 --values (d+1)^n") == CommandResult { exit_code: 0, stdout }
  })
}

test "a formula may add on both sides, with spaces" with scenarios {
  stdout = """
    3101013
    10330100
    Complete: 2 numbers of 1 to 8 digits in base 4.
    Work: 215 steps settled 494 choices of digit counts.
    Saved: 279 steps (56.47%), against a step for each choice settled.

    """
  with_tool(() => {
    expect run_command("1..8 --base 4 --values '( n + 2 ) ^ (d+1)'")
      == CommandResult { exit_code: 0, stdout }
  })
}

test "a formula is searched just as the list of its values is" with scenarios {
  (length, limit) = (each(1, 2, 7), each(50, 1_000_000))
  (formula, listed) = each(
    ("d^(n+1)", List.filled_by(10, digit => digit.pow(length + 1))),
    ("d^(n-1)", List.filled_by(10, digit => digit.pow(length - 1))),
    ("(n-1)^d", List.filled_by(10, digit => (length - 1).pow(digit))),
    ("(d+1)^n", List.filled_by(10, digit => (digit + 1).pow(length))),
    ("(n+2)^(d+1)", List.filled_by(10, digit => (length + 2).pow(digit + 1))),
  )
  with_tool(() => {
    expect run_command("{length} -l {limit} -v {formula}")
      == run_command("{length} -l {limit} -v {listed.map(value => "{value}").join(",")}")
  })
}

// ---- The work limit

test "a stopped search says so, and exits with 1" with scenarios {
  stdout = """
    Stopped by the work limit at length 3: 0 numbers of 3 digits in base 10 so far, and there may be more.
    Work: 2 steps settled 10 choices of digit counts, and left 210 at that length.
    Saved: 8 steps (80.00%), against a step for each choice settled.

    """
  with_tool(() => {
    expect run_command("3 --limit 2") == CommandResult { exit_code: 1, stdout }
  })
}

test "a limit that runs out between two lengths still stops the search" with scenarios {
  with_tool(() => {
    expect numbers("1 --base 2 --limit 2") == "0 1"
    ran = run_command("1..2 --base 2 --limit 2")
    expect ran.exit_code == 1
      and ran.stdout.starts_with("0\n1\nStopped by the work limit at length 2")
  })
}

test "the limit stops a search under a formula that adds" with scenarios {
  stdout = """
    4150
    4151
    Stopped by the work limit at length 6: 2 numbers of 4 to 10 digits in base 10 so far, and there may be more.
    Work: 400 steps settled 7,650 choices of digit counts, and left 72 at that length.
    Saved: 7,250 steps (94.77%), against a step for each choice settled.

    """
  with_tool(() => {
    expect run_command("4..10 --values d^(n+1) --limit 400")
      == CommandResult { exit_code: 1, stdout }
  })
}

test "the limit stops a sweep of wide digits, which keeps its numbers" with scenarios {
  stdout = """
    y5fok
    zgli7
    Stopped by the work limit at length 5: 2 numbers of 5 digits in base 36 so far, and there may be more.
    Work: 50,000 steps settled 387,306 choices of digit counts, and left 270,702 at that length.
    Saved: 337,306 steps (87.09%), against a step for each choice settled.

    """
  with_tool(() => {
    expect run_command("5 --base 36 --limit 50000") == CommandResult { exit_code: 1, stdout }
  })
}

test "the limit stops the walkers in a base that's too large to sweep" with scenarios {
  stdout = """
    Stopped by the work limit at length 4: 0 numbers of 4 digits in base 70 so far, and there may be more.
    Work: 100,000 steps settled 505,282 choices of digit counts, and left 583,148 at that length.
    Saved: 405,282 steps (80.20%), against a step for each choice settled.

    """
  with_tool(() => {
    expect run_command("4 --base 70 --limit 100000") == CommandResult { exit_code: 1, stdout }
  })
}

test "the limit stops the walkers under a value that's too large to sweep" with scenarios {
  powers = List.filled_by(9, digit => "{digit.pow(12)}").join(",")
  huge = "1" + "0".repeat(300)
  stdout = """
    Stopped by the work limit at length 12: 0 numbers of 12 digits in base 10 so far, and there may be more.
    Work: 1,500 steps settled 195,857 choices of digit counts, and left 98,073 at that length.
    Saved: 194,357 steps (99.23%), against a step for each choice settled.

    """
  with_tool(() => {
    expect run_command("12 --values {powers},{huge} --limit 1500")
      == CommandResult { exit_code: 1, stdout }
  })
}

test "the limit may run out among the lengths past the bound" with scenarios {
  stdout = """
    0
    1
    2
    12
    22
    122
    Stopped by the work limit at length 10: 6 numbers of 1 to 12 digits in base 3 so far, and there may be more.
    Work: 34 steps settled 219 choices of digit counts, and left 66 at that length.
    Saved: 185 steps (84.47%), against a step for each choice settled.

    """
  with_tool(() => {
    expect run_command("1..12 --base 3 --limit 34") == CommandResult { exit_code: 1, stdout }
  })
}

// ---- All lengths, and the bound

test "a search of all lengths says how far the numbers go" with scenarios {
  stdout = """
    1
    4624
    Complete: 2 numbers of any length in base 10.
    Longest: 4 digits.
    Bound: from 12 digits on, every sum is too small.
    Work: 3,934 steps settled 352,715 choices of digit counts.
    Saved: 348,781 steps (98.88%), against a step for each choice settled.

    """
  with_tool(() => {
    expect run_command("all --values n^d") == CommandResult { exit_code: 0, stdout }
  })
}

test "the last length within reach is searched" with scenarios {
  stdout = """
    500
    1000
    Complete: 2 numbers of 2 or more digits in base 10.
    Longest: 4 digits.
    Bound: from 5 digits on, every sum is too small.
    Work: 228 steps settled 990 choices of digit counts.
    Saved: 762 steps (76.96%), against a step for each choice settled.

    """
  with_tool(() => {
    expect run_command("2..all --values=250,250,-99999,0,0,0,0,0,0,0")
      == CommandResult { exit_code: 0, stdout }
  })
}

test "length 1 is searched even if no value is positive" with scenarios {
  stdout = """
    0
    Complete: 1 number of any length in base 2.
    Longest: 1 digit.
    Bound: from 2 digits on, every sum is too small.
    Work: 2 steps settled 2 choices of digit counts.
    Saved: nothing, against a step for each choice settled.

    """
  with_tool(() => {
    expect run_command("1..all --base 2 --values=0,-5") == CommandResult { exit_code: 0, stdout }
  })
}

test "all lengths are searched under a formula that adds" with scenarios {
  stdout = """
    0
    1
    20
    21
    32122
    210030
    210031
    212030
    212031
    220023
    222023
    1302202
    3031010
    3031011
    11003212
    11023212
    21313020
    21313021
    10012133212
    102111231332
    120120331033
    120122331033
    Complete: 22 numbers of any length in base 4.
    Longest: 12 digits.
    Bound: from 19 digits on, every sum is too small.
    Work: 462 steps settled 7,314 choices of digit counts.
    Saved: 6,852 steps (93.68%), against a step for each choice settled.

    """
  with_tool(() => {
    expect run_command("all --base 4 --values d^(n+1)") == CommandResult { exit_code: 0, stdout }
  })
}

test "all lengths are searched past one that's out of reach" with scenarios {
  stdout = """
    13177388
    Complete: 1 number of any length in base 10.
    Longest: 8 digits.
    Bound: from 12 digits on, every sum is too small.
    Work: 4,097 steps settled 352,715 choices of digit counts.
    Saved: 348,618 steps (98.83%), against a step for each choice settled.

    """
  with_tool(() => {
    expect run_command("all --values (n-1)^d") == CommandResult { exit_code: 0, stdout }
  })
}

// A search's exit code, its numbers, and its Work and Saved lines.
fn findings(arguments: Str) -> (Int, List<Text>) {
  ran = run_command(arguments)
  kept = ran.stdout.lines().filter(line => {
    line[0].is_digit() or line.starts_with("Work: ") or line.starts_with("Saved: ")
  })

  (ran.exit_code, kept.map(line => "{line}"))
}

test "all lengths are searched just as the range below the bound is" with scenarios {
  // In base 3 the bound is 8, and the lengths below it take 32 steps.
  (first, limit) = (each(1, 3, 7), each(0, 1, 20, 31, 32, 33))
  with_tool(() => {
    expect findings("{first}..all -b 3 -l {limit}") == findings("{first}..7 -b 3 -l {limit}")
  })
}

test "from the bound on there's nothing to search, so it takes no steps" with scenarios {
  stdout = """
    Complete: 0 numbers of 61 or more digits in base 10.
    Longest: none.
    Bound: from 61 digits on, every sum is too small.
    Work: 0 steps settled 0 choices of digit counts.
    Saved: nothing, against a step for each choice settled.

    """
  with_tool(() => {
    expect run_command("61..all --limit 0") == CommandResult { exit_code: 0, stdout }
  })
}

test "a search of all lengths from far past the bound is complete at once" with scenarios {
  with_tool(() => {
    ran = run_command("72057594037927936..all --limit 0")
    expect ran.exit_code == 0
      and ran.stdout.starts_with("Complete: 0 numbers of 72,057,594,037,927,936 or more digits")
      and ran.stdout.contains("Bound: from 61 digits on")
  })
}

// What a range prints if each of its lengths is searched, however far past the bound.
fn one_by_one(text: Str, base: Base, first: Size, last: Size, limit: Steps) -> CommandResult {
  digit_values = parsed(text)
  var totals = Report(base, Lengths { first, last }), stdout = ""
  for length in first..=last {
    outcome = search.run(digit_values.puzzle(base, length), limit - totals.steps)
    for number in outcome.numbers { stdout.add("{numeral(number, base)}\n") }
    totals.add(outcome)
    if not outcome.is_complete() { break }
  }

  CommandResult { exit_code: u8(not totals.is_complete()), stdout: "{stdout}{totals.summary()}\n" }
}

test "a range across the bound prints what searching each length would, under any limit"
    with scenarios {
  formula = each("d^n", "(n-1)^d", "d!", "0,-5,-1", "2^3")
  first = each(1, 2, 7, 8, 12)
  with_tool(() => {
    for limit in 0..45 {
      expect run_command("{first}..12 -b 3 -v {formula} -l {limit}")
        == one_by_one(formula, 3, first, 12, limit)
    }
  })
}

// ---- The command line

test "the help tells of all" with scenarios {
  with_tool(() => {
    expect run_command("--help").stdout.contains("39..all, or all")
  })
}

test "the help and the message for bad values show d^(n+1)" with scenarios {
  with_tool(() => {
    expect run_command("--help").stdout.contains("d^(n+1)")
    expect run_command("3 --values cubes").stderr.contains("d^(n+1)")
  })
}

test "a wrong command line is refused" with scenarios {
  (arguments, message) = each(
    ("0", "LENGTH has to be"),
    ("9..3", "LENGTH has to be"),
    ("0..all", "LENGTH has to be"),
    ("all..5", "LENGTH has to be"),
    ("5..", "39..all, or all"),
    ("all --values 2^n", "needs a list, or a formula with d"),
    ("9..all --values 2^3", "needs a list, or a formula with d"),
    ("all --values (n+1)^2", "needs a list, or a formula with d"),
    ("all --values (d+1)^n", "all lengths are within reach"),
    ("all --values (d+10)^n", "all lengths are within reach"),
    ("9..all --values (d+2)^(n+1)", "all lengths are within reach"),
    ("all --values 1,2,3", "has to list 10 values"),
    ("3 --base 1", "must be at least 2"),
    ("3 --limit -1", "can't be negative"),
    ("3 --values 1,2,3", "has to list 10 values"),
    ("3 --values cubes", "whole numbers between commas"),
    ("3 --values (d-1)^n", "--values has to be"),
    ("3 --values d^n+1", "--values has to be"),
  )
  with_tool(() => {
    ran = run_command(arguments)
    expect ran.exit_code == 2 and ran.stdout == "" and ran.stderr.contains(message)
  })
}
