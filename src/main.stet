// digitsum LENGTH [--base BASE] [--values VALUES] [--limit STEPS]
import cli
import io
import system { Stdout }
import ./lengths { Lengths }
import ./numerals { numeral, written }
import ./outcome { Steps }
import ./puzzle { Base, Digits, spelled }
import ./reach
import ./report { Report }
import ./search
import ./values { Values }

// Finds the numbers that equal the sum of their own digits' values, as 153 = 1^3 + 5^3 + 3^3 does.
data Options {
  lengths: Text,    // how many digits, such as 3, a range, such as 1..39 or 39..all, or all
  base: Base = 10,  // the base that the numbers are written in
  // a list such as 0,1,8, or d^3, 4^d, d^d, d^(n+1) or d!, for digit d and length n
  values: Text = "d^n",
  limit: Steps = 1_000_000_000,  // stop after examining this many branches
}

Options is cli.Cli {
  lengths as "LENGTH",
  base as "-b --base BASE",
  values as "-v --values VALUES",
  limit as "-l --limit STEPS"
}

fn main() -> u8 {
  // A script never takes a partial list for a whole one.
  claim if result == 0 {
    every search.run returned outcome { outcome.is_complete() }
  }

  // After a search, 0 or 1 means that all of the output was written.
  claim result > 1
    or print_numbers never called
    or after Console.print(_) returned _ { Stdout.flush returned :done }

  // It searches once, for what the command line asks.
  claim print_numbers.calls.size <= 1
  claim before print_numbers(base, lengths, digit_values, limit) {
    any cli.read<Options>(_, _, _, _, _) returned options {
      base == options.base
        and limit == options.limit
        and Lengths.parse(options.lengths) == lengths
        and Values.parse(options.values) == digit_values
    }
  }

  // It prints that search's numbers and its summary, and nothing else.
  claim every print_numbers(base, _, _, _) returned totals {
    io.printed() == listing(totals.listed, base) + totals.summary() + "\n"
  }

  // The exit code is that search's verdict, unless output was lost.
  claim every print_numbers(_, _, _, _) returned totals {
    if last Stdout.flush returned :done {
      result == Int(not totals.is_complete())
    } else {
      result > 1
    }
  }

  options = cli.read<Options>("digitsum") catch e { return cli.report(e) }
  lengths = Lengths.parse(options.lengths) else return refuse(
    "LENGTH has to be 1 or more, a rising range such as 1..39 or 39..all, or all"
  )
  digit_values = Values.parse(options.values) else return refuse(
    "--values has to be whole numbers between commas, a power such as d^3 or d^(n+1), or d!"
  )
  if not digit_values.suits(options.base) {
    return refuse("--values has to list {options.base} values, one for each digit of the base")
  }

  if lengths.last is none and not digit_values.depends_on_digit() {
    return refuse("to search all lengths, --values needs a list, or a formula with d")
  }

  if lengths.last is none and digit_values.keeps_pace() {
    return refuse("with these --values all lengths are within reach, so LENGTH needs an end")
  }

  totals = print_numbers(options.base, lengths, digit_values, options.limit)
  Console.print(totals.summary())

  // The runtime only reports lost output if main returns 0. This fails for an earlier loss too.
  match Stdout.flush() {
    :done => if totals.is_complete() { 0 } else { 1 }
    :failed(:closed) => 141  // Its reader has had enough, as after `| head`.
    :failed(_) => io.report(101, "The program couldn't write its standard output.")
  }
}

fn refuse(reason: LogLine) -> u8 { cli.report(cli.invalid("digitsum", reason)) }

// Searches one length after another, with one limit for them all.
fn print_numbers(base: Base, lengths: Lengths, digit_values: Values, limit: Steps) -> Report {
  // The report is of the search that was asked for.
  claim result.base == base and result.lengths == lengths
  claim if result.bound is some(bound) { reach.is_bound(digit_values, base, bound) }

  // It prints just the report's numbers. Each was asked for, and comes once.
  claim io.printed() == listing(result.listed, base)
  claim has_only_answers(result, digit_values) and is_rising(result.listed, base)

  // No number is missing from a finished length, or from a complete list, however long it is.
  claim misses_none_so_far(result, digit_values)
  claim if result.is_complete() {
    misses_none(result, digit_values) and not was_search_stopped()
  }

  // It keeps to the limit, and only that stops it, either in a search or past the bound.
  claim result.steps <= limit
  claim if not result.is_complete() {
    result.steps == limit and (was_search_stopped() or reach.is_past_bound returned true)
  }

  // Each finished length was either searched or past the bound, where a length takes one step.
  claim result.next_length - lengths.first == lengths_searched() + result.lengths_past_bound
  claim result.steps == steps_searched() + result.lengths_past_bound

  // Only the lengths below the bound have their values worked out, and only the others are skipped.
  claim before Values.puzzle(_, _, length) { reach.is_below_bound(digit_values, base, length) }
  claim before Report.add_past_bound(so_far, _) {
    reach.is_from_bound_on(digit_values, base, so_far.next_length)
  }

  // A search can take hours, and may be killed, so none starts with a number still in the buffer.
  claim before search.run(_, _) {
    after Console.print(_) returned _ { Stdout.flush called }
  }

  bound = if lengths.last is none { reach.bound(digit_values, base) } else { none }
  var totals = Report(base, lengths, bound)
  for length in lengths.first..totals.last_length() + 1 {
    invariant totals.next_length == length and totals.lengths == lengths and totals.steps <= limit
    invariant has_only_answers(totals, digit_values) and is_rising(totals.listed, base)
    invariant every number in totals.listed { number.size < length }

    if digit_values.has_bound() and reach.is_past_bound(digit_values, base, length) {
      totals.add_past_bound(limit - totals.steps)
      break
    }

    outcome = search.run(digit_values.puzzle(base, length), limit - totals.steps)
    print_each(outcome.numbers, base)
    _ = Stdout.flush()  // If any output is lost, main's last flush says so.
    totals.add(outcome)
    if not outcome.is_complete() { break }
  }

  totals
}

fn print_each(numbers: [Digits], base: Base) {
  claim io.printed() == listing(numbers, base)

  for at, number in numbers {
    invariant io.printed() == listing(numbers[..at], base)

    Console.print(numeral(number, base))
  }
}

// The terms that the claims above use.

spec fn listing(numbers: [Digits], base: Int) -> [u8] {
  numbers.flat_map(number => written(number, base) + "\n")
}

// Shorter numbers come first, and then smaller ones, so none comes twice.
spec fn is_rising(numbers: [Digits], base: Int) -> Bool {
  every i in 0..numbers.size {
    every j in 0..i {
      numbers[j].size < numbers[i].size
        or (numbers[j].size == numbers[i].size
          and spelled(numbers[j], base) < spelled(numbers[i], base))
    }
  }
}

spec fn has_only_answers(totals: Report, digit_values: Values) -> Bool {
  every number in totals.listed {
    totals.lengths.has(number.size) and digit_values.is_answer(number, totals.base)
  }
}

spec fn misses_none(totals: Report, digit_values: Values) -> Bool {
  every number: Digits {
    if totals.lengths.has(number.size) and digit_values.is_answer(number, totals.base) {
      totals.listed.has(number)
    }
  }
}

spec fn misses_none_so_far(totals: Report, digit_values: Values) -> Bool {
  every number: Digits {
    is_finished = totals.lengths.first <= number.size < totals.next_length
    if is_finished and digit_values.is_answer(number, totals.base) { totals.listed.has(number) }
  }
}

// These three are about the searches so far, each of which is of one length.
spec fn was_search_stopped() -> Bool {
  any search.run returned outcome { not outcome.is_complete() }
}

spec fn lengths_searched() -> Int {
  search.run.calls.count(call => call.result?.is_complete() else false)
}

spec fn steps_searched() -> Int { search.run.calls.sum(call => call.result?.steps else 0) }
