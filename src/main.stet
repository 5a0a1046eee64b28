// digitsum LENGTH [--base BASE] [--values VALUES] [--limit STEPS]
import cli
import cores
import ./puzzle { Base }
import ./report { Lengths, Report, numeral }
import ./search { Steps }
import ./values { Values }

// Finds the numbers that equal the sum of their own digits' values, as 153 = 1^3 + 5^3 + 3^3 does.
data Options {
  lengths: Text,  // how many digits, such as 3, or a range, such as 1..39
  base: Base = 10,  // the base that the numbers are written in
  values: Text = "d^n",  // a list such as 0,1,8, or d^3, 4^d, d^d or d!, for digit d and length n
  limit: Steps = 1_000_000_000,  // stop after examining this many branches
}

Options is cli.Cli {
  lengths as "LENGTH",
  base as "-b --base BASE",
  values as "-v --values VALUES",
  limit as "-l --limit STEPS"
}

fn main() -> u8 {
  // A script never takes a partial list for a whole one.
  claim if result == 0 {
    every search.run returned outcome { outcome.is_complete() }
  }

  options = cli.read<Options>("digitsum") catch e { return cli.report(e) }
  lengths = Lengths.parse(options.lengths)
    else return refuse("LENGTH has to be 1 or more, or a rising range such as 1..39")
  digit_values = Values.parse(options.values) else return refuse(
    "--values has to be whole numbers between commas, a power such as d^3, or d!"
  )
  if not digit_values.suits(options.base) {
    return refuse("--values has to list {options.base} values, one for each digit of the base")
  }

  totals = print_numbers(options.base, lengths, digit_values, options.limit)
  Console.print(totals.summary())
  if totals.is_complete() { 0 } else { 1 }
}

fn refuse(reason: LogLine) -> u8 { cli.report(cli.invalid("digitsum", reason)) }

// Searches one length after another, with one limit for them all.
fn print_numbers(base: Base, lengths: Lengths, digit_values: Values, limit: Steps) -> Report {
  claim result.steps <= limit
  claim result.is_complete() == every search.run returned outcome { outcome.is_complete() }

  var totals = Report(base, lengths)
  for length in lengths.first..=lengths.last {
    outcome = search.run(digit_values.puzzle(base, length), limit - totals.steps, cores.count())
    for number in outcome.numbers { Console.print(numeral(number, base)) }
    totals.add(outcome)
    if not outcome.is_complete() { break }
  }

  totals
}
