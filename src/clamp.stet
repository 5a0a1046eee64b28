// Shortens the values that are too far from 0 for any solution to use.
//
// A sum with such a value in it is too large, or too small, whatever fills the other places. It
// still is with the value clamped, so a walker takes the same steps, with far shorter sums to add.
import big { Integer, power }
import ./puzzle { Digits, Puzzle, find_greatest, spelled_fits }

pub fn clamped(puzzle: Puzzle) -> Puzzle {
  claim result.length == puzzle.length and result.base() == puzzle.base()
  claim every number: Digits { result.is_solution(number) == puzzle.is_solution(number) }

  // Every value lies between `least` and `greatest`, and so does 0.
  zero = Integer.from_int(0)
  most_valuable = puzzle.values[find_greatest(puzzle.values)]
  greatest = if most_valuable.negative { zero } else { most_valuable }
  var least = zero
  for value in puzzle.values {
    if value.compare(least) < 0 { least = value }
  }

  // The numbers are from 0 up to this power, and the other places may offset some of a value.
  others = puzzle.length - 1
  too_large = Integer.from_int(puzzle.base()).pow(puzzle.length).sub(least.mul_int(others))
  too_small = greatest.mul_int(-others).sub_int(1)
  values = puzzle.values.map(value => clamp(value, too_small, too_large))
  short = Puzzle { values, length: puzzle.length }
  prove every number: Digits { short.is_solution(number) == puzzle.is_solution(number) } by {
    keeps_solution(puzzle, short, number, least.value(), greatest.value())
  }

  short
}

fn clamp(value: Integer, low: Integer, high: Integer) -> Integer {
  claim result.value() == within(value.value(), low.value(), high.value())

  if value.compare(low) < 0 { low } else if value.compare(high) > 0 { high } else { value }
}

spec fn within(value: Int, low: Int, high: Int) -> Int {
  if value < low { low } else if value > high { high } else { value }
}

spec fn lie_between(values: [Integer], least: Int, greatest: Int) -> Bool {
  every value in values { least <= value.value() <= greatest }
}

proof fn keeps_solution(exact: Puzzle, short: Puzzle, number: [Size], least: Int, greatest: Int) {
  spec low = -(exact.length - 1) * greatest - 1
  spec high = power(exact.values.size, exact.length) - (exact.length - 1) * least

  require short.length == exact.length, short.values.size == exact.values.size
  require least <= 0 <= greatest, lie_between(exact.values, least, greatest)
  require every digit, value in exact.values {
    short.values[digit].value() == within(value.value(), low, high)
  }

  claim short.is_solution(number) == exact.is_solution(number)

  if number.size == exact.length and number.all(digit => digit < exact.values.size) {
    spelled_fits(number, exact.values.size)
    changed = number.find_where(digit => short.values[digit].value() != exact.values[digit].value())

    // With a clamped value, neither sum is a number of this length. Otherwise they agree.
    if changed is some(at) {
      others_offset_little(exact, number, at, least, greatest)
      others_offset_little(short, number, at, least, greatest)
    }
  }
}

proof fn others_offset_little(puzzle: Puzzle, number: [Size], at: Int, least: Int, greatest: Int) {
  spec others = puzzle.digit_sum(number) - puzzle.values[number[at]].value()

  require 0 <= at < number.size, every digit in number { digit < puzzle.values.size }
  require lie_between(puzzle.values, least, greatest)

  claim (number.size - 1) * least <= others <= (number.size - 1) * greatest
}
