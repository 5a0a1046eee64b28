// Puzzles for the tests to share, and plain versions that call nothing of the real search.
import big { Integer }
import random
import ./puzzle { Base, Digits, Length, Puzzle }

pub fn listed(values: [Int], length: Length) -> Puzzle {
  Puzzle { values: values.map(value => Integer.from_int(value)), length }
}

// Each digit is worth itself to the power of the length.
pub fn powers(base: Base, length: Length) -> Puzzle {
  Puzzle { values: List.filled_by(base, digit => Integer.from_int(digit).pow(length)), length }
}

// Makes up a number, and values under which it's a solution. Its last digit occurs only there, and
// is given whatever value makes the sum come out. Runs of one digit put brackets near round
// numbers.
pub fn planted(edit rng: random.Rng, base: Int, length: Int) -> (Puzzle, Digits) {
  last = if base == 2 { 0 } else { rng.below(base) }
  var digits: Digits = []
  while digits.size < length - 1 {
    digit = if digits.last() is some(before) and rng.below(2) == 0 {
      before
    } else {
      rng.below(base)
    }

    if digit != last and (digit > 0 or digits.size > 0) { digits.push(digit) }
  }

  var values = List.filled_by(base, digit => Integer.from_int(digit).pow(length - 1))
  for edit value in values { value = value.mul_int(rng.below(12) - 2) }

  var number = Integer.from_int(0), sum = Integer.from_int(0)
  for digit in digits {
    number = number.add_int(digit).mul_int(base)
    sum = sum.add(values[digit])
  }

  values[last] = number.add_int(last).sub(sum)
  (Puzzle { values, length }, digits + [last])
}

// Tries every number of the length.
pub fn by_every_number(values: [Int], length: Length) -> List<Digits> {
  base = values.size
  var found = List<Digits>()
  for number in (if length == 1 { 0 } else { base.pow(length - 1) })..base.pow(length) {
    digits: Digits = List.filled_by(length, at => number / base.pow(length - 1 - at) % base)
    if digits.sum(digit => values[digit]) == number { found.push(digits) }
  }

  found
}

// Tries every choice of digits, for a base of up to 36.
pub fn by_every_choice(asked: Puzzle) -> List<Digits> {
  completions(asked, [], Integer.from_int(0)).sorted()
}

// The chosen digits are in rising order.
fn completions(asked: Puzzle, chosen: Digits, sum: Integer) -> List<Digits> {
  base = asked.values.size
  var found = List<Digits>()
  if chosen.size < asked.length {
    for digit in (chosen.last() else 0)..base {
      found.append(completions(asked, chosen + [digit], sum.add(asked.values[digit])))
    }
  } else if not sum.negative {
    var digits: Digits = []
    for symbol in sum.to_radix(base).bytes {
      digits.push(symbol.to_digit(base) else panic("digit"))
    }

    if digits.sorted() == chosen { found.push(digits) }
  }

  found
}

// The first length after the last one within reach, trying every digit at every length up to
// `last`.
pub fn bound(last: Length, puzzle_of: fn(Length) -> Puzzle) -> Int {
  var within_reach = 1, first_number = Integer.from_int(1)
  for length in 1..=last {
    values = puzzle_of(length).values
    if values.any(value => value.mul_int(length).compare(first_number) >= 0) {
      within_reach = length
    }

    first_number = first_number.mul_int(values.size)
  }

  within_reach + 1
}
