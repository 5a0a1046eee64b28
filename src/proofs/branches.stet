// Why a solution lies in the bracket of each of its branches.
part of ranking

proof fn spelled_digit(digits: [Size], base: Int, position: Int) {
  require base >= 2, 0 <= position < digits.size, every digit in digits { digit < base }
  decreases position
  claim digit_at(spelled(digits, base), base, position) == digits[digits.size - 1 - position]

  before = digits[..digits.size - 1]
  spelled_fits(before, base)
  numbers.splits(spelled(digits, base), base, digits[digits.size - 1], spelled(before, base))
  if position > 0 {
    spelled_digit(before, base, position - 1)
    numbers.digit_of_quotient(spelled(digits, base), base, 1, position - 1)
  }
}

proof fn has_its_length(ranking: Ranking, number: [Size]) {
  require ranking.solves(number)
  claim ranking.first() <= ranking.sum(number) <= ranking.last()

  spelled_fits(number, ranking.values.size)
}

proof fn narrows_from(ranking: Ranking, number: [Size], from: Int, depth: Int) {
  require 0 <= from <= depth < ranking.values.size
  decreases depth
  claim ranking.lower(number, from) <= ranking.lower(number, depth)
  claim ranking.upper(number, depth) <= ranking.upper(number, from)

  if from < depth {
    narrows_from(ranking, number, from, depth - 1)
    left_splits(ranking, number, depth - 1)
    gains_fall(ranking, depth - 1)
  }
}

// One more digit adds its gain to the lower sum, once its rank has a count.
proof fn lower_grows(ranking: Ranking, digits: [Size], digit: Size, depth: Int) {
  require depth >= 0
  decreases depth
  claim ranking.lower(digits + [digit], depth)
    == ranking.lower(digits, depth)
      + if ranking.rank(digit) < depth { ranking.gain(ranking.rank(digit)) } else { 0 }

  if depth > 0 { lower_grows(ranking, digits, digit, depth - 1) }
}

// At the last depth, the lower sum is the digit sum itself.
proof fn ends_at_sum(ranking: Ranking, digits: [Size]) {
  spec last = ranking.values.size - 1

  require every digit in digits { digit <= last }
  decreases digits.size

  claim ranking.lower(digits, last)
    == ranking.least() + ranking.puzzle.digit_sum(digits) - digits.size * ranking.worth(last)

  if digits.last() is some(digit) {
    ends_at_sum(ranking, digits[..digits.size - 1])
    lower_grows(ranking, digits[..digits.size - 1], digit, last)
  } else {
    has_no_digits(ranking, digits, last)
  }
}

proof fn has_no_digits(ranking: Ranking, digits: [Size], depth: Int) {
  require digits.size == 0
  claim ranking.lower(digits, depth) == ranking.least()
}

proof fn lies_between(ranking: Ranking, number: [Size], depth: Int) {
  require ranking.solves(number), 0 <= depth < ranking.values.size
  claim ranking.lower(number, depth) <= ranking.sum(number) <= ranking.upper(number, depth)

  ends_at_sum(ranking, number)
  narrows_from(ranking, number, depth, ranking.values.size - 1)
}
