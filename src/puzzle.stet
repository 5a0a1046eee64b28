// What is asked, and what counts as an answer. Nothing here depends on how the search works.
import big { Integer, power }
import ./numbers { powers_grow }

pub type Base = Int where 2 <= it <= 1 << 56  // No list of values could be longer.
pub type Length = Size where it >= 1

// A number's digits, with the leading one first.
pub type Digits = List<Size>

// Asks for the numbers of `length` digits that equal their digit sum, in which the digit d is worth
// values[d].
pub data Puzzle { values: List<Integer>, length: Length } where values.size >= 2

pub fn Puzzle.base(self) -> Base { @values.size }

// The number that these digits spell.
pub spec fn spelled(digits: [Size], base: Int) -> Int {
  last = digits.last() else return 0
  spelled(digits[..digits.size - 1], base) * base + last
}

pub proof fn spelled_fits(digits: [Size], base: Int) {
  require base >= 2, every digit in digits { digit < base }
  decreases digits.size
  claim 0 <= spelled(digits, base) < power(base, digits.size)
  claim if digits.size > 0 and digits[0] != 0 {
    spelled(digits, base) >= power(base, digits.size - 1)
  }

  if digits.size > 0 { spelled_fits(digits[..digits.size - 1], base) }
}

pub spec fn Puzzle.digit_sum(self, digits: [Size]) -> Int {
  digits.sum(digit => if digit < @values.size { @values[digit].value() } else { 0 })
}

pub spec fn Puzzle.is_solution(self, digits: [Size]) -> Bool {
  digits.size == @length
    and (digits.size == 1 or digits[0] != 0)
    and digits.all(digit => digit < @values.size)
    and spelled(digits, @values.size) == @digit_sum(digits)
}

// Checks one number, in ordinary exact arithmetic.
pub fn Puzzle.accepts(self, digits: [Size]) -> Bool {
  claim result == @is_solution(digits)

  if digits.size != @length or (digits.size > 1 and digits[0] == 0) { return false }
  if not digits.all(digit => digit < @base()) { return false }

  var sum = Integer.from_int(0)
  for at, digit in digits {
    invariant sum.value() == @digit_sum(digits[..at])

    sum = sum.add(@values[digit])
  }

  @spell(digits).compare(sum) == 0
}

fn Puzzle.spell(self, digits: [Size]) -> Integer {
  claim result.value() == spelled(digits, @values.size)

  var number = Integer.from_int(0)
  for digit in digits { number = number.mul_int(@base()).add_int(digit) }

  number
}

// Whether every sum is below the first number of this length, so that there's no solution.
pub fn Puzzle.falls_short(self) -> Bool {
  claim every number: Digits {
    if result { not @is_solution(number) }
  }

  if @length == 1 { return false }

  greatest_sum = @values[find_greatest(@values)].mul_int(@length)
  prove every number: Digits {
    if @is_solution(number) { power(@base(), @length - 1) <= greatest_sum.value() }
  } by {
    spelled_fits(number, @base())
  }

  is_too_small(greatest_sum, @base(), @length)
}

// Returns a digit that no other is worth more than.
pub fn find_greatest(values: [Integer]) -> Size {
  require values.size > 0
  claim result < values.size and every value in values { value.value() <= values[result].value() }

  var greatest: Size = 0
  for digit, value in values {
    if value.compare(values[greatest]) > 0 { greatest = digit }
  }

  greatest
}

// Whether the sum is below a 1 and then zeros, of this length in all.
pub fn is_too_small(sum: Integer, base: Base, length: Length) -> Bool {
  claim result == (sum.value() < power(base, length - 1))

  // That number may be too long to write out, but each 0 is worth at least this many bits.
  zero_bits = u64(base).bit_width() - 1
  if sum.magnitude.bit_length() <= zero_bits * (length - 1) {
    proof {
      shift_is_power(zero_bits)
      powers_grow(2, sum.magnitude.bit_length(), zero_bits * (length - 1))
      numbers.powers_multiply(2, zero_bits, length - 1)
      numbers.roots_grow(power(2, zero_bits), base, length - 1)
    }

    return true
  }

  sum.compare(Integer.from_int(base).pow(length - 1)) < 0
}

// Every number is a solution, and is larger than all those before it, so none is repeated.
pub spec fn Puzzle.is_right_list(self, numbers: [Digits]) -> Bool {
  every i in 0..numbers.size {
    @is_solution(numbers[i]) and every j in 0..i {
      spelled(numbers[j], @values.size) < spelled(numbers[i], @values.size)
    }
  }
}

// No solution is missing.
pub spec fn Puzzle.is_whole_list(self, numbers: [Digits]) -> Bool {
  every number: Digits {
    if @is_solution(number) { numbers.has(number) }
  }
}

// Sorts the numbers that a search proposes. A wrong or repeated one is a bug in the search, so it
// ends the program before it can be printed.
pub fn Puzzle.confirm(self, proposed: [Digits]) -> List<Digits> {
  claim @is_right_list(result)
  claim is_permutation(result, proposed)
  claim if @is_whole_list(proposed) { @is_whole_list(result) }

  numbers = proposed.sorted()
  for at, number in numbers {
    if not @accepts(number) {
      panic("the search proposed a number that isn't its digit sum")
    }

    if at > 0 and @spell(numbers[at - 1]).compare(@spell(number)) >= 0 {
      panic("the search proposed a number twice")
    }
  }

  numbers
}
