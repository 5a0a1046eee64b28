// The ways to give each digit a value: a list, or a formula in the digit d and the length n.
part proofs/values

import big { Integer, power }
import ./numbers
import ./products { product, product_of }
import ./puzzle { Base, Digits, Length, Puzzle, find_greatest, spelled }

type Offset = Int where -1 <= it <= 1 << 56  // No length is below 1, so no term is negative.

// The digit and the length each hold what's added to them, so a plain d is :digit(0).
pub type Term = digit(Size) | length(Offset) | number(Size)
pub type Values = listed(List<Integer>) | power(Term, Term) | factorial

// What a digit is worth in a number of this length.
pub spec fn Values.worth(self, digit: Int, length: Int) -> Int {
  match self {
    :listed(listed) => if 0 <= digit < listed.size { listed[digit].value() } else { 0 }
    :power(root, exponent) =>
      power(root.stands_for(digit, length), exponent.stands_for(digit, length))
    :factorial => product_of(1, digit)
  }
}

spec fn Term.stands_for(self, digit: Int, length: Int) -> Int {
  match self {
    :digit(added) => digit + added
    :length(added) => length + added
    :number(number) => number
  }
}

// These are the digits of a number that equals the sum of their values.
pub spec fn Values.is_answer(self, number: [Size], base: Int) -> Bool {
  opaque
  number.size >= 1
    and (number.size == 1 or number[0] != 0)
    and number.all(digit => digit < base)
    and spelled(number, base) == number.sum(digit => @worth(digit, number.size))
}

// Of an item in a list, this only covers the plain way to write a number, with no + or leading 0.
spec fn Values.is_written(self, text: Str) -> Bool {
  match self {
    :factorial => text.trim() == "d!"
    :power(root, exponent) => text.cut('^') is (left, some(right))
      and root.is_written(left.trim())
      and exponent.is_written(right.trim())
    :listed(listed) => are_written(listed, text.parts(','))
  }
}

spec fn Term.is_written(self, text: [u8]) -> Bool {
  match self {
    :digit(added) => is_letter_plus(text, "d", added)
    :length(added) => is_letter_plus(text, "n", added)
    :number(number) => parsed_int(text) == number
  }
}

spec fn is_letter_plus(text: [u8], letter: [u8], added: Int) -> Bool {
  if text == letter { return added == 0 }

  text.size >= 2
    and text.starts_with("(")
    and text.ends_with(")")
    and text[1..text.size - 1].cut(if added < 0 { '-' } else { '+' }) is (left, some(right))
    and left.trim() == letter
    and parsed_int(right.trim()) == added.abs()
}

spec fn are_written(values: [Integer], items: [[u8]]) -> Bool {
  values.size == items.size and every at, item in items {
    every value: Integer {
      if item.trim() == signed_decimal(value.value()) { values[at] == value }
    }
  }
}

// Reads "d^n", "d^3", "4^d", "d^d", "d^(n+1)", "d!" or a list such as "0,1,8,27".
pub fn Values.parse(text: Str) -> Values? {
  claim if result is some(values) { values.is_written(text) }

  if text.trim() == "d!" { return :factorial }
  if text.cut('^') is (root, some(exponent)) {
    return :power(try Term.parse(root.trim()), try Term.parse(exponent.trim()))
  }

  var listed = List<Integer>()
  for item in text.split(',') {
    invariant listed.size <= text.parts(',').size
      and _rest.remaining() == text.parts(',')[listed.size..]

    listed.push(try Integer.parse_decimal(item.trim(), item.size))
  }

  :listed(listed)
}

fn Term.parse(text: Str) -> Term? {
  if text.strip_prefix("(") is some(rest) { return Term.parse_sum(try rest.strip_suffix(")")) }

  match text {
    "d" => :digit(0)
    "n" => :length(0)
    else => :number(try Size.of(try text.to_int()))
  }
}

// Reads what's between the parentheses.
fn Term.parse_sum(text: Str) -> Term? {
  if text.cut('-') is (left, some(right)) {
    return if left.trim() == "n" and right.trim() == "1" { :length(-1) } else { none }
  }

  (letter, some(digits)) = text.cut('+') else return none
  added = try Size.of(try digits.trim().parse_digits(10))
  match letter.trim() {
    "d" => :digit(added)
    "n" => :length(added)
    else => none
  }
}

// A formula suits any base, and a list needs one value for each digit.
pub fn Values.suits(self, base: Base) -> Bool {
  if self is :listed(listed) { listed.size == base } else { true }
}

// Whether this is a list, or a formula with a d in it.
pub fn Values.depends_on_digit(self) -> Bool {
  if self is :power(root, exponent) { root is :digit(_) or exponent is :digit(_) } else { true }
}

// Whether it's a formula such as (d+1)^n. Its top digit's value grows by a factor of the base or
// more with each length, as fast as the numbers do.
pub fn Values.keeps_pace(self) -> Bool { self is :power(:digit(added), :length(_)) and added > 0 }

// Whether `all` takes these values.
pub fn Values.has_bound(self) -> Bool { @depends_on_digit() and not @keeps_pace() }

// Whether it's a power of (n-1), and so of 0 at length 1.
pub fn Values.starts_late(self) -> Bool { self is :power(:length(added), _) and added < 0 }

// No other digit is worth more than this one, at any length but the first of one that starts late.
pub spec fn Values.is_most_valuable(self, digit: Int, base: Int) -> Bool {
  every other in 0..base {
    every length: Int {
      if length > Int(@starts_late()) { @worth(other, length) <= @worth(digit, length) }
    }
  }
}

pub fn Values.most_valuable(self, base: Base) -> Size {
  require @suits(base)
  claim result < base and @is_most_valuable(result, base)

  prove every digit in 0..base {
    every length: Int {
      if length > Int(@starts_late()) and not (self is :listed(_) | :power(:number(0), _)) {
        @worth(digit, length) <= @worth(base - 1, length)
      }
    }
  } by {
    if length > Int(@starts_late()) and not (self is :listed(_) | :power(:number(0), _)) {
      worth_grows(self, digit, base - 1, length)
    }
  }

  match self {
    :listed(listed) => find_greatest(listed)
    :power(:number(0), _) => 0  // 0^0 is 1, and every other power of 0 is 0.
    :power(_, _) | :factorial => base - 1
  }
}

pub fn Values.puzzle(self, base: Base, length: Length) -> Puzzle {
  require @suits(base)

  // The puzzle is the one that was asked for.
  claim result.base() == base and result.length == length
  claim every number: Digits {
    result.is_solution(number) == (number.size == length and @is_answer(number, base))
  }

  values = if self is :factorial {
    factorials(base)
  } else {
    List.filled_by(base, digit => @value_of(digit, length))
  }

  asked = Puzzle { values, length }
  prove every number: Digits {
    asked.is_solution(number) == (number.size == length and @is_answer(number, base))
  }

  asked
}

pub fn Values.value_of(self, digit: Size, length: Length) -> Integer {
  claim result.value() == @worth(digit, length)

  match self {
    :listed(listed) => listed[digit]
    :power(root, exponent) => to_the_power(root.at(digit, length), exponent.at(digit, length))
    :factorial => product(1, digit)
  }
}

// The digit's value, if that's the same at every length.
pub fn Values.fixed_value(self, digit: Size) -> Integer? {
  claim every length: Int {
    if result is some(value) { value.value() == @worth(digit, length) }
  }

  if self is :power(:length(_), _) | :power(_, :length(_)) { none } else { @value_of(digit, 1) }
}

fn Term.at(self, digit: Size, length: Length) -> Int {
  match self {
    :digit(added) => digit + added
    :length(added) => length + added
    :number(number) => number
  }
}

// A sum may be too large an exponent for one call of `pow`, and yet 0 and 1 have such powers.
fn to_the_power(root: Int, exponent: Int) -> Integer {
  claim result.value() == power(root, exponent)

  factor = Integer.from_int(root)
  if exponent <= Size.largest() { return factor.pow(exponent) }

  proof big.exponents_add(root, Size.largest(), exponent - Size.largest())
  factor.pow(Size.largest()).mul(factor.pow(exponent - Size.largest()))
}

// Each is made from the one before it.
fn factorials(base: Base) -> List<Integer> {
  claim result.size == base
    and every digit, value in result { value.value() == product_of(1, digit) }

  var values: List<Integer> = [Integer.from_int(1)]
  for digit in 1..base { values.push(values[digit - 1].mul_int(digit)) }

  values
}
