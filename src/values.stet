// The ways to give each digit a value: a list, or a formula in the digit d and the length n.
part proofs/values

import big { Integer, power }
import ./numbers
import ./puzzle { Base, Digits, Length, Puzzle, spelled }

pub type Term = digit | length | number(Size)
pub type Values = listed(List<Integer>) | power(Term, Term) | factorial

// What a digit is worth in a number of this length.
pub spec fn Values.worth(self, digit: Int, length: Int) -> Int {
  match self {
    :listed(listed) => if 0 <= digit < listed.size { listed[digit].value() } else { 0 }
    :power(root, exponent) =>
      power(root.stands_for(digit, length), exponent.stands_for(digit, length))
    :factorial => product_up_to(digit)
  }
}

spec fn Term.stands_for(self, digit: Int, length: Int) -> Int {
  match self {
    :digit => digit
    :length => length
    :number(number) => number
  }
}

spec fn product_up_to(last: Int) -> Int {
  if last <= 0 { 1 } else { product_up_to(last - 1) * last }
}

// These are the digits of a number that equals the sum of their values.
pub spec fn Values.is_answer(self, number: [Size], base: Int) -> Bool {
  opaque
  number.size >= 1
    and (number.size == 1 or number[0] != 0)
    and number.all(digit => digit < base)
    and spelled(number, base) == number.sum(digit => @worth(digit, number.size))
}

// Of an item in a list, this only covers the plain way to write a number, with no + or leading 0.
spec fn Values.is_written(self, text: Str) -> Bool {
  match self {
    :factorial => text.trim() == "d!"
    :power(root, exponent) => text.cut('^') is (left, some(right))
      and root.is_written(left.trim())
      and exponent.is_written(right.trim())
    :listed(listed) => are_written(listed, text.parts(','))
  }
}

spec fn Term.is_written(self, text: [u8]) -> Bool {
  match self {
    :digit => text == "d"
    :length => text == "n"
    :number(number) => parsed_int(text) == number
  }
}

spec fn are_written(values: [Integer], items: [[u8]]) -> Bool {
  values.size == items.size and every at, item in items {
    every value: Integer {
      if item.trim() == signed_decimal(value.value()) { values[at] == value }
    }
  }
}

// Reads "d^n", "d^3", "4^d", "d^d", "d!" or a list such as "0,1,8,27".
pub fn Values.parse(text: Str) -> Values? {
  claim if result is some(values) { values.is_written(text) }

  if text.trim() == "d!" { return :factorial }
  if text.cut('^') is (root, some(exponent)) {
    return :power(try Term.parse(root.trim()), try Term.parse(exponent.trim()))
  }

  var listed = List<Integer>()
  for item in text.split(',') {
    invariant listed.size <= text.parts(',').size
      and _rest.remaining() == text.parts(',')[listed.size..]
    invariant are_written(listed, text.parts(',')[..listed.size])

    listed.push(try Integer.parse_decimal(item.trim(), item.size))
  }

  :listed(listed)
}

fn Term.parse(text: Str) -> Term? {
  match text {
    "d" => :digit
    "n" => :length
    else => :number(try Size.of(try text.to_int()))
  }
}

// A formula suits any base, and a list needs one value for each digit.
pub fn Values.suits(self, base: Base) -> Bool {
  if self is :listed(listed) { listed.size == base } else { true }
}

// Whether this is a list, or a formula with a d in it.
pub fn Values.depends_on_digit(self) -> Bool {
  if self is :power(root, exponent) { root is :digit or exponent is :digit } else { true }
}

// A digit that no other is worth more than, at any length.
pub fn Values.most_valuable(self, base: Base) -> Size {
  require @suits(base)
  claim result < base
  claim every digit in 0..base {
    every length: Int {
      if length >= 1 { @worth(digit, length) <= @worth(result, length) }
    }
  }

  prove every digit in 0..base {
    every length: Int {
      if length >= 1 and not (self is :listed(_) | :power(:number(0), _)) {
        @worth(digit, length) <= @worth(base - 1, length)
      }
    }
  } by {
    if length >= 1 and not (self is :listed(_) | :power(:number(0), _)) {
      worth_grows(self, digit, base - 1, length)
    }
  }

  match self {
    :listed(listed) => find_greatest(listed)
    :power(:number(0), _) => 0  // 0^0 is 1, and every other power of 0 is 0.
    :power(_, _) | :factorial => base - 1
  }
}

fn find_greatest(listed: [Integer]) -> Size {
  require listed.size > 0
  claim result < listed.size and every value in listed { value.value() <= listed[result].value() }

  var greatest: Size = 0
  for at, value in listed {
    if value.compare(listed[greatest]) > 0 { greatest = at }
  }

  greatest
}

pub fn Values.puzzle(self, base: Base, length: Length) -> Puzzle {
  require @suits(base)

  // The puzzle is the one that was asked for.
  claim result.base() == base and result.length == length
  claim every number: Digits {
    result.is_solution(number) == (number.size == length and @is_answer(number, base))
  }

  asked = Puzzle { values: List.filled_by(base, digit => @value_of(digit, length)), length }
  prove every number: Digits {
    asked.is_solution(number) == (number.size == length and @is_answer(number, base))
  }

  asked
}

pub fn Values.value_of(self, digit: Size, length: Length) -> Integer {
  claim result.value() == @worth(digit, length)

  match self {
    :listed(listed) => listed[digit]
    :power(root, exponent) =>
      Integer.from_int(root.at(digit, length)).pow(exponent.at(digit, length))
    :factorial => factorial(digit)
  }
}

fn Term.at(self, digit: Size, length: Length) -> Size {
  match self {
    :digit => digit
    :length => length
    :number(number) => number
  }
}

fn factorial(number: Size) -> Integer {
  claim result.value() == product_up_to(number)

  var product = Integer.from_int(1)
  for factor in 1..number + 1 { product = product.mul_int(factor) }

  product
}
