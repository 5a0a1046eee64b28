// The ways to give each digit a value: a list, or a formula in the digit d and the length n.
import big { Integer }
import ./puzzle { Base, Length, Puzzle }

pub type Term = digit | length | number(Size)
pub type Values = listed(List<Integer>) | power(Term, Term) | factorial

// Reads "d^n", "d^3", "4^d", "d^d", "d!" or a list such as "0,1,8,27".
pub fn Values.parse(text: Str) -> Values? {
  if text.trim() == "d!" { return :factorial }
  if text.cut('^') is (root, some(exponent)) {
    return :power(try Term.parse(root.trim()), try Term.parse(exponent.trim()))
  }

  var listed = List<Integer>()
  for item in text.split(',') {
    listed.push(try Integer.parse_decimal(item.trim(), item.size))
  }

  :listed(listed)
}

fn Term.parse(text: Str) -> Term? {
  match text {
    "d" => :digit
    "n" => :length
    else => :number(try Size.of(try text.to_int()))
  }
}

// A formula suits any base, and a list needs one value for each digit.
pub fn Values.suits(self, base: Base) -> Bool {
  if self is :listed(listed) { listed.size == base } else { true }
}

pub fn Values.puzzle(self, base: Base, length: Length) -> Puzzle {
  require @suits(base)

  Puzzle { values: List.filled_by(base, digit => @value_of(digit, length)), length }
}

fn Values.value_of(self, digit: Size, length: Length) -> Integer {
  match self {
    :listed(listed) => listed[digit]
    :power(root, exponent) =>
      Integer.from_int(root.at(digit, length)).pow(exponent.at(digit, length))
    :factorial => factorial(digit)
  }
}

fn Term.at(self, digit: Size, length: Length) -> Size {
  match self {
    :digit => digit
    :length => length
    :number(number) => number
  }
}

fn factorial(number: Size) -> Integer {
  var product = Integer.from_int(1)
  for factor in 1..=number { product = product.mul_int(factor) }
  product
}
