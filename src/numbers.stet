// Facts about whole numbers and their digits, for the proofs. Nothing here is compiled.
import big { power }

// The units are at position 0.
pub spec fn digit_at(number: Int, base: Int, position: Int) -> Int {
  claim if number >= 0 and base > 0 { 0 <= result < base }

  if base <= 0 { 0 } else { number / power(base, position) % base }
}

// The number that its last `count` digits spell.
pub spec fn last_digits(number: Int, base: Int, count: Int) -> Int {
  if base <= 0 { 0 } else { number % power(base, count) }
}

// What's carried into this position as the two are added.
pub spec fn carry_into(a: Int, b: Int, base: Int, position: Int) -> Int {
  opaque

  claim 0 <= result <= 1

  Int(last_digits(a, base, position) + last_digits(b, base, position) >= power(base, position))
}

pub proof fn splits(number: Int, radix: Int, low: Int, high: Int) {
  require 0 <= low < radix, high >= 0, number == low + radix * high
  claim number % radix == low and number / radix == high
}

pub proof fn scaled(a: Int, b: Int, factor: Int) {
  require a <= b, factor >= 0
  claim a * factor <= b * factor
}

pub proof fn quotients_grow(a: Int, b: Int, divisor: Int) {
  require 0 <= a <= b, divisor > 0
  claim a / divisor <= b / divisor
}

pub proof fn powers_multiply(base: Int, m: Int, n: Int) {
  require m >= 0, n >= 0
  decreases n
  claim power(power(base, m), n) == power(base, m * n)

  if n > 0 {
    powers_multiply(base, m, n - 1)
    big.exponents_add(base, m, m * (n - 1))
  }
}

pub proof fn powers_grow(base: Int, m: Int, n: Int) {
  require base >= 1, 0 <= m <= n
  claim power(base, m) <= power(base, n)
}

pub proof fn roots_grow(a: Int, b: Int, n: Int) {
  require 0 <= a <= b, n >= 0
  decreases n
  claim 0 <= power(a, n) <= power(b, n)

  if n > 0 { roots_grow(a, b, n - 1) }
}

pub proof fn roots_multiply(a: Int, b: Int, n: Int) {
  require n >= 0
  decreases n
  claim power(a * b, n) == power(a, n) * power(b, n)

  if n > 0 { roots_multiply(a, b, n - 1) }
}

pub proof fn digit_of_quotient(number: Int, base: Int, dropped: Int, position: Int) {
  require number >= 0, base > 0, dropped >= 0, position >= 0
  claim digit_at(number / power(base, dropped), base, position)
    == digit_at(number, base, dropped + position)

  big.exponents_add(base, dropped, position)
  big.division_by_product(number, power(base, dropped), power(base, position))
}

// What's added above a digit doesn't change it.
pub proof fn low_digit(low: Int, high: Int, base: Int, width: Int, position: Int) {
  spec unit = power(base, position)
  spec above = high * power(base, width - position - 1)

  require low >= 0, high >= 0, base > 0, 0 <= position < width

  claim digit_at(low + high * power(base, width), base, position) == digit_at(low, base, position)

  big.exponents_add(base, position, width - position)
  splits(low + high * power(base, width), unit, low % unit, low / unit + base * above)
  splits(low / unit + base * above, base, low / unit % base, low / unit / base + above)
}

pub proof fn one_more_digit(number: Int, base: Int, count: Int) {
  spec unit = power(base, count)

  require number >= 0, base > 0, count >= 0

  claim 0 <= last_digits(number, base, count) < unit
  claim last_digits(number, base, count + 1)
    == last_digits(number, base, count) + digit_at(number, base, count) * unit
  claim number / unit == number / power(base, count + 1) * base + digit_at(number, base, count)

  big.division_by_product(number, unit, base)
}

pub proof fn quotients_add(a: Int, b: Int, base: Int, position: Int) {
  spec unit = power(base, position)
  spec carry = carry_into(a, b, base, position)

  require a >= 0, b >= 0, base > 0

  claim (a + b) / unit == a / unit + b / unit + carry
}

// One column of a written addition.
pub proof fn column_adds(a: Int, b: Int, base: Int, position: Int) {
  require a >= 0, b >= 0, base > 0, position >= 0
  claim digit_at(a, base, position) + digit_at(b, base, position) + carry_into(a, b, base, position)
    == digit_at(a + b, base, position)
      + if carry_into(a, b, base, position + 1) == 1 { base } else { 0 }

  quotients_add(a, b, base, position)
  one_more_digit(a, base, position)
  one_more_digit(b, base, position)
  one_more_digit(a + b, base, position)
}

// A higher digit decides which is less, unless it's the same in both.
pub proof fn higher_digit_decides(a: Int, b: Int, base: Int, position: Int) {
  spec x = digit_at(a, base, position)
  spec y = digit_at(b, base, position)

  require a >= 0, b >= 0, base > 0, position >= 0

  claim (last_digits(a, base, position + 1) < last_digits(b, base, position + 1))
    == (x < y or (x == y and last_digits(a, base, position) < last_digits(b, base, position)))

  one_more_digit(a, base, position)
  one_more_digit(b, base, position)
  if x < y { scaled(x + 1, y, power(base, position)) }
  if y < x { scaled(y + 1, x, power(base, position)) }
}
