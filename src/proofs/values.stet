// How a digit's value changes with the digit, and with the length.
part of values

// In every formula but a power of 0, a higher digit is worth at least as much.
proof fn worth_grows(values: Values, low: Int, high: Int, length: Int) {
  require 0 <= low <= high, length > Int(values.starts_late())
  require not (values is :listed(_) | :power(:number(0), _))
  claim values.worth(low, length) <= values.worth(high, length)

  if values is :power(root, exponent) {
    (a, b) = (root.stands_for(low, length), root.stands_for(high, length))
    (m, n) = (exponent.stands_for(low, length), exponent.stands_for(high, length))
    numbers.roots_grow(a, b, m)
    if b >= 1 { numbers.powers_grow(b, m, n) }
  }
}

// From length 2 on, a digit's value is always positive, or never.
pub proof fn keeps_its_sign(values: Values, digit: Int, length: Int) {
  require values.depends_on_digit(), digit >= 0, length >= 2
  claim (values.worth(digit, length) > 0) == (values.worth(digit, 2) > 0)
  claim if values.worth(digit, 2) > 0 and not values.starts_late() { values.worth(digit, 1) > 0 }
}

// From one length to the next, a value never grows by a larger factor than it did the time before.
pub proof fn growth_slows(values: Values, digit: Int, length: Int) {
  require values.depends_on_digit(), digit >= 0, length >= 2
  claim values.worth(digit, length - 1) * values.worth(digit, length + 1)
    <= values.worth(digit, length) * values.worth(digit, length)

  if values is :power(:length(to_length), :digit(to_digit)) {
    (root, exponent) = (length + to_length, digit + to_digit)
    numbers.roots_multiply(root - 1, root + 1, exponent)
    numbers.roots_multiply(root, root, exponent)
    numbers.roots_grow((root - 1) * (root + 1), root * root, exponent)
  }
}

// Under a power of (n-1), the top digit is worth enough at length 3.
pub proof fn catches_up(values: Values, base: Int) {
  require values.depends_on_digit(), values.starts_late(), base >= 2
  claim 3 * values.worth(base - 1, 3) >= base * base

  doubling_outgrows_squares(base)
  if values is :power(_, :digit(added)) { numbers.powers_grow(2, base - 1, base - 1 + added) }
}

proof fn doubling_outgrows_squares(base: Int) {
  require base >= 2
  decreases base
  claim 3 * power(2, base - 1) >= base * base

  if base > 3 { doubling_outgrows_squares(base - 1) }
}

pub proof fn top_digit_keeps_pace(values: Values, base: Int, length: Int) {
  require values.keeps_pace(), base >= 2, length >= 1
  claim values.worth(base - 1, length) >= power(base, length - 1)

  // The top digit's root is at least the base, and its exponent is at least the length less 1.
  if values is :power(:digit(to_digit), :length(to_length)) {
    numbers.roots_grow(base, base - 1 + to_digit, length + to_length)
  }
}
