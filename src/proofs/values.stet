// How a digit's value changes with the digit, and with the length.
part of values

// In every formula but a power of 0, a higher digit is worth at least as much.
proof fn worth_grows(values: Values, low: Int, high: Int, length: Int) {
  require 0 <= low <= high, length >= 1, not (values is :listed(_) | :power(:number(0), _))
  claim values.worth(low, length) <= values.worth(high, length)

  if values is :power(root, exponent) {
    (a, b) = (root.stands_for(low, length), root.stands_for(high, length))
    (m, n) = (exponent.stands_for(low, length), exponent.stands_for(high, length))
    numbers.roots_grow(a, b, m)
    if b >= 1 { numbers.powers_grow(b, m, n) }
  }
}

// A digit's value is positive at every length, or at none.
pub proof fn keeps_its_sign(values: Values, digit: Int, length: Int) {
  require values.depends_on_digit(), digit >= 0, length >= 1
  claim (values.worth(digit, length) > 0) == (values.worth(digit, 1) > 0)
}

// From one length to the next, a value never grows by a larger factor than it did the time before.
pub proof fn growth_slows(values: Values, digit: Int, length: Int) {
  require values.depends_on_digit(), digit >= 0, length >= 2
  claim values.worth(digit, length - 1) * values.worth(digit, length + 1)
    <= values.worth(digit, length) * values.worth(digit, length)

  if values is :power(:length(_), :digit(_)) {
    numbers.roots_multiply(length - 1, length + 1, digit)
    numbers.roots_grow((length - 1) * (length + 1), length * length, digit)
  }
}
