// Why sums that have fallen short never catch up.
//
// The first number of a length grows by a factor of the base each time. Where the sums fall behind
// it, they've just grown by less than that, and the factor that they grow by never rises.
part of reach

proof fn last_sure_length_is_within_reach(values: Values, base: Int) {
  require values.depends_on_digit(), base >= 2
  claim is_within_reach(values, base, last_sure_length(values))

  if values.starts_late() { catches_up(values, base) }
}

// Once the most valuable digit's sum falls short, so does every sum of that length or longer.
proof fn all_fall_short(values: Values, base: Int, digit: Int, short: Int) {
  require values.depends_on_digit(), base >= 2, digit >= 0, values.is_most_valuable(digit, base)
  require short > last_sure_length(values), not reaches(values, base, digit, short)
  claim is_out_of_reach_from(values, base, short) and has_no_answer_from(values, base, short)

  if values.starts_late() { catches_up(values, base) }
  stays_short(values, base, digit, short)
  prove every number: Digits {
    if number.size >= short { not values.is_answer(number, base) }
  } by {
    if number.size >= short { has_no_answer(values, base, digit, number) }
  }
}

proof fn stays_short(values: Values, base: Int, digit: Int, short: Int) {
  require values.depends_on_digit(), base >= 2, digit >= 0, short >= 2
  require if values.starts_late() { short >= 3 and reaches(values, base, digit, 3) }
  require not reaches(values, base, digit, short)
  decreases short
  claim every length: Int {
    if length >= short { not reaches(values, base, digit, length) }
  }

  if short == 2 or reaches(values, base, digit, short - 1) {
    never_catches_up(values, base, digit, short)
  } else {
    stays_short(values, base, digit, short - 1)
  }
}

proof fn never_catches_up(values: Values, base: Int, digit: Int, beyond: Int) {
  require values.depends_on_digit(), base >= 2, digit >= 0, beyond >= 2
  require (beyond == 2 and not values.starts_late()) or reaches(values, base, digit, beyond - 1)
  require not reaches(values, base, digit, beyond)
  claim every length: Int {
    if length >= beyond { not reaches(values, base, digit, length) }
  } by {
    if length >= beyond {
      keeps_its_sign(values, digit, length)  // So a value of 0 or less never reaches.
      if values.worth(digit, 2) > 0 { falls_behind(values, base, digit, beyond, length) }
    }
  }
}

proof fn falls_behind(values: Values, base: Int, digit: Int, beyond: Int, length: Int) {
  require values.depends_on_digit(), base >= 2, digit >= 0, 2 <= beyond <= length
  require values.worth(digit, 2) > 0
  require reaches(values, base, digit, beyond - 1), not reaches(values, base, digit, beyond)
  decreases length
  claim not reaches(values, base, digit, length)
  claim length * values.worth(digit, length)
    <= base * ((length - 1) * values.worth(digit, length - 1))

  if length > beyond {
    falls_behind(values, base, digit, beyond, length - 1)
    growth_slows(values, digit, length - 1)
    sums_slow(
      length - 1,
      values.worth(digit, length - 2),
      values.worth(digit, length - 1),
      values.worth(digit, length),
      base,
    )
  }
}

// Of a digit's values at three lengths in a row, where `length` is the middle one.
proof fn sums_slow(length: Int, before: Int, now: Int, after: Int, base: Int) {
  require length >= 2, before > 0, now > 0, after > 0, before * after <= now * now
  require length * now <= base * ((length - 1) * before)
  claim (length + 1) * after <= base * (length * now)

  scaled(before * after, now * now, length * length)
  scaled(length * now, base * ((length - 1) * before), length * now)
}

// A number that's out of reach is larger than its digit sum.
proof fn has_no_answer(values: Values, base: Int, digit: Int, number: Digits) {
  require base >= 2, number.size >= 2, not reaches(values, base, digit, number.size)
  require every other in 0..base {
    values.worth(other, number.size) <= values.worth(digit, number.size)
  }

  claim not values.is_answer(number, base)

  if number.all(each => each < base) { spelled_fits(number, base) }
}
