// How far the numbers can go: the length from which every sum of digits' values is too small.
part proofs/reach

import big { Integer, power }
import ./numbers { scaled }
import ./puzzle { Base, Digits, Length, spelled_fits }
import ./values { Values, catches_up, growth_slows, keeps_its_sign, top_digit_keeps_pace }

// Whether this digit, in every place, adds up to the first number of this length or more.
spec fn reaches(values: Values, base: Int, digit: Int, length: Int) -> Bool {
  length * values.worth(digit, length) >= power(base, length - 1)
}

spec fn is_within_reach(values: Values, base: Int, length: Int) -> Bool {
  length == 1 or any digit in 0..base { reaches(values, base, digit, length) }
}

// The first length after the last one within reach.
pub spec fn is_bound(values: Values, base: Int, bound: Int) -> Bool {
  bound >= 2 and is_within_reach(values, base, bound - 1) and every length: Int {
    if length >= bound { not is_within_reach(values, base, length) }
  }
}

// A formula that keeps pace has no bound to find, in any base.
pub proof fn every_length_is_within_reach(values: Values, base: Int, length: Int) {
  require values.keeps_pace(), base >= 2, length >= 1
  claim is_within_reach(values, base, length)

  top_digit_keeps_pace(values, base, length)
}

// Under (n-1)^d the sums may fall short at length 2, and catch up at 3. Otherwise, once they fall
// short they never catch up, so this doubles a length until they do, and then halves the gap.
pub fn bound(values: Values, base: Base) -> Length {
  require values.suits(base), values.depends_on_digit(), not values.keeps_pace()
  claim is_bound(values, base, result)

  // No number of that length or longer equals its digit sum.
  claim every number: Digits {
    if number.size >= result { not values.is_answer(number, base) }
  }

  digit = values.most_valuable(base)
  prove if values.starts_late() { reaches(values, base, digit, 3) } by { catches_up(values, base) }
  fixed = values.fixed_value(digit)
  var within: Length = if can_reach(values, base, digit, fixed, 3) { 3 } else { 1 }
  var beyond: Length = within + 1
  while can_reach(values, base, digit, fixed, beyond) {
    within = beyond
    beyond *= 2
  }

  while beyond - within > 1 {
    invariant within < beyond and (within == 1 or reaches(values, base, digit, within))

    middle = (within + beyond) / 2
    if can_reach(values, base, digit, fixed, middle) { within = middle } else { beyond = middle }
  }

  proof never_catches_up(values, base, digit, beyond)
  prove every number: Digits {
    if number.size >= beyond { not values.is_answer(number, base) }
  } by {
    if number.size >= beyond { has_no_answer(values, base, digit, number) }
  }

  beyond
}

// Whether this length is the bound or a later one. In a large base the bound takes minutes to find,
// and at a great length so does one value. So this works up to the length, and stops at the first
// one that falls short.
pub fn is_past_bound(values: Values, base: Base, length: Length) -> Bool {
  require values.suits(base), values.has_bound()
  claim every bound: Int {
    if is_bound(values, base, bound) { result == (length >= bound) }
  }

  // Then no number of that length or longer equals its digit sum.
  claim every number: Digits {
    if result and number.size >= length { not values.is_answer(number, base) }
  }

  digit = values.most_valuable(base)
  prove if values.starts_late() { reaches(values, base, digit, 3) } by { catches_up(values, base) }
  var tried: Length = if values.starts_late() { 3 } else { 2 }
  if length < tried { return false }

  fixed = values.fixed_value(digit)
  loop {
    invariant 2 + Int(values.starts_late()) <= tried <= length

    sum = sum_of_all(values, digit, fixed, tried)
    if sum.compare(Integer.from_int(base).pow(tried - 1)) < 0 { break }
    if tried == length { return false }

    // Any later length would do, but those that this sum already reaches aren't worth trying.
    sum_digits = sum.magnitude.bit_length() / u64(base - 1).bit_width()
    tried = min(2 * max(tried, sum_digits), length)
  }

  proof stays_short(values, base, digit, tried)
  prove every number: Digits {
    if number.size >= tried { not values.is_answer(number, base) }
  } by {
    if number.size >= tried { has_no_answer(values, base, digit, number) }
  }

  true
}

fn can_reach(values: Values, base: Base, digit: Size, fixed: Integer?, length: Length) -> Bool {
  proved require if fixed is some(value) { value.value() == values.worth(digit, length) }
  claim result == reaches(values, base, digit, length)

  sum_of_all(values, digit, fixed, length).compare(Integer.from_int(base).pow(length - 1)) >= 0
}

// The sum with this digit in every place. `fixed` is its value, if the length doesn't change that.
fn sum_of_all(values: Values, digit: Size, fixed: Integer?, length: Length) -> Integer {
  proved require if fixed is some(value) { value.value() == values.worth(digit, length) }
  claim result.value() == length * values.worth(digit, length)

  if fixed is some(value) { return value.mul_int(length) }

  values.value_of(digit, length).mul_int(length)
}
