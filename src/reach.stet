// How far the numbers can go: the length from which every sum of digits' values is too small.
part proofs/reach

import big { Integer, power }
import ./numbers { scaled }
import ./puzzle { Base, Digits, Length, is_too_small, spelled_fits }
import ./values { Values, catches_up, growth_slows, keeps_its_sign, top_digit_keeps_pace }

// Whether this digit, in every place, adds up to the first number of this length or more.
spec fn reaches(values: Values, base: Int, digit: Int, length: Int) -> Bool {
  length * values.worth(digit, length) >= power(base, length - 1)
}

spec fn is_within_reach(values: Values, base: Int, length: Int) -> Bool {
  length == 1 or any digit in 0..base { reaches(values, base, digit, length) }
}

spec fn is_out_of_reach_from(values: Values, base: Int, first: Int) -> Bool {
  every length: Int {
    if length >= first { not is_within_reach(values, base, length) }
  }
}

// The first length after the last one within reach.
pub spec fn is_bound(values: Values, base: Int, bound: Int) -> Bool {
  bound >= 2
    and is_within_reach(values, base, bound - 1)
    and is_out_of_reach_from(values, base, bound)
}

// Each of these says which side of the bound a length is on. With no bound, all are below it.
pub spec fn is_below_bound(values: Values, base: Int, length: Int) -> Bool {
  every bound: Int {
    if values.has_bound() and is_bound(values, base, bound) { length < bound }
  }
}

pub spec fn is_from_bound_on(values: Values, base: Int, length: Int) -> Bool {
  values.has_bound() and every bound: Int {
    if is_bound(values, base, bound) { length >= bound }
  }
}

// No number of this length or longer equals its digit sum.
spec fn has_no_answer_from(values: Values, base: Int, first: Int) -> Bool {
  every number: Digits {
    if number.size >= first { not values.is_answer(number, base) }
  }
}

// A formula that keeps pace has no bound to find, in any base.
pub proof fn every_length_is_within_reach(values: Values, base: Int, length: Int) {
  require values.keeps_pace(), base >= 2, length >= 1
  claim is_within_reach(values, base, length)

  top_digit_keeps_pace(values, base, length)
}

// Finds a gap that has the bound in it, and halves that until it has just one length.
pub fn bound(values: Values, base: Base) -> Length {
  require values.suits(base), values.has_bound()
  claim is_bound(values, base, result) and has_no_answer_from(values, base, result)

  var gap = find_gap(values, base, Size.largest()) else panic("no sum that long fits in memory")
  while gap.beyond - gap.within > 1 { gap.halve() }

  gap.beyond
}

// Whether this length is the bound or a later one. In a large base the bound takes minutes to find,
// and this doesn't wait for it.
pub fn is_past_bound(values: Values, base: Base, length: Length) -> Bool {
  require values.suits(base), values.has_bound()
  claim every bound: Int {
    if is_bound(values, base, bound) { result == (length >= bound) }
  }

  claim if result { has_no_answer_from(values, base, length) }

  find_gap(values, base, length) is not none
}

// The bound is after `within`, and is no later than `beyond`.
type Gap { sums: GreatestSums, within: Length, beyond: Length }
  claim last_sure_length(@sums.values) <= @within < @beyond
  claim is_within_reach(@sums.values, @sums.base, @within)
  claim is_out_of_reach_from(@sums.values, @sums.base, @beyond)
  claim has_no_answer_from(@sums.values, @sums.base, @beyond)

// Tries longer and longer lengths, up to `last`, and stops at the first whose sums fall short.
// Returns none if there's no such length, which means that the bound is after `last`.
fn find_gap(values: Values, base: Base, last: Length) -> Gap? {
  require values.suits(base), values.has_bound()
  claim match result {
    some(gap) => gap.sums.values == values and gap.sums.base == base and gap.beyond <= last
    none => is_within_reach(values, base, max(last, last_sure_length(values)))
  }

  var within = last_sure_length(values)
  proof last_sure_length_is_within_reach(values, base)
  if last <= within { return none }

  sums = GreatestSums(values, base)
  var tried: Length = within + 1
  loop {
    // The bound is after `within`, which is what the gap will need.
    invariant within < tried <= last and is_within_reach(values, base, within)

    sum = sums.at(tried)
    if is_too_small(sum, base, tried) { return Gap { sums, within, beyond: tried } }
    if tried == last { return none }

    // Any later length would do. The sums never shrink, so this skips those that have no more
    // digits than this sum already has.
    within = tried
    tried = min(2 * max(tried, estimate_digits(sum, base)), last)
  }
}

fn Gap.halve(edit self) {
  require @beyond - @within > 1
  claim @sums == old @sums

  middle = (@within + @beyond) / 2
  if is_too_small(@sums.at(middle), @sums.base, middle) {
    @beyond = middle
  } else {
    @within = middle
  }
}

// A length that's within reach in any base. After it, sums that fall short never catch up. Under
// (n-1)^d they may fall short at length 2, and catch up at 3.
fn last_sure_length(values: Values) -> Length {
  if values.starts_late() { 3 } else { 1 }
}

// About how many digits a sum has. It takes each digit to fill its bits, so it may be too low.
fn estimate_digits(sum: Integer, base: Base) -> Int {
  sum.magnitude.bit_length() / u64(base - 1).bit_width()
}

// The greatest sum of each length, which has the most valuable digit in every place.
type GreatestSums {
  values: read Values,
  base: Base,
  digit: Size,
  fixed_value: Integer?,  // The digit's value, if the length doesn't change it.
}
  claim @values.has_bound() and @digit < @base and @values.is_most_valuable(@digit, @base)
  claim every length: Int {
    if @fixed_value is some(value) { value.value() == @values.worth(@digit, length) }
  }

fn GreatestSums.new(values: Values, base: Base) -> GreatestSums {
  require values.suits(base), values.has_bound()
  claim result.values == values and result.base == base

  digit = values.most_valuable(base)
  GreatestSums { values, base, digit, fixed_value: values.fixed_value(digit) }
}

fn GreatestSums.at(self, length: Length) -> Integer {
  proved require length > last_sure_length(@values)

  // This one sum says which side of the bound its length is on.
  claim if result.value() < power(@base, length - 1) {
    is_out_of_reach_from(@values, @base, length) and has_no_answer_from(@values, @base, length)
  } else {
    is_within_reach(@values, @base, length)
  }

  proof if not reaches(@values, @base, @digit, length) {
    all_fall_short(@values, @base, @digit, length)
  }

  if @fixed_value is some(value) { return value.mul_int(length) }

  @values.value_of(@digit, length).mul_int(length)
}
