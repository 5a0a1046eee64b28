// Why adding raised words gives a solution's child its exact bracket.
part of brackets

// The carries of a binary addition, at the lowest bit of each digit.
spec fn carry_bit(a: u32, b: u32, carry: u32, bits: Width, at: Int) -> u32 {
  if 0 <= at < 8 and at * bits < 32 { ((a ^ b ^ (a +% b +% carry)) >> (at * bits)) & 1 } else { 0 }
}

spec fn carry_out(bits: Width, a: u32, b: u32, carry: u32) -> u32 {
  (a +% b +% carry) >> word_size(bits)
}

// The gaps of the digits that carried.
spec fn lost_gaps(bits: Width, gaps: u32, a: u32, b: u32, carry: u32) -> u32 {
  carries = (a ^ b ^ (a +% b +% carry)) & (digit_ones(bits) <<% bits)
  (carries -% (carries >> bits)) & gaps
}

spec fn raised_sum(bits: Width, gaps: u32, a: u32, b: u32, carry: u32) -> u32 {
  (a +% b +% carry +% lost_gaps(bits, gaps, a, b, carry)) & word_mask(bits)
}

proof fn binary_sum(bits: Width, a: u32, b: u32, carry: u32) {
  spec digits = per_word(bits)

  require bits == narrow or bits == wide,
    a < 1 << word_size(bits),
    b < 1 << word_size(bits),
    carry <= 1

  claim carry_bit(a, b, carry, bits, 0) == carry by bits
  claim carry_bit(a, b, carry, bits, digits) == carry_out(bits, a, b, carry) by bits
  claim every at in 0..7 {
    if at < digits {
      field(a, bits, at) + field(b, bits, at) + carry_bit(a, b, carry, bits, at)
        == field(a +% b +% carry, bits, at) + (carry_bit(a, b, carry, bits, at + 1) << bits)
    }
  }
}

proof fn gaps_are_lost(bits: Width, gaps: u32, a: u32, b: u32, carry: u32) {
  spec digits = per_word(bits)

  require bits == narrow or bits == wide

  claim every at in 0..8 {
    field(lost_gaps(bits, gaps, a, b, carry), bits, at)
      == if at < digits and carry_bit(a, b, carry, bits, at + 1) == 1 {
        field(gaps, bits, at)
      } else {
        0
      }
  }
}

proof fn mask_keeps_digits(bits: Width, word: u32) {
  spec masked = word & word_mask(bits)

  require bits == narrow or bits == wide

  claim masked < 1 << word_size(bits)
  claim every at in 0..7 { field(masked, bits, at) == field(word, bits, at) } by bits
}

// The binary sum has the right digits and carries. Those that carried are no longer raised.
proof fn digits_add(packing: Packing, a: u32, b: u32, carry: u32, x: Int, y: Int, index: Int) {
  spec first = index * packing.digits_per_word
  spec bits = width(packing)

  require is_short(packing), x >= 0, y >= 0, index >= 0
  require is_raised(packing, a, x, index), is_plain(packing, b, y, index)
  require carry == carry_into(x, y, packing.base, first)

  claim carry_out(bits, a, b, carry)
    == carry_into(x, y, packing.base, first + packing.digits_per_word)
  claim every at in 0..packing.digits_per_word {
    carried = carry_into(x, y, packing.base, first + at + 1)
    carry_bit(a, b, carry, bits, at + 1) == carried
      and field(a +% b +% carry, bits, at)
        == digit_at(x + y, packing.base, first + at) + if carried == 1 { 0 } else { gap(packing) }
  }

  binary_sum(bits, a, b, carry)
  prove every at in 0..packing.digits_per_word + 1 {
    carry_bit(a, b, carry, bits, at) == carry_into(x, y, packing.base, first + at)
  } by {
    if at > 0 { numbers.column_adds(x, y, packing.base, first + at - 1) }
  }

  prove every at in 0..packing.digits_per_word {
    field(a +% b +% carry, bits, at)
      == digit_at(x + y, packing.base, first + at)
        + if carry_into(x, y, packing.base, first + at + 1) == 1 { 0 } else { gap(packing) }
  } by {
    numbers.column_adds(x, y, packing.base, first + at)
  }
}

proof fn sum_is_raised(
  packing: Packing,
  gaps: u32,
  a: u32,
  b: u32,
  carry: u32,
  x: Int,
  y: Int,
  index: Int,
) {
  spec bits = width(packing)

  require is_short(packing), x >= 0, y >= 0, index >= 0, repeats(gaps, bits, gap(packing))
  require is_raised(packing, a, x, index), is_plain(packing, b, y, index)
  require carry == carry_into(x, y, packing.base, index * packing.digits_per_word)

  claim is_raised(packing, raised_sum(bits, gaps, a, b, carry), x + y, index)
  claim carry_out(bits, a, b, carry)
    == carry_into(x, y, packing.base, (index + 1) * packing.digits_per_word)

  digits_add(packing, a, b, carry, x, y, index)
  raised.repeated_fields(gaps, bits, gap(packing))
  gaps_are_lost(bits, gaps, a, b, carry)
  fields.fields_add(a +% b +% carry, lost_gaps(bits, gaps, a, b, carry), bits)
  mask_keeps_digits(bits, a +% b +% carry +% lost_gaps(bits, gaps, a, b, carry))
  unfold is_word_of(packing, raised_sum(bits, gaps, a, b, carry), x + y, index, gap(packing))
}

// The highest digit that changes doesn't carry, so it's still raised, as the lower sum's is.
proof fn changes_are_marked(
  packing: Packing,
  a: u32,
  b: u32,
  carry: u32,
  x: Int,
  y: Int,
  index: Int,
) {
  spec unshared = a ^ (a +% b +% carry)

  require is_short(packing), x >= 0, y >= 0, index >= 0
  require is_raised(packing, a, x, index), is_plain(packing, b, y, index)
  require carry == carry_into(x, y, packing.base, index * packing.digits_per_word)

  claim marks_changes(packing, unshared, x, x + y, index)

  digits_add(packing, a, b, carry, x, y, index)
  fields.fields_differ(a, a +% b +% carry, width(packing))
  prove every at in 0..packing.digits_per_word {
    position = index * packing.digits_per_word + at
    above = power(packing.base, position + 1)
    x / above != (x + y) / above or carry_into(x, y, packing.base, position + 1) == 0
  }
}

// What's carried into a word of the child's lower sum, and into one of a branch's upper sum.
spec fn gain_carry(shape: Layout, number: [Size], rank: Int, word: Int) -> Int {
  gain = shape.ranking.uses(number, rank) * shape.ranking.gain(rank)
  carry_into(
    shape.ranking.lower(number, rank),
    gain,
    shape.base,
    word * shape.packing.digits_per_word,
  )
}

spec fn spread_carry(shape: Layout, number: [Size], depth: Int, word: Int) -> Int {
  spread = shape.ranking.left(number, depth) * shape.ranking.gain(depth)
  carry_into(
    shape.ranking.lower(number, depth),
    spread,
    shape.base,
    word * shape.packing.digits_per_word,
  )
}

proof fn starts_without_carries(shape: Layout, rank: Int) {
  claim every number: Digits {
    gain_carry(shape, number, rank, 0) == 0 and spread_carry(shape, number, rank + 1, 0) == 0
  }
}

proof fn gain_is_added(
  shape: Layout,
  number: [Size],
  rank: Int,
  word: Size,
  a: u32,
  b: u32,
  carry: u32,
) {
  spec bits = width(shape.packing)
  spec lower = shape.ranking.lower(number, rank)
  spec gain = shape.ranking.uses(number, rank) * shape.ranking.gain(rank)

  require shape.ranking.solves(number),
    0 <= rank < shape.base - 1,
    carry == gain_carry(shape, number, rank, word)
  require is_raised(shape.packing, a, lower, word), is_plain(shape.packing, b, gain, word)

  claim is_raised(
    shape.packing,
    raised_sum(bits, shape.gaps, a, b, carry),
    shape.ranking.lower(number, rank + 1),
    word,
  )
  claim carry_out(bits, a, b, carry) == gain_carry(shape, number, rank, word + 1)

  ranking.fits_its_length(shape.ranking, number, rank)
  sum_is_raised(shape.packing, shape.gaps, a, b, carry, lower, gain, word)
}

proof fn spread_is_added(
  shape: Layout,
  number: [Size],
  depth: Int,
  word: Size,
  a: u32,
  b: u32,
  carry: u32,
) {
  spec bits = width(shape.packing)
  spec lower = shape.ranking.lower(number, depth)
  spec upper = shape.ranking.upper(number, depth)
  spec spread = shape.ranking.left(number, depth) * shape.ranking.gain(depth)

  require shape.ranking.solves(number),
    0 <= depth < shape.base,
    carry == spread_carry(shape, number, depth, word)
  require is_raised(shape.packing, a, lower, word), is_plain(shape.packing, b, spread, word)

  claim is_raised(shape.packing, raised_sum(bits, shape.gaps, a, b, carry), upper, word)
  claim marks_changes(shape.packing, a ^ (a +% b +% carry), lower, upper, word)
  claim carry_out(bits, a, b, carry) == spread_carry(shape, number, depth, word + 1)

  ranking.fits_its_length(shape.ranking, number, depth)
  sum_is_raised(shape.packing, shape.gaps, a, b, carry, lower, spread, word)
  changes_are_marked(shape.packing, a, b, carry, lower, spread, word)
}

// The first sum's lowest words are less than the second's.
spec fn is_less(packing: Packing, x: Int, y: Int, words: Int) -> Bool {
  count = words * packing.digits_per_word
  last_digits(x, packing.base, count) < last_digits(y, packing.base, count)
}

proof fn words_compare(packing: Packing, a: u32, b: u32, x: Int, y: Int, index: Size) {
  spec first = index * packing.digits_per_word
  spec bits = width(packing)

  require is_short(packing),
    x >= 0,
    y >= 0,
    is_raised(packing, a, x, index),
    is_raised(packing, b, y, index)

  claim is_less(packing, x, y, index + 1) == (a < b or (a == b and is_less(packing, x, y, index)))

  prove every count in 0..packing.digits_per_word + 1 {
    (low_a, low_b) = (fields.low_fields(a, bits, count), fields.low_fields(b, bits, count))
    (last_digits(x, packing.base, first + count) < last_digits(y, packing.base, first + count))
      == (low_a < low_b or (low_a == low_b and is_less(packing, x, y, index)))
  } by {
    if count > 0 {
      numbers.higher_digit_decides(x, y, packing.base, first + count - 1)
      fields.higher_field_decides(a, b, bits, count - 1)
    }
  }

  prove fields.low_fields(a, bits, packing.digits_per_word) == a
  prove fields.low_fields(b, bits, packing.digits_per_word) == b
}

spec fn Outside.describes(self, shape: Layout, k: Int, sum: Int, words: Int) -> Bool {
  has_lane(@below, k) == is_less(shape.packing, sum, shape.ranking.first(), words)
    and has_lane(@above, k) == is_less(shape.packing, shape.ranking.last(), sum, words)
}

// It's what one more word of a lane's sum makes of `before`.
spec fn Outside.follows(
  self,
  before: Outside,
  shape: Layout,
  k: Int,
  index: Int,
  word: u32,
) -> Bool {
  if not (0 <= index < shape.sum_words) { return false }
  (first, last) = (shape.first_number[index], shape.last_number[index])
  has_lane(@below, k) == (word < first or (word == first and has_lane(before.below, k)))
    and has_lane(@above, k) == (word > last or (word == last and has_lane(before.above, k)))
}

proof fn Outside.goes_on(
  self,
  before: Outside,
  shape: Layout,
  k: Int,
  sum: Int,
  index: Size,
  word: u32,
) {
  require sum >= 0, is_raised(shape.packing, word, sum, index)
  require before.describes(shape, k, sum, index), @follows(before, shape, k, index, word)
  claim @describes(shape, k, sum, index + 1)

  words_compare(shape.packing, word, shape.first_number[index], sum, shape.ranking.first(), index)
  words_compare(shape.packing, shape.last_number[index], word, shape.ranking.last(), sum, index)
}

proof fn Outside.is_exact(self, shape: Layout, k: Int, sum: Int) {
  spec count = shape.sum_words * shape.packing.digits_per_word

  require 0 <= sum < shape.ranking.ceiling(), @describes(shape, k, sum, shape.sum_words)

  claim has_lane(@below, k) == (sum < shape.ranking.first())
  claim has_lane(@above, k) == (sum > shape.ranking.last())

  ranking.sums_fit(shape.ranking, 0)
  numbers.powers_grow(shape.base, shape.ranking.sum_digits, count)
  numbers.splits(sum, power(shape.base, count), sum, 0)
  numbers.splits(shape.ranking.last(), power(shape.base, count), shape.ranking.last(), 0)
}

// Marking a whole word as unshared only stops its digits from being read.
proof fn edge_is_marked(
  shape: Layout,
  before: [BracketWord],
  after: [BracketWord],
  k: Lane16,
  number: [Size],
  depth: Int,
  is_across: Bool,
) {
  spec leading = (shape.length - 1) / shape.packing.digits_per_word
  spec lower = shape.ranking.lower(number, depth)
  spec upper = shape.ranking.upper(number, depth)

  require has_bracket(shape, before, k, number, depth, shape.sum_words), after.size == before.size
  require is_across or shape.ranking.first() <= lower <= upper <= shape.ranking.last()
  require every word, bracket in after {
    bracket.lower[k] == before[word].lower[k]
      and bracket.unshared[k]
        == if is_across and word == leading { u32.max_value() } else { before[word].unshared[k] }
  }

  claim has_bracket(shape, after, k, number, depth, shape.sum_words)
  claim may_start(shape, after, k, number, depth, shape.length)

  prove every at in 0..shape.packing.digits_per_word {
    field(u32.max_value(), width(shape.packing), at) != 0
  }

  if not is_across { ranking.agrees_within_edges(shape.ranking, number, depth) }
}
