// Why the digits that a reader takes from a solution's child are that solution's own.
part of reader

pub spec fn is_in_span(unread: Int, bits: Int, low: Int, top: Int) -> Bool {
  unread >= 0
    and unread == in_bits(in_digits(unread, bits), bits)
    and 0 <= low <= word_of(unread, bits) <= top
}

spec fn are_words(bracket: [BracketWord], k: Lane16, at: Int, lower: u32, unshared: u32) -> Bool {
  if at < 0 { return unshared == u32.max_value() }
  at < bracket.size and lower == bracket[at].lower[k] and unshared == bracket[at].unshared[k]
}

// A window's digits are counted from its highest bits.
spec fn top_digit(window: u32, bits: Width, at: Int) -> u32 {
  opaque
  if 0 <= at < 7 and (at + 1) * bits <= 32 {
    (window >> (32 - (at + 1) * bits)) & ((u32(1) << bits) - 1)
  } else {
    0
  }
}

spec fn is_window(
  bracket: [BracketWord],
  k: Lane16,
  bits: Width,
  unread: Int,
  lower: u32,
  unshared: u32,
) -> Bool {
  opaque
  every at in 0..per_word(bits) {
    position = in_digits(unread, bits) - 1 - at
    if top_digit(unshared, bits, at) == 0 {
      is_shared(bracket, k, bits, position)
        and top_digit(lower, bits, at) == lower_digit(bracket, k, bits, position)
    }
  }
}

proof fn digits_are_joined(high: u32, below: u32, bits: Width, count: Int, unread: u32, size: u32) {
  require bits == narrow or bits == wide, size == word_size(bits)
  require 0 <= count <= per_word(bits), unread == count * bits
  claim every at in 0..7 {
    if at < per_word(bits) {
      top_digit(joined(high, below, unread, size), bits, at)
        == if at < count {
          field(high, bits, count - 1 - at)
        } else {
          field(below, bits, per_word(bits) + count - 1 - at)
        }
    }
  }
}

proof fn words_are_joined(
  bracket: [BracketWord],
  k: Lane16,
  bits: Width,
  unread: u32,
  lower: u32,
  lower_below: u32,
  unshared: u32,
  unshared_below: u32,
  rest: u32,
  size: u32,
) {
  spec word = word_of(unread, bits)

  require bits == narrow or bits == wide, size == word_size(bits), is_in_span(unread, bits, 0, word)
  require rest == unread - word * word_size(bits), are_words(bracket, k, word, lower, unshared)
  require are_words(bracket, k, word - 1, lower_below, unshared_below)

  claim rest <= size
  claim is_window(
    bracket,
    k,
    bits,
    unread,
    joined(lower, lower_below, rest, size),
    joined(unshared, unshared_below, rest, size),
  )

  digits_are_joined(lower, lower_below, bits, in_digits(rest, bits), rest, size)
  digits_are_joined(unshared, unshared_below, bits, in_digits(rest, bits), rest, size)
  prove every at in 0..per_word(bits) { field(u32.max_value(), bits, at) != 0 }
}

// Each unread digit that's marked as shared is the number's own, if those above it are shared too.
pub spec fn is_readable(
  shape: Layout,
  bracket: [BracketWord],
  k: Lane16,
  number: [Size],
  depth: Int,
  unread: Int,
) -> Bool {
  opaque
  0 <= unread <= number.size and every position in 0..unread {
    if is_shared(bracket, k, width(shape.packing), position)
        and shape.ranking.agrees(number, depth, position + 1) {
      shape.ranking.agrees(number, depth, position)
        and lower_digit(bracket, k, width(shape.packing), position)
          == number[number.size - 1 - position] + gap(shape.packing)
    }
  }
}

pub proof fn bracket_is_readable(
  shape: Layout,
  bracket: [BracketWord],
  k: Lane16,
  number: [Size],
  depth: Int,
  live: Int,
  unread: Int,
) {
  spec digits = shape.packing.digits_per_word
  spec lower = shape.ranking.lower(number, depth)
  spec upper = shape.ranking.upper(number, depth)

  require shape.ranking.solves(number),
    0 <= depth < shape.base,
    has_bracket(shape, bracket, k, number, depth, live)
  require 0 <= unread <= shape.length, unread <= live * digits

  claim is_readable(shape, bracket, k, number, depth, unread)

  prove every position in 0..unread {
    if is_shared(bracket, k, width(shape.packing), position)
        and shape.ranking.agrees(number, depth, position + 1) {
      shape.ranking.agrees(number, depth, position)
        and lower_digit(bracket, k, width(shape.packing), position)
          == number[number.size - 1 - position] + gap(shape.packing)
    }
  } by {
    (word, at) = (position / digits, position % digits)
    prove word < live
      and position == word * digits + at
      and bracket[word].is_word(shape, k, number, depth, word)
    unfold is_word_of(shape.packing, bracket[word].lower[k], lower, word, gap(shape.packing))
    unfold marks_changes(shape.packing, bracket[word].unshared[k], lower, upper, word)
    unfold shape.ranking.agrees(number, depth, position + 1)
    ranking.shares_own_digit(shape.ranking, number, depth, position + 1)
  }
}

pub spec fn is_reading(
  shape: Layout,
  children: Children,
  k: Lane16,
  number: [Size],
  depth: Int,
  low: Int,
  top: Int,
) -> Bool {
  unread = in_digits(children.unread[k], shape.digit_bits)
  shape.ranking.solves(number)
    and has_lane(children.alive, k)
    and is_in_span(children.unread[k], shape.digit_bits, low, top)
    and unread <= shape.length
    and is_readable(shape, children.bracket, k, number, depth, unread)
    and may_start(shape, children.bracket, k, number, depth, unread)
}

// One of the `count` digits above the unread ones, or else a blank.
spec fn digit_taken(shape: Layout, number: [Size], unread: Int, count: Int, at: Int) -> Int {
  position = number.size - 1 - unread - at
  if at < count and 0 <= position < number.size {
    number[position]
  } else {
    blank_digit(shape.packing, shape.blanks)
  }
}

spec fn are_taken(
  shape: Layout,
  digits: u32,
  number: [Size],
  unread: Int,
  count: Int,
  at_once: Int,
) -> Bool {
  opaque
  every at in 0..at_once {
    field(digits, width(shape.packing), at)
      == shape.index_of(digit_taken(shape, number, unread, count, at))
  }
}

spec fn has_digits(
  shape: Layout,
  at_once: Int,
  children: Children,
  k: Lane16,
  number: [Size],
) -> Bool {
  (unread, count) = (in_digits(children.unread[k], shape.digit_bits), at_once - children.blanks[k])
  count >= 0
    and unread + count <= shape.length
    and are_taken(shape, children.digits[k], number, unread, count, at_once)
}

spec fn has_taken_lane(
  shape: Layout,
  depth: Int,
  at_once: Int,
  low: Int,
  top: Int,
  before: Children,
  after: Children,
  k: Lane16,
  number: [Size],
) -> Bool {
  is_reading(shape, after, k, number, depth, max(low - 1, 0), top)
    and has_digits(shape, at_once, after, k, number)
    and in_digits(after.unread[k], shape.digit_bits) + at_once - after.blanks[k]
      == in_digits(before.unread[k], shape.digit_bits)
}

spec fn took_digits(
  shape: Layout,
  depth: Int,
  at_once: Int,
  low: Int,
  top: Int,
  before: Children,
  after: Children,
) -> Bool {
  opaque
  is_same_child(before, after) and after.counters == before.counters and every k in 0..lanes {
    every number: Digits {
      if is_reading(shape, before, k, number, depth, low, top) {
        has_taken_lane(shape, depth, at_once, low, top, before, after, k, number)
      }
    }
  }
}

// Reading leaves these alone.
pub spec fn is_same_child(before: Children, after: Children) -> Bool {
  after.first_parent == before.first_parent
    and after.parents == before.parents
    and after.taken == before.taken
    and after.count == before.count
    and after.left_over == before.left_over
    and after.bracket == before.bracket
}

// The top digits of a window, moved down to the lowest bits and xored with blanks.
spec fn lowered(lower: u32, blanks: u32, bits: Width, count: Int) -> u32 {
  if not (0 < count <= per_word(bits) and count * bits < 32) { return 0 }
  (lower ^ (blanks <<% (32 - word_size(bits)))) >> (32 - count * bits)
}

proof fn window_is_lowered(lower: u32, unshared: u32, blanks: u32, bits: Width, count: Int) {
  require bits == narrow or bits == wide,
    0 <= count <= per_word(bits),
    count * bits <= unshared.leading_zeros()
  claim every at in 0..7 { at >= count or top_digit(unshared, bits, at) == 0 }

  claim every at in 0..7 {
    field(lowered(lower, blanks, bits, count), bits, at)
      == if at < count {
        top_digit(lower, bits, count - 1 - at) ^ field(blanks, bits, per_word(bits) - count + at)
      } else {
        0
      }
  }
}

proof fn reads_down(
  shape: Layout,
  bracket: [BracketWord],
  k: Lane16,
  number: [Size],
  depth: Int,
  unread: Int,
  count: Int,
) {
  require is_readable(shape, bracket, k, number, depth, unread),
    may_start(shape, bracket, k, number, depth, unread)
  require count >= 0,
    every position in unread - count..unread {
      is_shared(bracket, k, width(shape.packing), position)
    }

  decreases count
  claim count <= unread and is_readable(shape, bracket, k, number, depth, unread - count)
  claim count == 0 or shape.ranking.agrees(number, depth, unread - count)
  claim every position in unread - count..unread {
    lower_digit(bracket, k, width(shape.packing), position)
      == number[number.size - 1 - position] + gap(shape.packing)
  }

  if count > 0 {
    reads_down(shape, bracket, k, number, depth, unread, count - 1)
    prove is_shared(bracket, k, width(shape.packing), unread - count)
  }
}

proof fn digits_are_taken(
  shape: Layout,
  before: Children,
  after: Children,
  k: Lane16,
  number: [Size],
  depth: Int,
  at_once: Int,
  lower: u32,
  unshared: u32,
  count: Int,
) {
  spec bits = width(shape.packing)
  spec unread = in_digits(before.unread[k], shape.digit_bits)

  require shape.ranking.solves(number), is_readable(shape, before.bracket, k, number, depth, unread)
  require may_start(shape, before.bracket, k, number, depth, unread)
  require is_window(before.bracket, k, bits, before.unread[k], lower, unshared)
  require 0 <= count <= at_once <= per_word(bits), count * bits <= unshared.leading_zeros()
  require after.digits[k] == lowered(lower, shape.blanks, bits, count)

  claim count <= unread and is_readable(shape, before.bracket, k, number, depth, unread - count)
  claim may_start(shape, before.bracket, k, number, depth, unread - count)
  claim are_taken(shape, after.digits[k], number, unread - count, count, at_once)

  blank = blank_digit(shape.packing, shape.blanks) + gap(shape.packing)
  window_is_lowered(lower, unshared, shape.blanks, bits, count)

  reads_down(shape, before.bracket, k, number, depth, unread, count)
  raised.repeated_fields(shape.blanks, bits, blank)
  prove every at in 0..at_once {
    field(after.digits[k], bits, at)
      == shape.index_of(digit_taken(shape, number, unread - count, count, at))
  } by {
    if at < count {} else {
      prove shape.index_of(blank_digit(shape.packing, shape.blanks)) == 0
    }
  }
}
