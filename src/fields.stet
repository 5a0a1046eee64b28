// Facts about 32-bit words that hold several small numbers side by side, for the sweep's proofs.
// Nothing here is compiled.

pub type Width = Int where 4 <= it <= 8

// The lowest field is at 0. One that the word has no room for is 0.
pub spec fn field(word: u32, bits: Width, at: Int) -> u32 {
  opaque
  if 0 <= at < 8 and (at + 1) * bits <= 32 {
    (word >> (at * bits)) & ((u32(1) << bits) - 1)
  } else {
    0
  }
}

pub proof fn field_fits(word: u32, bits: Width, at: Int) {
  about field(word, bits, at)
  claim field(word, bits, at) < 1 << bits
  claim if word == 0 or at < 0 or at >= 32 / bits { field(word, bits, at) == 0 }
}

pub proof fn fields_add(a: u32, b: u32, bits: Width) {
  require every at in 0..8 { field(a, bits, at) + field(b, bits, at) < 1 << bits }
  claim every at in 0..8 {
    field(a +% b, bits, at) == field(a, bits, at) + field(b, bits, at)
  } by bits
}

pub proof fn fields_subtract(a: u32, b: u32, bits: Width) {
  require every at in 0..8 { field(b, bits, at) <= field(a, bits, at) }
  claim every at in 0..8 {
    field(a -% b, bits, at) == field(a, bits, at) - field(b, bits, at)
  } by bits
}

// A number that's shifted into one field leaves the others 0.
pub proof fn one_field(number: u32, bits: Width, own: Int) {
  require number < 1 << bits, 0 <= own < 8, (own + 1) * bits <= 32
  claim every at in 0..8 {
    field(number <<% (own * bits), bits, at) == if at == own { number } else { 0 }
  } by bits

  claim number <<% (own * bits) == number * (1 << (own * bits))
}

// It has no bits above its last field.
pub spec fn is_whole(word: u32, bits: Width) -> Bool {
  word < if bits == 5 or bits == 6 { 1 << 30 } else if bits == 7 { 1 << 28 } else { 1 << 32 }
}

pub proof fn fields_join(a: u32, b: u32, bits: Width) {
  claim every at in 0..8 {
    field(a | b, bits, at) == field(a, bits, at) | field(b, bits, at)
  } by bits

  claim if is_whole(a, bits) and is_whole(b, bits) { is_whole(a | b, bits) } by bits
}

pub proof fn one_field_is_whole(number: u32, bits: Width, own: Int) {
  require number < 1 << bits, 0 <= own < 8, (own + 1) * bits <= 32
  claim is_whole(number <<% (own * bits), bits) by bits
}

// A first field that has its top bit, which is its guard, has its value in the bits below.
pub proof fn below_guard(word: u32, bits: Width) {
  spec guard = u32(1) << (bits - 1)

  require field(word, bits, 0) >= guard

  claim word & (guard - 1) == field(word, bits, 0) - guard by bits
}

pub proof fn fields_differ(a: u32, b: u32, bits: Width) {
  claim every at in 0..8 {
    field(a ^ b, bits, at) == field(a, bits, at) ^ field(b, bits, at)
  } by bits

  claim every at in 0..8 {
    (field(a ^ b, bits, at) == 0) == (field(a, bits, at) == field(b, bits, at))
  } by bits
}

// The word, without any field from `count` up.
pub spec fn low_fields(word: u32, bits: Width, count: Int) -> u32 {
  if 0 <= count < 8 and count * bits < 32 { word & ((u32(1) << (count * bits)) - 1) } else { word }
}

pub proof fn higher_field_decides(a: u32, b: u32, bits: Width, at: Int) {
  spec x = field(a, bits, at)
  spec y = field(b, bits, at)

  require 0 <= at < 7, (at + 1) * bits < 32

  claim (low_fields(a, bits, at + 1) < low_fields(b, bits, at + 1))
    == (x < y or (x == y and low_fields(a, bits, at) < low_fields(b, bits, at))) by bits
  claim (low_fields(a, bits, at + 1) == low_fields(b, bits, at + 1))
    == (x == y and low_fields(a, bits, at) == low_fields(b, bits, at)) by bits
}

// Each guard bit is that of a field which isn't below 0.
pub proof fn guards_hold(guards: u32, word: u32, bits: Width) {
  spec guard = u32(1) << (bits - 1)

  require is_whole(guards, bits)
  require every at in 0..8 {
    field(guards, bits, at) == 0
      or (field(guards, bits, at) == guard and field(word, bits, at) >= guard)
  }

  claim guards & ~word == 0 by bits
}

pub proof fn fields_mask(word: u32, mask: u32, bits: Width, shift: Int) {
  spec half = bits / 2

  require shift == 0 or shift == half
  require every at in 0..8 {
    (at + 1) * bits > 32 or field(mask, bits, at) == (1 << half) - 1
  }

  claim every at in 0..8 {
    field((word >> shift) & mask, bits, at)
      == (field(word, bits, at) >> shift) & ((u32(1) << half) - 1)
  } by {
    if (at + 1) * bits <= 32 {
      prove field((word >> shift) & mask, bits, at)
        == field(word >> shift, bits, at) & field(mask, bits, at) by bits
      prove field(word >> shift, bits, at) & ((u32(1) << half) - 1)
        == (field(word, bits, at) >> shift) & ((u32(1) << half) - 1) by bits
    }
  }
}

// Taking a counter from a number, modulo its guard bit, leaves out that bit and all above it.
pub proof fn less_counter(number: u32, word: u32, bits: Width, at: Int, difference: Int) {
  spec guard = u32(1) << (bits - 1)

  require 0 <= at < 8, (at + 1) * bits <= 32, 0 <= difference < guard, number < guard
  require number + guard - field(word, bits, at) == difference

  claim (number -% (word >> (at * bits))) & (guard - 1) == difference
}
