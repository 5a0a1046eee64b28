// What a sweep's words say about the exact numbers that they stand for. Nothing here is compiled.
import big { power }
import ./fields { Width, field }
import ./numbers { digit_at }
import ./packed { Packing }
import ./word { digit_ones, narrow, per_word, wide, word_limit, word_size }

// It's a sweep's packing, whose words have one of the two shapes.
pub spec fn is_short(packing: Packing) -> Bool {
  (packing.digit_bits == narrow or packing.digit_bits == wide)
    and packing.digits_per_word == per_word(packing.digit_bits)
    and packing.base <= 1 << width(packing)
}

pub spec fn width(packing: Packing) -> Width {
  if packing.digit_bits == narrow { narrow } else { wide }
}

// How much a digit is raised by.
pub spec fn gap(packing: Packing) -> Int { (1 << width(packing)) - packing.base }

// Every digit of the word is this one.
pub spec fn repeats(word: u32, bits: Width, digit: Int) -> Bool {
  0 <= digit < 1 << bits and word == digit * digit_ones(bits)
}

// It's the word of `number` that has this index, with `offset` added to each digit.
pub spec fn is_word_of(packing: Packing, word: u32, number: Int, index: Int, offset: Int) -> Bool {
  opaque
  first = index * packing.digits_per_word
  word < 1 << word_size(packing.digit_bits) and every at in 0..packing.digits_per_word {
    field(word, width(packing), at) == digit_at(number, packing.base, first + at) + offset
  }
}

pub spec fn is_plain(packing: Packing, word: u32, number: Int, index: Int) -> Bool {
  is_word_of(packing, word, number, index, 0)
}

pub spec fn is_raised(packing: Packing, word: u32, number: Int, index: Int) -> Bool {
  is_word_of(packing, word, number, index, gap(packing))
}

// A digit of the word is 0 only if the two sums have the same one there, or differ above it.
pub spec fn marks_changes(
  packing: Packing,
  unshared: u32,
  lower: Int,
  upper: Int,
  index: Int,
) -> Bool {
  opaque
  every at in 0..packing.digits_per_word {
    position = index * packing.digits_per_word + at
    above = power(packing.base, position + 1)
    field(unshared, width(packing), at) != 0
      or lower / above != upper / above
      or digit_at(lower, packing.base, position) == digit_at(upper, packing.base, position)
  }
}

pub proof fn repeated_fields(word: u32, bits: Width, digit: Int) {
  require bits == narrow or bits == wide, repeats(word, bits, digit)
  claim every at in 0..8 {
    field(word, bits, at) == if at < per_word(bits) { digit } else { 0 }
  } by bits
}

proof fn field_of_long_word(word: u64, bits: Width, at: Int) {
  require word < word_limit, 0 <= at < 8, (at + 1) * bits <= 32
  claim field(u32(word), bits, at) == (word >> (at * bits)) & ((u64(1) << bits) - 1) by bits
}

pub proof fn packed_is_plain(packing: Packing, words: [u64], number: Int, index: Int) {
  require is_short(packing), packing.holds(words, number), 0 <= index < words.size
  require 0 <= number < packing.range(words.size)
  claim words[index] < word_limit and is_plain(packing, u32(words[index]), number, index)

  packed.held_exactly(packing, words, number)
  packed.word_fits(packing, words[index])
  prove every at in 0..packing.digits_per_word {
    field(u32(words[index]), width(packing), at)
      == digit_at(number, packing.base, index * packing.digits_per_word + at)
  } by {
    packed.digit_is_in_word(packing, words, index, at)
  }
}

pub proof fn plain_is_raised(packing: Packing, word: u32, gaps: u32, number: Int, index: Int) {
  require is_short(packing), is_plain(packing, word, number, index), number >= 0
  require repeats(gaps, width(packing), gap(packing))
  claim word + gaps < word_limit and is_raised(packing, word +% gaps, number, index)

  repeated_fields(gaps, width(packing), gap(packing))
  fields.fields_add(word, gaps, width(packing))
}

// What's left once the gaps are taken off has the number's digit.
pub proof fn lowered_digit(
  packing: Packing,
  word: u32,
  gaps: u32,
  number: Int,
  index: Int,
  at: Int,
) {
  spec bits = packing.digit_bits

  require is_short(packing), is_raised(packing, word, number, index), number >= 0
  require repeats(gaps, width(packing), gap(packing)),
    0 <= at < packing.digits_per_word,
    word >= gaps

  claim (u64(word -% gaps) >> (at * bits)) & ((u64(1) << bits) - 1)
    == digit_at(number, packing.base, index * packing.digits_per_word + at)

  repeated_fields(gaps, width(packing), gap(packing))
  fields.fields_subtract(word, gaps, width(packing))
  field_of_long_word(u64(word -% gaps), width(packing), at)
}
