// The shape of a sweep's word, which has either narrow digits or wide ones.

// The bits in a digit. Bases up to 16 have narrow digits, and the others have wide ones.
pub const narrow = 4
pub const wide = 6

// A word of packed digits. It has room above them for a carry.
pub const word_limit = 1 << 30
pub type Word = u32 where it < word_limit

// The bits that a word's digits take. The specs don't use this, so that they can check it.
pub inline fn word_bits(digit_bits: Int) -> Int { 31 / digit_bits * digit_bits }

// The rest is for the specs, in which `bits` is the bits in a digit.

// The digits in a word.
pub spec fn per_word(bits: Int) -> Int {
  if bits == narrow { 7 } else { 5 }
}

// The bits in a word's digits.
pub spec fn word_size(bits: Int) -> Int { in_bits(per_word(bits), bits) }

// These turn a number of digits into bits, and back. Having a case for each shape spares the prover
// a product of two variables.
pub spec fn in_bits(digits: Int, bits: Int) -> Int {
  if bits == narrow { digits * narrow } else { digits * wide }
}

pub spec fn in_digits(count: Int, bits: Int) -> Int {
  if bits == narrow { count / narrow } else { count / wide }
}

// The word that has the highest of these unread bits.
pub spec fn word_of(unread: Int, bits: Int) -> Int {
  in_digits(max(unread - 1, 0), bits) / per_word(bits)
}

// A word in which every digit is 1.
pub spec fn digit_ones(bits: Int) -> u32 {
  if bits == narrow { 0x111_1111 } else { 0x104_1041 }
}

// A word in which every bit of every digit is set.
pub spec fn word_mask(bits: Int) -> u32 { (u32(1) << word_size(bits)) - 1 }
