// Numbers whose digits are packed side by side in 64-bit words, with the lowest word first. In base
// 10 that's packed decimal, with 15 digits to a word. Reading a digit takes no division.
import big { Integer }
import ./puzzle { Base }

type Shift = Int where 0 <= it < 64

// Where a digit is kept.
pub data Place { word: Size, shift: Shift }

// How the digits of one base are packed. A word's top bit is left free, to catch its carry.
pub type Packing {
  base: Base,
  digits_per_word: Int where 1 <= it < 64,
  digit_bits: Shift,
  word_bits: Shift,
  ones: u64,  // A word in which every digit is 1.
  gap: u64,   // How many patterns of a digit's bits aren't digits: 6 in base 10.
}

pub fn Packing.new(base: Base) -> Packing {
  digit_bits = u64(base - 1).bit_width()
  Packing.shaped(base, digit_bits, 63 / digit_bits)
}

// A packing whose digits may be wider than they need be, or whose words are shorter.
pub fn Packing.shaped(base: Base, digit_bits: Shift, digits_per_word: Int) -> Packing {
  var ones: u64 = 0
  for digit in 0..digits_per_word { ones |= u64(1) << (digit * digit_bits) }

  gap = (u64(1) << digit_bits) - u64(base)
  Packing { base, digits_per_word, digit_bits, word_bits: digits_per_word * digit_bits, ones, gap }
}

pub fn Packing.words_for(self, digits: Size) -> Size { digits.ceil_div(@digits_per_word) }

// A word in which every digit is the same.
pub fn Packing.repeated(self, digit: Size) -> u64 { @ones * u64(digit) }

// A word in which every digit is the gap.
pub inline fn Packing.gaps(self) -> u64 { @ones * @gap }

// The units are at position 0.
pub fn Packing.place(self, position: Size) -> Place {
  Place { word: position / @digits_per_word, shift: position % @digits_per_word * @digit_bits }
}

pub inline fn Packing.digit(self, number: [u64], place: Place) -> Int {
  Int((number[place.word] >> place.shift) & low_bits(@digit_bits))
}

// Keeps as many of the lowest digits as the words hold. A negative number comes out as its
// complement, as -1 does as 99…9, so adding it subtracts.
pub fn Packing.pack(self, number: Integer, words: Size) -> List<u64> {
  word_range = Integer.from_int(@base).pow(@digits_per_word)
  var packed = List<u64>(), rest = number
  for _ in 0..words {
    division = rest.div_rem_floor(word_range) else panic("a power of the base isn't 0")
    packed.push(@pack_word(division.remainder.magnitude.to_u64() else panic("a word has 63 bits")))
    rest = division.quotient
  }

  packed
}

fn Packing.pack_word(self, number: u64) -> u64 {
  var word: u64 = 0, rest = number
  for digit in 0..@digits_per_word {
    word |= (rest % u64(@base)) << (digit * @digit_bits)
    rest /= u64(@base)
  }

  word
}

// Adds all the digits of two words at once. `carry` is 0 or 1, and passes from word to word.
//
// With the gap added to each digit, a digit overflows its bits just when it reaches the base, so a
// binary addition makes the right carries. The digits that didn't carry then give the gap back.
pub inline fn Packing.add(self, a: u64, b: u64, edit carry: u64) -> u64 {
  raised = a + @gaps()
  sum = raised + b + carry
  no_carries = ~((raised ^ b ^ sum) >> @digit_bits) & @ones
  carry = sum >> @word_bits
  (sum - no_carries * @gap) & low_bits(@word_bits)
}

inline fn low_bits(count: Shift) -> u64 { (u64(1) << count) - 1 }

// Packed words are in the same order as the numbers that they hold.
pub fn is_less(a: [u64], b: [u64]) -> Bool {
  require a.size == b.size

  for word in reverse 0..a.size {
    if a[word] != b[word] { return a[word] < b[word] }
  }

  false
}
