// Numbers whose digits are packed side by side in 64-bit words, with the lowest word first. In base
// 10 that's packed decimal, with 15 digits to a word. Reading a digit takes no division.
part proofs/packed

import big { Integer, is_congruent, power }
import ./numbers { digit_at }
import ./puzzle { Base }

type Shift = Int where 0 <= it < 64

// Where a digit is kept.
pub data Place { word: Size, shift: Shift }

// How the digits of one base are packed. A word's top bit is left free, to catch its carry.
pub type Packing {
  pub readonly base: Base,
  pub readonly digits_per_word: Int where 1 <= it < 64,
  pub readonly digit_bits: Shift,
  word_bits: Shift,
  ones: u64,  // A word in which every digit is 1.
  gap: u64,   // How many patterns of a digit's bits aren't digits: 6 in base 10.
}
  claim @gap == (1 << @digit_bits) - @base and @word_bits == @digits_per_word * @digit_bits
  claim @ones == ones_of(@digit_bits, @digits_per_word)

spec fn ones_of(digit_bits: Shift, count: Int) -> Int {
  claim result >= 0

  if count <= 0 { 0 } else { 1 + (1 << digit_bits) * ones_of(digit_bits, count - 1) }
}

// The word has this many digits of the base, and nothing above them.
pub spec fn Packing.has_digits(self, word: Int, count: Int) -> Bool {
  decreases count

  if count <= 0 { return word == 0 }
  word >= 0
    and word % (1 << @digit_bits) < @base
    and @has_digits(word / (1 << @digit_bits), count - 1)
}

// The number that a word's lowest digits spell.
pub spec fn Packing.digits_value(self, word: Int, count: Int) -> Int {
  decreases count

  if count <= 0 { return 0 }
  word % (1 << @digit_bits) + @base * @digits_value(word / (1 << @digit_bits), count - 1)
}

pub spec fn Packing.is_word(self, word: Int) -> Bool { @has_digits(word, @digits_per_word) }
pub spec fn Packing.word_value(self, word: Int) -> Int { @digits_value(word, @digits_per_word) }

// How many different numbers this many words can hold.
pub spec fn Packing.range(self, words: Int) -> Int {
  claim result >= 1

  power(power(@base, @digits_per_word), words)
}

pub spec fn Packing.is_packed(self, words: [u64]) -> Bool {
  every word in words { @is_word(word) }
}

pub spec fn Packing.value(self, words: [u64]) -> Int {
  last = words.last() else return 0
  @value(words[..words.size - 1]) + @word_value(last) * @range(words.size - 1)
}

// The words have the number's lowest digits, or its complement's if it's negative.
pub spec fn Packing.holds(self, words: [u64], number: Int) -> Bool {
  opaque
  @is_packed(words) and is_congruent(@value(words), number, @range(words.size))
}

// The first `count` words of `sum` are those of a + b, with this carry out of them.
pub spec fn Packing.is_sum(self, sum: [u64], a: [u64], b: [u64], count: Int, carry: Int) -> Bool {
  opaque
  if count <= 0 { return carry == 0 }
  count <= min(sum.size, min(a.size, b.size))
    and @is_packed(sum[..count])
    and 0 <= carry <= 1
    and @value(sum[..count]) + carry * @range(count) == @value(a[..count]) + @value(b[..count])
}

pub fn Packing.new(base: Base) -> Packing {
  claim result.base == base

  digit_bits = u64(base - 1).bit_width()
  Packing.shaped(base, digit_bits, 63 / digit_bits)
}

// A packing whose digits may be wider than they need be, or whose words are shorter.
pub fn Packing.shaped(base: Base, digit_bits: Shift, digits_per_word: Int) -> Packing {
  claim result.base == base and result.digit_bits == digit_bits
  claim result.digits_per_word == digits_per_word

  var ones: u64 = 0
  for digit in 0..digits_per_word {
    invariant ones == ones_of(digit_bits, digit)

    ones = ones * (u64(1) << digit_bits) + 1
  }

  gap = (u64(1) << digit_bits) - u64(base)
  Packing { base, digits_per_word, digit_bits, word_bits: digits_per_word * digit_bits, ones, gap }
}

pub fn Packing.words_for(self, digits: Size) -> Size {
  claim power(@base, digits) <= @range(result)

  words = digits.ceil_div(@digits_per_word)
  proof { numbers.powers_multiply(@base, @digits_per_word, words) }

  words
}

// A word in which every digit is the same.
pub fn Packing.repeated(self, digit: Size) -> u64 { @ones * u64(digit) }

// A word in which every digit is the gap.
pub inline fn Packing.gaps(self) -> u64 { @ones * @gap }

// The units are at position 0.
pub fn Packing.place(self, position: Size) -> Place {
  claim @is_place(result, position)

  Place { word: position / @digits_per_word, shift: position % @digits_per_word * @digit_bits }
}

pub spec fn Packing.is_place(self, place: Place, position: Int) -> Bool {
  place.word == position / @digits_per_word
    and place.shift == position % @digits_per_word * @digit_bits
}

pub inline fn Packing.digit(self, number: [u64], place: Place) -> Int {
  claim every position: Size {
    if @is_packed(number) and @is_place(place, position) {
      result == digit_at(@value(number), @base, position)
    }
  } by {
    digit_is_in_word(self, number, place.word, position % @digits_per_word)
  }

  Int((number[place.word] >> place.shift) & low_bits(@digit_bits))
}

// Keeps as many of the lowest digits as the words hold. A negative number comes out as its
// complement, as -1 does as 99…9, so adding it subtracts.
pub fn Packing.pack(self, number: Integer, words: Size) -> List<u64> {
  claim result.size == words and @holds(result, number.value())

  word_range = Integer.from_int(@base).pow(@digits_per_word)
  var packed = List<u64>(), rest = number
  for word in 0..words {
    invariant packed.size == word and @is_packed(packed)
    invariant @value(packed) + rest.value() * @range(word) == number.value()

    division = rest.div_rem_floor(word_range) else panic("a power of the base isn't 0")
    packed.push(@pack_word(division.remainder.magnitude.to_u64() else panic("a word has 63 bits")))
    rest = division.quotient
  }

  packed
}

fn Packing.pack_word(self, number: u64) -> u64 {
  proved require number < @range(1)
  claim @is_word(result) and @word_value(result) == number

  var word: u64 = 0, rest = number
  for digit in 0..@digits_per_word {
    invariant @digits_value(word, digit) + rest * power(@base, digit) == number

    proof digit_is_put(self, word, digit, rest % u64(@base))
    word |= (rest % u64(@base)) << (digit * @digit_bits)
    rest /= u64(@base)
  }

  proof digits_fit(self, word, @digits_per_word)
  word
}

// Adds all the digits of two words at once. `carry` is 0 or 1, and passes from word to word.
//
// With the gap added to each digit, a digit overflows its bits just when it reaches the base, so a
// binary addition makes the right carries. The digits that didn't carry then give the gap back.
pub inline fn Packing.add(self, a: u64, b: u64, edit carry: u64) -> u64 {
  claim if @is_word(a) and @is_word(b) and old carry <= 1 {
    @is_word(result)
      and carry <= 1
      and @word_value(result) + carry * @range(1) == @word_value(a) + @word_value(b) + old carry
  }

  raised = a + @gaps()
  sum = raised + b + carry
  proof if @is_word(a) and @is_word(b) and carry <= 1 { word_adds(self, a, b, carry, raised, sum) }
  no_carries = ~((raised ^ b ^ sum) >> @digit_bits) & @ones
  carry = sum >> @word_bits
  (sum - no_carries * @gap) & low_bits(@word_bits)
}

// Adds one number to another of as many words, and drops the last carry.
pub fn Packing.add_all(self, edit sum: [u64], added: [u64]) {
  require sum.size == added.size
  claim if @is_packed(old sum) and @is_packed(added) {
    @is_sum(sum, old sum, added, sum.size, 0) or @is_sum(sum, old sum, added, sum.size, 1)
  }

  spec is_packed = @is_packed(sum) and @is_packed(added)
  var carry: u64 = 0
  for word in 0..sum.size {
    spec (before, carry_in) = (sum, carry)
    sum[word] = @add(sum[word], added[word], edit carry)
    proof if is_packed {
      sum_goes_on(self, before, sum, old sum, added, word, carry_in, carry)
    }
  }
}

inline fn low_bits(count: Shift) -> u64 { (u64(1) << count) - 1 }

// Packed words are in the same order as the numbers that they hold.
pub fn is_less(a: [u64], b: [u64]) -> Bool {
  require a.size == b.size
  claim every packing: Packing {
    if packing.is_packed(a) and packing.is_packed(b) {
      result == (packing.value(a) < packing.value(b))
    }
  }

  for word in reverse 0..a.size {
    if a[word] != b[word] {
      prove every packing: Packing {
        if packing.is_packed(a) and packing.is_packed(b) {
          (a[word] < b[word]) == (packing.value(a) < packing.value(b))
        }
      } by {
        highest_word_decides(packing, a, b, word)
      }

      return a[word] < b[word]
    }
  }

  false
}
