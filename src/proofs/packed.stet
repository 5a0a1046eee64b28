// Why the packed arithmetic is right, in any base and with any number of digits to a word.
part of packed

spec fn uncarried(raised: u64, b: u64, sum: u64, ones: u64, bits: Shift) -> u64 {
  ~((raised ^ b ^ sum) >> bits) & ones
}

proof fn digits_fit(packing: Packing, word: Int, count: Int) {
  require count >= 0, packing.has_digits(word, count)
  decreases count
  claim 0 <= word < power(1 << packing.digit_bits, count)
  claim 0 <= packing.digits_value(word, count) < power(packing.base, count)

  if count > 0 {
    digits_fit(packing, word / (1 << packing.digit_bits), count - 1)
  }
}

proof fn shift_of_product(bits: Shift, count: Int) {
  require count >= 0
  decreases count
  claim 1 << (count * bits) == power(1 << bits, count)

  if count > 0 { shift_of_product(bits, count - 1) }
}

proof fn shift_divides(word: u64, bits: Shift) {
  claim word >> bits == word / (1 << bits)
  claim word & ((u64(1) << bits) - 1) == word % (1 << bits)
}

// The lowest digit's bit says whether it carried, and the others are those of the higher digits.
proof fn uncarried_splits(raised: u64, b: u64, sum: u64, ones: u64, bits: Shift, carry: Int) {
  require bits >= 1, ones & ((u64(1) << bits) - 1) == 1, 0 <= carry <= 1
  require sum >> bits == (raised >> bits) + (b >> bits) + carry

  spec all = uncarried(raised, b, sum, ones, bits)
  spec higher = uncarried(raised >> bits, b >> bits, sum >> bits, ones >> bits, bits)
  claim all == 1 - carry + (1 << bits) * higher

  prove all >> bits == higher by bits
  prove all & ((u64(1) << bits) - 1) == 1 - carry by bits
}

// `Packing.add` is right for the lowest digit, and the higher digits are added in the same way.
proof fn digits_add(
  packing: Packing,
  count: Int,
  a: Int,
  b: u64,
  carry: Int,
  ones: u64,
  raised: u64,
  sum: u64,
) {
  spec bits = packing.digit_bits
  spec radix = 1 << bits
  spec carry_out = sum / power(radix, count)
  spec word =
    sum - uncarried(raised, b, sum, ones, bits) * packing.gap - carry_out * power(radix, count)

  require count >= 0, packing.has_digits(a, count), packing.has_digits(b, count), 0 <= carry <= 1
  require ones == ones_of(bits, count), raised == a + ones * packing.gap, sum == raised + b + carry
  decreases count

  claim 0 <= carry_out <= 1 and packing.has_digits(word, count)
  claim packing.digits_value(word, count) + carry_out * power(packing.base, count)
    == packing.digits_value(a, count) + packing.digits_value(b, count) + carry

  if count == 0 { return }

  low = a % radix + b % radix + carry
  next = Int(low >= packing.base)
  shift_divides(ones, bits)
  shift_divides(b, bits)
  numbers.splits(ones, radix, 1, ones_of(bits, count - 1))
  numbers.splits(raised, radix, a % radix + packing.gap, a / radix + (ones >> bits) * packing.gap)
  numbers.splits(
    sum,
    radix,
    low + packing.gap - next * radix,
    (raised >> bits) + (b >> bits) + next,
  )
  digits_add(
    packing,
    count - 1,
    a / radix,
    b >> bits,
    next,
    ones >> bits,
    raised >> bits,
    sum >> bits,
  )
  uncarried_splits(raised, b, sum, ones, bits, next)
  big.division_by_product(sum, radix, power(radix, count - 1))
  prove carry_out == (sum >> bits) / power(radix, count - 1)
  higher = (sum >> bits)
    - uncarried(raised >> bits, b >> bits, sum >> bits, ones >> bits, bits) * packing.gap
    - carry_out * power(radix, count - 1)
  numbers.splits(word, radix, low - next * packing.base, higher)
}

proof fn word_adds(packing: Packing, a: u64, b: u64, carry: u64, raised: u64, sum: u64) {
  spec lowered = sum - uncarried(raised, b, sum, packing.ones, packing.digit_bits) * packing.gap
  spec word = lowered % (1 << packing.word_bits)

  require packing.is_word(a), packing.is_word(b), carry <= 1
  require raised == a + packing.ones * packing.gap, sum == raised + b + carry

  claim packing.is_word(word) and sum >> packing.word_bits <= 1
  claim packing.word_value(word) + (sum >> packing.word_bits) * packing.range(1)
    == packing.word_value(a) + packing.word_value(b) + carry

  digits_add(packing, packing.digits_per_word, a, b, carry, packing.ones, raised, sum)
  shift_of_product(packing.digit_bits, packing.digits_per_word)
  shift_divides(sum, packing.word_bits)
  carry_out = sum >> packing.word_bits
  numbers.splits(
    lowered,
    1 << packing.word_bits,
    lowered - carry_out * (1 << packing.word_bits),
    carry_out,
  )
}

proof fn digit_is_appended(packing: Packing, word: Int, count: Int, digit: Int) {
  spec radix = 1 << packing.digit_bits
  spec longer = word + digit * power(radix, count)

  require count >= 0, packing.has_digits(word, count), 0 <= digit < packing.base
  decreases count

  claim packing.has_digits(longer, count + 1)
  claim packing.digits_value(longer, count + 1)
    == packing.digits_value(word, count) + digit * power(packing.base, count)

  if count == 0 {} else {
    digit_is_appended(packing, word / radix, count - 1, digit)
    numbers.splits(longer, radix, word % radix, word / radix + digit * power(radix, count - 1))
  }
}

proof fn or_adds(word: u64, digit: u64, shift: Shift) {
  require word < 1 << shift, digit * (1 << shift) < 1 << 63
  claim word | (digit <<% shift) == word + digit * (1 << shift)
}

proof fn digit_is_put(packing: Packing, word: u64, count: Int, digit: u64) {
  spec longer = word | (digit <<% (count * packing.digit_bits))

  require 0 <= count < packing.digits_per_word, packing.has_digits(word, count)
  require digit < packing.base, 0 <= count * packing.digit_bits < 64

  claim packing.has_digits(longer, count + 1)
  claim packing.digits_value(longer, count + 1)
    == packing.digits_value(word, count) + digit * power(packing.base, count)

  digits_fit(packing, word, count)
  shift_of_product(packing.digit_bits, count)
  shift_of_product(packing.digit_bits, count + 1)
  digit_is_appended(packing, word, count, digit)
  or_adds(word, digit, count * packing.digit_bits)
}

pub proof fn value_fits(packing: Packing, words: [u64]) {
  require packing.is_packed(words)
  decreases words.size
  claim 0 <= packing.value(words) < packing.range(words.size)

  if words.last() is some(last) {
    value_fits(packing, words[..words.size - 1])
    digits_fit(packing, last, packing.digits_per_word)
  }
}

// A number that's in range is held exactly.
pub proof fn held_exactly(packing: Packing, words: [u64], number: Int) {
  require packing.holds(words, number), 0 <= number < packing.range(words.size)
  claim packing.value(words) == number

  value_fits(packing, words)
}

pub proof fn holds_zero(packing: Packing, words: [u64]) {
  require every word in words { word == 0 }
  decreases words.size
  claim packing.holds(words, 0) and packing.value(words) == 0

  zero_has_digits(packing, packing.digits_per_word)
  if words.size > 0 { holds_zero(packing, words[..words.size - 1]) }
}

proof fn zero_has_digits(packing: Packing, count: Int) {
  claim packing.has_digits(0, count) and packing.digits_value(0, count) == 0
}

// Adding the next word of each number goes on with their sum.
pub proof fn sum_goes_on(
  packing: Packing,
  before: [u64],
  sum: [u64],
  a: [u64],
  b: [u64],
  word: Int,
  carry_in: Int,
  carry: Int,
) {
  require 0 <= word < sum.size, a.size == sum.size, b.size == sum.size, before.size == sum.size
  require packing.is_sum(before, a, b, word, carry_in), sum[..word] == before[..word]
  require packing.is_word(sum[word]), 0 <= carry <= 1
  require packing.word_value(sum[word]) + carry * packing.range(1)
    == packing.word_value(a[word]) + packing.word_value(b[word]) + carry_in
  claim packing.is_sum(sum, a, b, word + 1, carry)
}

// The last carry is dropped, which is what lets a complement subtract.
pub proof fn holds_sum(packing: Packing, sum: [u64], a: [u64], b: [u64], x: Int, y: Int) {
  require packing.holds(a, x), packing.holds(b, y), a.size == sum.size, b.size == sum.size
  require packing.is_sum(sum, a, b, sum.size, 0) or packing.is_sum(sum, a, b, sum.size, 1)
  claim packing.holds(sum, x + y)
}

proof fn digits_compare(packing: Packing, a: Int, b: Int, count: Int) {
  spec radix = 1 << packing.digit_bits

  require packing.has_digits(a, count), packing.has_digits(b, count), a < b
  decreases count

  claim packing.digits_value(a, count) < packing.digits_value(b, count)

  if count > 0 and a / radix < b / radix {
    digits_compare(packing, a / radix, b / radix, count - 1)
  }
}

proof fn lower_word_is_less(packing: Packing, a: [u64], b: [u64], word: Int) {
  require packing.is_packed(a), packing.is_packed(b), 0 <= word < a.size, a.size == b.size
  require a[word] < b[word], every later in word + 1..a.size { a[later] == b[later] }
  decreases a.size
  claim packing.value(a) < packing.value(b)

  if word < a.size - 1 {
    lower_word_is_less(packing, a[..a.size - 1], b[..b.size - 1], word)
  } else {
    value_fits(packing, a[..word])
    value_fits(packing, b[..word])
    digits_compare(packing, a[word], b[word], packing.digits_per_word)
    numbers.scaled(
      packing.word_value(a[word]) + 1,
      packing.word_value(b[word]),
      packing.range(word),
    )
  }
}

proof fn highest_word_decides(packing: Packing, a: [u64], b: [u64], word: Int) {
  require packing.is_packed(a), packing.is_packed(b), 0 <= word < a.size, a.size == b.size
  require a[word] != b[word], every later in word + 1..a.size { a[later] == b[later] }
  claim (a[word] < b[word]) == (packing.value(a) < packing.value(b))

  if a[word] < b[word] { lower_word_is_less(packing, a, b, word) }
}

proof fn digit_of_word(packing: Packing, word: Int, count: Int, at: Int) {
  spec radix = 1 << packing.digit_bits

  require packing.has_digits(word, count), 0 <= at < count
  decreases at

  claim digit_at(word, radix, at) == digit_at(packing.digits_value(word, count), packing.base, at)

  higher = packing.digits_value(word / radix, count - 1)
  digits_fit(packing, word / radix, count - 1)
  numbers.splits(packing.digits_value(word, count), packing.base, word % radix, higher)
  if at > 0 {
    digit_of_word(packing, word / radix, count - 1, at - 1)
    numbers.digit_of_quotient(word, radix, 1, at - 1)
    numbers.digit_of_quotient(packing.digits_value(word, count), packing.base, 1, at - 1)
  }
}

proof fn digit_of_words(packing: Packing, words: [u64], word: Int, at: Int) {
  spec position = packing.digits_per_word * word + at

  require packing.is_packed(words), 0 <= word < words.size, 0 <= at < packing.digits_per_word
  decreases words.size

  claim digit_at(packing.value(words), packing.base, position)
    == digit_at(packing.word_value(words[word]), packing.base, at)

  last = words.size - 1
  (low, high) = (packing.value(words[..last]), packing.word_value(words[last]))
  value_fits(packing, words[..last])
  digits_fit(packing, words[last], packing.digits_per_word)
  numbers.powers_multiply(packing.base, packing.digits_per_word, last)
  if word < last {
    digit_of_words(packing, words[..last], word, at)
    numbers.low_digit(low, high, packing.base, packing.digits_per_word * last, position)
  } else {
    numbers.splits(packing.value(words), packing.range(last), low, high)
    numbers.digit_of_quotient(
      packing.value(words),
      packing.base,
      packing.digits_per_word * last,
      at,
    )
  }
}

pub proof fn word_fits(packing: Packing, word: u64) {
  require packing.is_word(word)
  claim word < 1 << (packing.digits_per_word * packing.digit_bits)

  digits_fit(packing, word, packing.digits_per_word)
  shift_of_product(packing.digit_bits, packing.digits_per_word)
}

pub proof fn digit_is_in_word(packing: Packing, words: [u64], word: Int, at: Int) {
  spec shift = at * packing.digit_bits

  require packing.is_packed(words), 0 <= word < words.size, 0 <= at < packing.digits_per_word

  claim 0 <= shift < 64
  claim (words[word] >> shift) & ((u64(1) << packing.digit_bits) - 1)
    == digit_at(packing.value(words), packing.base, word * packing.digits_per_word + at)

  digit_of_words(packing, words, word, at)
  digit_of_word(packing, words[word], packing.digits_per_word, at)
  shift_of_product(packing.digit_bits, at)
  shift_divides(words[word], shift)
  shift_divides(words[word] >> shift, packing.digit_bits)
}
