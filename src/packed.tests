const bases: List<Base> = [2, 3, 7, 8, 9, 10, 16, 17, 36, 60, 256, 1000, (1 << 40) + 1]

fn sum_of(packing: Packing, a: [u64], b: [u64]) -> List<u64> {
  var sum = List<u64>(), carry: u64 = 0
  for word in 0..a.size { sum.push(packing.add(a[word], b[word], edit carry)) }
  sum
}

// Generated numbers tend to be small, and these have digits in several words.
fn stretched(seed: Int) -> Integer { Integer.from_int(7).pow(30).mul_int(seed) }

test "base 10 is packed decimal" {
  expect Packing(10).pack(Integer.from_int(9_876_543_210_123_456), 2) == [0x876_5432_1012_3456, 9]
  expect Packing(10).pack(Integer.from_int(-2), 1) == [0x999_9999_9999_9998]
}

test "a carry runs through every digit of several words" {
  base = each(bases)
  packing = Packing(base)
  round = Integer.from_int(base).pow(2 * packing.digits_per_word)
  expect sum_of(packing, packing.pack(round.sub_int(1), 3), [1, 0, 0]) == [0, 0, 1]
}

test "adding agrees with big integers, whatever the signs" (a: Int, b: Int) {
  for base in bases {
    packing = Packing(base)
    expect sum_of(packing, packing.pack(stretched(a), 4), packing.pack(stretched(b), 4))
      == packing.pack(stretched(a).add(stretched(b)), 4)
  }
}

test "packed numbers compare as the numbers do" (a: Size, b: Size) {
  for base in bases {
    packing = Packing(base)
    expect is_less(packing.pack(stretched(a), 4), packing.pack(stretched(b), 4)) == (a < b)
  }
}

test "each digit reads back" {
  base = each(2..=36)
  packing = Packing(base)
  numeral = stretched(123_456_789).to_radix(base)
  number = packing.pack(stretched(123_456_789), packing.words_for(numeral.size))
  for position, symbol in numeral.bytes.reversed() {
    expect symbol.to_digit(base) == packing.digit(number, packing.place(position))
  }
}
