import ./helpers { laid_out }
import ./model

test "the root has every place free and unread, and the least sum" {
  // 12 bits are unread, the counters have 6 bits each, and the sum is 10,000 raised by 6s.
  expect laid_out(model.powers(10, 3)).root()
    == Branch { places: 0xc03, counters: [0x2082_0823, 0x2082_0820], sum: [0x667_6666] }
}

test "the multiples of a value are packed decimal" {
  table = laid_out(model.powers(10, 3)).multiples_of(0)[0]
  expect table[0][..4] == [0, 0x729, 0x1458, 0x2187]
}

test "multiples start from the least value, and go on into later blocks and words" {
  layout = laid_out(model.listed([-1, 0, 0, 0, 0, 0, 0, 0, 0, 999_998], 40))
  expect layout.multiples_of(0)[0][1][8] == 0x999_9960
  expect layout.multiples_of(0)[1][1][8] == 0x3
}

test "a digit is tallied for its own counter, and for the free places if it has no count" {
  table = laid_out(model.powers(10, 3)).tallies(0, 0)[0]
  expect table[(9 + 6) ^ 6] == 1 << 6
  expect table[(8 + 6) ^ 6] == (1 << 12) + 1
  expect table[(5 + 6) ^ 6] == (1 << 3) + 1  // Its counter starts the second word.
  expect table[0] == 1
}

test "only the earlier ranks are guarded" {
  expect laid_out(model.powers(10, 3)).guards(2) == [(32 << 6) + (32 << 12), 0]
}

test "a raised sum's digits read back" {
  base = each(2, 10, 16, 17, 36, 64)
  layout = laid_out(model.powers(base, 12))
  expect layout.digits(layout.last_number) == List.filled(12, base - 1)
}

test "a large base, a long number or a huge value has no layout" {
  expect Layout.of(model.powers(64, 3)) is not none and Layout.of(model.powers(65, 3)) is none
  expect Layout.of(model.powers(3, 127)) is not none and Layout.of(model.powers(3, 128)) is none
  huge = Integer.from_int(2).pow(200)
  expect Layout.of(Puzzle { values: [huge.neg(), huge], length: 2 }) is none
}
