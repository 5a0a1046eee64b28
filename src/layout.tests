import ./model

fn laid_out(asked: Puzzle) -> Layout { Layout.of(asked) else panic("it has a layout") }

test "the root has every place free and unread, and the least sum" {
  // 12 bits are unread, the counters have 4 bits each, and the sum is 10,000 raised by 6s.
  expect laid_out(model.powers(10, 3)).root()
    == Branch { places: 0xc03, counters: [0x8888_888b, 0x88], sum: [0x667_6666] }
}

test "the multiples of a value are packed decimal" {
  table = laid_out(model.powers(10, 3)).multiples_of(0)[0]
  expect table[0][..4] == [0, 0x729, 0x1458, 0x2187]
}

test "multiples start from the least value, and go on into later blocks and words" {
  layout = laid_out(model.listed([-1, 0, 0, 0, 0, 0, 0, 0, 0, 999_998], 40))
  expect layout.multiples_of(0)[0][1][8] == 0x999_9960
  expect layout.multiples_of(0)[1][1][8] == 0x3
}

test "reading a digit uses its counter, and frees a place if the digit has a count" {
  table = laid_out(model.powers(10, 3)).readings(0, 0)[0]
  expect table[(9 + 6) ^ 6] == u32.wrap(1 - 0x10)
  expect table[(8 + 6) ^ 6] == u32.wrap(-0x100)
  expect table[(1 + 6) ^ 6] == 0 and table[0] == 0
}

test "only the free places and the ranks that have counts are guarded" {
  expect laid_out(model.powers(10, 3)).guards(1) == [0x888, 0]
}

test "a raised sum's digits read back" {
  base = each(2, 10, 16, 17, 36, 64)
  layout = laid_out(model.powers(base, 12))
  expect layout.digits(layout.last_number) == List.filled(12, base - 1)
}

test "a large base, a long number or a huge value has no layout" {
  expect Layout.of(model.powers(64, 3)) is not none and Layout.of(model.powers(65, 3)) is none
  expect Layout.of(model.powers(3, 127)) is not none and Layout.of(model.powers(3, 128)) is none
  huge = Integer.from_int(2).pow(200)
  expect Layout.of(Puzzle { values: [huge.neg(), huge], length: 2 }) is none
}
