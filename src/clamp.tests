import ./model

fn values_of(values: [Int], length: Size) -> List<Int?> {
  clamped(model.listed(values, length)).values.map(value => value.to_int())
}

test "a value is cut to the first number that's too long" {
  expect values_of([0, 63, 65, 9999], 3) == [0, 63, 64, 64]
}

test "the other places may offset a value" {
  expect values_of([-10, 9999], 3) == [-10, 8 + 20]
  expect values_of([10, -9999], 3) == [10, -1 - 20]
  expect values_of([-9999, 9999], 2) == [-9999, 9999]
}

test "in a number of one digit, nothing offsets a value" {
  expect values_of([-9999, 1, 9999], 1) == [-1, 1, 3]
}
