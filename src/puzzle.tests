import sim
import tasks

fn cubes(length: Length) -> Puzzle {
  Puzzle { values: List.filled_by(10, digit => Integer.from_int(digit.pow(3))), length }
}

fn is_confirmed(proposed: List<Digits>) -> Bool {
  _ = tasks.isolated(() => cubes(3).confirm(proposed)) catch tasks.StopReport(_) { return false }
  true
}

test "153 is the sum of its digits' cubes, and 135 isn't" {
  expect cubes(3).accepts([1, 5, 3])
  expect not cubes(3).accepts([1, 3, 5])
}

test "a solution has the right length, digits of the base, and no leading zero" {
  expect not cubes(4).accepts([1, 5, 3])
  expect not cubes(4).accepts([0, 1, 5, 3])
  expect not cubes(1).accepts([10])
  expect not cubes(1).accepts([])
  expect cubes(1).accepts([0])
}

test "a sum is too small just when it's below a 1 and then zeros" {
  (base, length) = (each(2, 3, 4, 10, 255, 256, Size.largest()), each(1, 2, 9, 70))
  first = Integer.from_int(base).pow(length - 1)
  expect is_too_small(first.sub_int(1), base, length) and is_too_small(first.neg(), base, length)
  expect not is_too_small(first, base, length) and is_too_small(first, base, Size.largest())
}

test "proposals are sorted" {
  expect cubes(3).confirm([[4, 0, 7], [1, 5, 3]]) == [[1, 5, 3], [4, 0, 7]]
}

test "a wrong or repeated proposal isn't let through" {
  sim.allow_panics(2)
  expect is_confirmed([]) and is_confirmed([[1, 5, 3]])
  expect not is_confirmed([[1, 5, 3], [1, 5, 4]])
  expect not is_confirmed([[1, 5, 3], [3, 7, 0], [1, 5, 3]])
}
