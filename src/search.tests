import ./helpers { walked }
import ./model

test "a search with no steps has settled nothing" {
  outcome = run(model.powers(10, 3), 0)
  expect outcome.numbers.is_empty() and not outcome.is_complete()
  expect outcome.choices.to_int() == 220 and outcome.choices_left.to_int() == 220
}

test "every limit short of the whole search stops it, and the exact one doesn't" {
  (base, length) = each((10, 1), (10, 3), (4, 4), (3, 3), (2, 1), (6, 5))
  asked = model.powers(base, length)
  whole = run(asked, Int.max_value())
  expect whole.is_complete() and whole.numbers == model.by_every_choice(asked)
  expect run(asked, whole.steps) == whole

  var left_before = whole.choices
  for limit in 0..whole.steps {
    part = run(asked, limit)
    expect not part.is_complete() and part.steps == limit
    expect part.numbers.all(number => whole.numbers.has(number))

    // Each number that's missing has a choice of its own, which mustn't be counted as settled.
    missing = Integer.from_int(whole.numbers.size - part.numbers.size)
    expect part.choices_left.compare(missing) >= 0 and part.choices_left.compare(left_before) <= 0
    left_before = part.choices_left
  }
}

test "a step settles just the choices below the branch that it drops" {
  // Three 9s are too large: 1 choice. So are two: 9 choices. One is undecided. With it, two 8s are
  // too large: 1 choice. So is one 8: 8 choices.
  left = [1, 2, 3, 4, 5].map(limit => "{run(model.powers(10, 3), limit).choices_left}")
  expect left == ["219", "210", "210", "209", "201"]
}

test "a search gives just what the walkers would, if its limit is enough" {
  (base, length) = each((10, 11), (20, 4), (70, 3))
  asked = model.powers(base, length)
  whole = walked(asked, Int.max_value())
  expect run(asked, whole.steps + each(0, 1)) == whole
}

test "a search that's stopped takes its limit of steps, and doesn't hide what it left" {
  (base, length) = each((10, 11), (20, 4), (70, 3))
  asked = model.powers(base, length)
  whole = walked(asked, Int.max_value())
  limit = each(1, whole.steps / 2, whole.steps - 1)
  part = run(asked, limit)
  expect not part.is_complete() and part.steps == limit and part.choices == whole.choices
  expect part.numbers.all(number => whole.numbers.has(number))
  expect part.choices_left.compare(Integer.from_int(whole.numbers.size - part.numbers.size)) >= 0
  expect part.choices_left.compare(part.choices) <= 0

  // A puzzle with no layout is walked.
  if base == 70 { expect part == walked(asked, limit) }
}

test "cubes are followed to a million digits, at one step for each length that they can't reach" {
  cubes = List.filled_by(10, digit => digit.pow(3))
  outcome = run(model.listed(cubes, each(5, 100, 10_000, 1_000_000)), 1)
  expect outcome.is_complete() and outcome.numbers.is_empty() and outcome.steps == 1
}

// At these lengths, no sum of Ints has enough digits, in any base. The longest couldn't be stored.
type Unreachable = puzzle.Length where it >= 128

test "a search of one step or none costs no more for being long" (
  lowest: [Int; 2],
  others: List<Int>,
  length: Unreachable,
) {
  asked = model.listed(lowest + others, length)
  all_choices = choices.count(length, asked.base())
  expect run(asked, 0)
    == Outcome { numbers: [], steps: 0, choices: all_choices, choices_left: all_choices }
  expect run(asked, each(1, Int.max_value()))
    == Outcome { numbers: [], steps: 1, choices: all_choices, choices_left: Integer.from_int(0) }
}

test "where the sums only just reach a length or miss it, a search gives what the walkers would" {
  (base, length) =
    each((2, 1), (2, 2), (2, 4), (2, 32), (3, 9), (10, 1), (10, 2), (10, 10), (70, 5))
  greatest = base.pow(length - 1) / length + each(-1, 0, 1)
  asked = model.listed(List.filled_by(base, digit => greatest - Int(digit != 1)), length)
  limit = each(0, 1, 2, 1000)
  (searched, by_walkers) = (run(asked, limit), walked(asked, limit))

  // Only these choices are swept. A sweep has its own order, so it stops among other branches.
  if (base, length) == (10, 10) and limit > 0 and not by_walkers.is_complete() {
    expect not searched.is_complete() and searched.steps == limit
    expect searched.choices == by_walkers.choices
  } else {
    expect searched == by_walkers
  }
}

// Any digit that's marked is worth its value and 2^bits more, or that much less.
fn enlarged(digits: [(i8, Bool)], sign: Int, bits: Size, length: Size) -> Puzzle {
  added = Integer.from_int(sign).shl(bits)
  values = digits.map(((value, is_marked)) => {
    if is_marked { added.add_int(value) } else { Integer.from_int(value) }
  })

  Puzzle { values, length }
}

type Short = Int where 1 <= it <= 6

test "a value that no solution could use costs no more for being huge" (
  lowest: [(i8, Bool); 2],
  others: List<(i8, Bool)>,
  length: Short,
  limit: u16,
) {
  (digits, sign) = (lowest + others, each(1, -1))
  expect run(enlarged(digits, sign, 2_000_000, length), limit)
    == run(enlarged(digits, sign, 1000, length), limit)
}

test "a puzzle with a huge value isn't swept, so it stops where the walkers do" {
  var asked = model.powers(10, 20)
  asked.values[9] = Integer.from_int(10).pow(300)
  expect run(asked, 3000) == walked(asked, 3000)
}
