import big { Integer }
import random
import ./clamp { clamped }
import ./model
import ./puzzle { Puzzle }

fn solve(asked: Puzzle) -> List<Digits> {
  prepared = Plan(asked)
  var walker = Walker(prepared)
  _ = walker.walk(prepared, Int.max_value())
  walker.found.sorted()
}

test "the sums of three cubes" {
  expect solve(model.powers(10, 3)) == [[1, 5, 3], [3, 7, 0], [3, 7, 1], [4, 0, 7]]
}

test "with equal values, every choice has the same sum, and it's found once" {
  expect solve(model.listed([41; 10], 3)) == [[1, 2, 3]]
  expect solve(model.listed([0; 10], 1)) == [[0]]
  expect solve(model.listed([0; 10], 2)).is_empty()
}

test "the first and last numbers of a length can be solutions" {
  expect solve(model.listed([250; 10], 4)) == [[1, 0, 0, 0]]
  expect solve(model.listed([333; 10], 3)) == [[9, 9, 9]]
}

test "values that are far longer than the number can cancel" {
  huge = Integer.from_int(10).pow(80)
  expect solve(Puzzle { values: [huge.neg(), huge.add_int(2)], length: 2 }) == [[1, 0]]
}

test "every small table in base 3 gives what trying every number does" {
  length = each(1..=3)
  for code in 0..14 * 14 * 14 {
    values = [code % 14 - 3, code / 14 % 14 - 3, code / 196 - 3]
    expect solve(model.listed(values, length)) == model.by_every_number(values, length)
  }
}

test "any values give what trying every number does" (seed: u64) {
  var rng = random.new(seed)
  base = 2 + rng.below(9)
  length = 1 + rng.below(if base <= 4 { 5 } else { 3 })
  spread = 1 + rng.below(base.pow(length))
  values = List.filled_by(base, _ => rng.below(spread) - spread / 4)
  expect solve(model.listed(values, length)) == model.by_every_number(values, length)
}

test "powers give what trying every choice does" {
  (base, length) = each((3, 33), (4, 13), (5, 14), (7, 9), (8, 7), (10, 6), (16, 4), (36, 3))
  expect solve(model.powers(base, length)) == model.by_every_choice(model.powers(base, length))
}

test "a solution that's planted among long numbers is never dropped" (seed: u64) {
  var rng = random.new(seed)
  base = 2 + rng.below(5)
  length = 2 + rng.below([200, 80, 40, 28, 24][base - 2])
  (asked, number) = model.planted(edit rng, base, length)
  expect asked.confirm(solve(asked)).has(number)
}

test "a walk that pauses after every step finds the same numbers" {
  prepared = Plan(model.powers(10, 7))
  var walker = Walker(prepared)
  while not walker.is_finished() { expect walker.walk(prepared, 1) == 1 }
  expect walker.found.size == 4 and walker.found.sorted() == solve(model.powers(10, 7))
}

test "a split at any step loses and repeats no choice, step or number" {
  prepared = Plan(model.powers(6, 5))
  var alone = Walker(prepared)
  steps = alone.walk(prepared, Int.max_value())
  for pause in 0..steps {
    var first = Walker(prepared)
    _ = first.walk(prepared, pause)
    left = first.choices_left(prepared)
    var second = first.split(prepared) else continue
    expect first.choices_left(prepared).add(second.choices_left(prepared)) == left
    expect pause + first.walk(prepared, steps) + second.walk(prepared, steps) == steps
    expect first.found + second.found == alone.found
  }
}

// The levels are all that a split or a count of the choices left goes by.
test "clamping the values changes no step of a walk" (seed: u64) {
  var rng = random.new(seed)
  (base, length) = (2 + rng.below(9), 1 + rng.below(6))
  (most, below_zero) = (base.pow(length), rng.below(3))
  values = List.filled_by(base, _ => {
    size = match rng.below(4) {
      0 => rng.below(most * 100)
      1 => most - 1 + rng.below(3)
      else => rng.below(most / length + 1)
    }

    if rng.below(4) < below_zero { -size } else { size }
  })

  asked = model.listed(values, length)
  (exact_plan, short_plan) = (Plan(asked), Plan(clamped(asked)))
  var exact = Walker(exact_plan), short = Walker(short_plan)
  while not exact.is_finished() {
    expect exact.walk(exact_plan, 1) == short.walk(short_plan, 1)
    expect exact.levels == short.levels and exact.found == short.found
  }
}
