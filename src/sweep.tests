import random
import ./helpers { laid_out }
import ./model

// One sweeper's steps and numbers.
fn alone(asked: Puzzle) -> (Int, List<Digits>) {
  course = Course(laid_out(asked))
  var sweeper = Sweeper(course)
  steps = sweeper.sweep(course, Int.max_value())
  (steps, sweeper.found.sorted())
}

fn swept(asked: Puzzle, limit: Steps, turn_size: Steps) -> Outcome {
  all_choices = choices.count(asked.length, asked.base())
  run(asked, all_choices, limit, turn_size) else panic("only a puzzle with no layout isn't swept")
}

// The shorter the turns, the larger the crew grows.
test "any number of sweepers take the same steps, and find the same numbers" {
  asked = model.powers(10, 11)
  (steps, numbers) = alone(asked)
  shared = swept(asked, steps, each(1, 20, 1000, steps_per_turn))
  expect numbers.size == 8 and shared.steps == steps and shared.numbers == numbers
  expect shared.choices_left.is_zero()
}

test "a sweep that needs more steps than its limit takes just those, and keeps what it found" {
  asked = model.powers(10, 7)
  (steps, numbers) = alone(asked)
  limit = each(0, 1, steps / 2, steps - 1)
  part = swept(asked, limit, each(1, 100))
  expect part.steps == limit and part.choices_left.sign() > 0
  expect part.numbers.all(number => numbers.has(number))
  expect part.choices_left.compare(Integer.from_int(numbers.size - part.numbers.size)) >= 0
  if limit == 0 { expect part.choices_left == choices.count(7, 10) }
}

// Most of these sums are too small, so most of the children that are examined aren't steps.
test "a sweep is over with its last step, and not before" (seed: u64) {
  var rng = random.new(seed)
  (base, length) = [(4, 30), (5, 26), (6, 14), (8, 9), (18, 4)][rng.below(5)]
  least = base.pow(length - 1) / length
  values = List.filled_by(base, digit => if digit == 1 {
    least + 1 + rng.below(least)
  } else {
    rng.below(least)
  })

  asked = model.listed(values, length)
  (steps, numbers) = alone(asked)
  turn_size = 1 + rng.below(20)
  whole = swept(asked, steps, turn_size)
  expect whole.steps == steps and whole.choices_left.is_zero() and whole.numbers == numbers
  part = swept(asked, steps - 1, turn_size)
  expect part.steps == steps - 1 and part.choices_left.sign() > 0
}

test "turns of any length lose and repeat no step or number" (seed: u64) {
  var rng = random.new(seed)
  asked = model.powers(10, 8)
  (steps, numbers) = alone(asked)
  shared = swept(asked, steps, 1 + rng.below(600))
  expect shared.steps == steps and shared.numbers == numbers
  expect shared.choices_left.is_zero()
}
