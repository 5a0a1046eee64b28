import random
import ./model

// One sweeper's steps and numbers.
fn alone(asked: Puzzle) -> (Int, List<Digits>) {
  course = Course(Layout.of(asked) else panic("it has a layout"))
  var sweeper = Sweeper(course)
  steps = sweeper.sweep(course, Int.max_value())
  (steps, sweeper.found.sorted())
}

// The shorter the turns, the larger the crew grows.
test "any number of sweepers take the same steps, and find the same numbers" {
  asked = model.powers(10, 11)
  (steps, numbers) = alone(asked)
  shared = run(asked, steps, each(1, 20, 1000, steps_per_turn)) else panic("it's within its limit")
  expect numbers.size == 8 and shared.steps == steps and shared.found.sorted() == numbers
}

test "a sweep that needs more steps than its limit gives nothing" {
  asked = model.powers(10, 7)
  (steps, _) = alone(asked)
  expect run(asked, each(0, 1, steps / 2, steps - 1), each(1, 100)) is none
}

test "turns of any length lose and repeat no step or number" (seed: u64) {
  var rng = random.new(seed)
  asked = model.powers(10, 8)
  (steps, numbers) = alone(asked)
  shared = run(asked, steps, 1 + rng.below(600)) else panic("it's within its limit")
  expect shared.steps == steps and shared.found.sorted() == numbers
}
