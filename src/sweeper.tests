import big { Integer }
import random
import ./helpers { laid_out }
import ./model
import ./plan { Plan }
import ./puzzle { Puzzle }
import ./walker { Walker }

fn expect_same_as_walker(asked: Puzzle) {
  prepared = Plan(asked)
  var plain = Walker(prepared)
  steps = plain.walk(prepared, Int.max_value())

  course = Course(laid_out(asked))
  var sweeper = Sweeper(course)
  expect sweeper.sweep(course, Int.max_value()) == steps
  expect sweeper.is_finished() and sweeper.found.sorted() == plain.found.sorted()
}

test "a sweep of powers takes a walker's steps, and finds its numbers" {
  (base, length) =
    each((2, 1), (10, 1), (3, 33), (5, 70), (10, 11), (14, 6), (16, 6), (17, 5), (36, 4))
  expect_same_as_walker(model.powers(base, length))
}

test "a sweep matches a walker on ties, and sums that are negative, too short or too long" (
  seed: u64,
) {
  var rng = random.new(seed)
  base = 2 + rng.below(if rng.below(2) == 0 { 15 } else { 63 })
  length = 1 + rng.below(if base <= 8 { 7 } else if base <= 20 { 3 } else { 2 })
  spread = 1 + rng.below(base.pow(1 + rng.below(length + 1)))
  values = List.filled_by(base, _ => rng.below(spread) - spread / 4)
  expect_same_as_walker(model.listed(values, length))
}

test "a sweep matches a walker on long planted solutions, whose counts need every block" (
  seed: u64,
) {
  var rng = random.new(seed)
  base = 2 + rng.below(5)
  length = 2 + rng.below([126, 126, 70, 28, 20][base - 2])
  expect_same_as_walker(model.planted(edit rng, base, length).0)
}

test "a sweep matches a walker on wide digits, over several words and blocks" (seed: u64) {
  var rng = random.new(seed)
  base = 17 + rng.below(48)
  length = 6 + rng.below(40)

  // Only three digits have a value, which keeps the search small.
  var values = List.filled(base, Integer.from_int(0))
  for digits in [length, length - 1 - rng.below(3), length / 2] {
    most = Integer.from_int(base - 1).pow(digits)
    values[rng.below(base)] = most.sub(Integer.from_int(3).pow(rng.below(digits)))
  }

  expect_same_as_walker(Puzzle { values, length })
}

test "a sweep matches a walker on sums that share nearly all digits, and owe most places" {
  (length, exponent) = each((45, 51), (60, 68), (110, 127))
  most = Integer.from_int(7).pow(exponent)
  expect_same_as_walker(Puzzle { values: List.filled_by(10, d => most.add_int(d * d)), length })
}

test "a sweep matches a walker on sums at the very first and last numbers of a length" {
  value = each(249, 250, 251, 2499, 2500)
  expect_same_as_walker(model.listed([value; 10], 4))
  expect_same_as_walker(model.listed([value, value + 1, value - 1, 0, 0, 0, 0, 0, 0, 9999], 4))
  expect_same_as_walker(model.listed([333; 10], 3))
}

test "a sweep that pauses after every few steps takes just those, and finds the same numbers" {
  course = Course(laid_out(model.powers(10, 11)))
  var whole = Sweeper(course), paused = Sweeper(course)
  var steps_left = whole.sweep(course, Int.max_value())
  turn_size = each(1, 17, 129)
  while steps_left > 0 {
    expect not paused.is_finished()
      and paused.sweep(course, turn_size) == min(turn_size, steps_left)
    steps_left -= turn_size
  }

  expect paused.is_finished() and paused.found.size == 8 and paused.found == whole.found
}

test "sharing at any pause loses and repeats no step or number" {
  course = Course(laid_out(model.powers(10, 11)))
  var alone = Sweeper(course), first = Sweeper(course), second = Sweeper.idle(course), steps = 0
  turn_size = each(1, 700, 5000)
  while not (first.is_finished() and second.is_finished()) {
    steps += first.sweep(course, turn_size) + second.sweep(course, 2 * turn_size)
    if second.is_finished() { first.share_with(edit second, course) }
    if first.is_finished() { second.share_with(edit first, course) }
  }

  expect alone.sweep(course, Int.max_value()) == steps
  expect not second.found.is_empty()
  expect (first.found + second.found).sorted() == alone.found.sorted()
}

fn Sweeper.left(self, course: Course) -> Integer {
  @choices_left(course, choices.Table(course.shape.length, course.shape.base))
}

// No sum is too small here, since a walker's step settles all such siblings, and a sweep's just
// one.
test "each step settles as many choices as a walker's step for that branch" (seed: u64) {
  var rng = random.new(seed)
  (base, length) = [(2, 40), (3, 20), (4, 9), (7, 4), (10, 3), (18, 2)][rng.below(6)]
  least = base.pow(length - 1).ceil_div(length)
  asked = model.listed(List.filled_by(base, _ => least + rng.below(least * base)), length)

  prepared = Plan(asked)
  var plain = Walker(prepared), by_walker = List<Text>()
  while not plain.is_finished() {
    before = plain.choices_left(prepared)
    _ = plain.walk(prepared, 1)
    by_walker.push(before.sub(plain.choices_left(prepared)).decimal())
  }

  course = Course(laid_out(asked))
  var sweeper = Sweeper(course), by_sweeper = List<Text>()
  while not sweeper.is_finished() {
    before = sweeper.left(course)
    _ = sweeper.sweep(course, 1)
    by_sweeper.push(before.sub(sweeper.left(course)).decimal())
  }

  expect by_sweeper.sorted() == by_walker.sorted()
}

test "the choices left fall from all to none, and sharing loses and repeats none" {
  (base, length) = each((10, 11), (5, 70), (36, 4))
  course = Course(laid_out(model.powers(base, length)))
  var sweeper = Sweeper(course), left = choices.count(length, base)
  expect sweeper.left(course) == left
  while not sweeper.is_finished() {
    expect left.sign() > 0
    _ = sweeper.sweep(course, 997)
    expect sweeper.left(course).compare(left) <= 0
    left = sweeper.left(course)

    var first = copy sweeper, second = Sweeper.idle(course)
    first.share_with(edit second, course)
    expect first.left(course).add(second.left(course)) == left
  }

  expect left.is_zero()
}
