import random
import ./model

test "any number of sweepers take the same steps, and find the same numbers" {
  asked = model.powers(10, 11)
  alone = run(asked, Int.max_value(), 1) else panic("it has a layout")
  shared = run(asked, alone.steps, each(2, 7), each(1, 1000)) else panic("it's within its limit")
  expect alone.found.size == 8
  expect shared.steps == alone.steps and shared.found.sorted() == alone.found.sorted()
}

test "a sweep that needs more steps than its limit gives nothing" {
  asked = model.powers(10, 7)
  whole = run(asked, Int.max_value(), 1) else panic("it has a layout")
  expect run(asked, each(0, 1, whole.steps / 2, whole.steps - 1), each(1, 4), 100) is none
}

fn agenda_of(asked: Puzzle, limit: Int) -> Agenda {
  Agenda(Course(Layout.of(asked) else panic("it has a layout")), limit)
}

test "a sweep that's thrown away stops at its limit" {
  limit = each(0, 1, 500, 20_000)
  agenda = sweep(agenda_of(model.powers(16, 30), limit), each(1, 4), each(100, 16_384))
  expect agenda.steps == limit and not agenda.crew.waiting.is_empty()
}

// A test's `work_through` ends each turn before it starts the next. This has up to four out at
// once, and ends them in any order. Returns the steps that the sweepers really took.
fn overlap_turns(edit agenda: Agenda, edit rng: random.Rng) -> Int {
  agenda.hire(3)
  var away = List<Turn>(), steps = 0
  loop {
    if (away.is_empty() or rng.below(3) > 0)
        and agenda.next_turn(1 + rng.below(600)) is some(turn) {
      ended = take_turn(turn)
      steps += turn.steps_left - ended.steps_left
      away.push(ended)
    } else if away.is_empty() {
      return steps
    } else {
      agenda.end_turn(away.swap_remove(rng.below(away.size)))
    }
  }
}

test "turns that overlap lose and repeat no step or number" (seed: u64) {
  asked = model.powers(10, 8)
  alone = run(asked, Int.max_value(), 1) else panic("it has a layout")
  var agenda = agenda_of(asked, alone.steps), rng = random.new(seed)
  expect overlap_turns(edit agenda, edit rng) == alone.steps and agenda.steps == alone.steps
  expect agenda.crew.idle.size == 4
  expect agenda.crew.found(agenda.course.shape).sorted() == alone.found.sorted()
}

test "turns that overlap keep to one limit" (seed: u64) {
  var rng = random.new(seed)
  limit = rng.below(5000)
  var agenda = agenda_of(model.powers(10, 30), limit)
  expect overlap_turns(edit agenda, edit rng) == limit
}
