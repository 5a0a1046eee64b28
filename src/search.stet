// Searches one puzzle, within a limit on its work.
//
// A sweep is by far the fastest way. A puzzle that's tiny, or has no layout, is left to walkers.
//
// Either way it goes in rounds, in which several of them each take a turn, on all cores. Between
// rounds, finished ones are replaced by splitting the others. Nothing in that depends on timing or
// on the number of cores, so even a stopped search gives the same answer every time.
import big { Integer }
import ./choices
import ./clamp { clamped }
import ./plan { Plan }
import ./puzzle { Digits, Puzzle }
import ./sweep
import ./sweeper { Sweeper }
import ./walker { Walker }

// A search with no more choices than this is walked sooner than a sweep's tables could be made.
const few_choices = 4096

const max_walkers = 64
const steps_per_turn = 4096

pub type Steps = Int where it >= 0, "can't be negative"

pub data Outcome {
  numbers: List<Digits>,
  steps: Steps,
  choices: Integer,       // All of the puzzle's choices of digit counts.
  choices_left: Integer,  // Those that the search didn't get to.
}

pub fn Outcome.is_complete(self) -> Bool { @choices_left.is_zero() }

// A walker, and the steps that it took in the latest round.
type Turn { walker: Walker, steps: Steps = 0 }

spec fn are_ready(turns: [Turn], plan: Plan) -> Bool {
  every turn in turns { turn.walker.is_ready(plan) }
}

spec fn cover(turns: [Turn], plan: Plan, number: Digits) -> Bool {
  any turn in turns { turn.walker.covers(plan, number) }
}

// It uses no port, so it can't see the time, the number of cores or the order in which turns end.
pub fn run(puzzle: Puzzle, limit: Steps) -> Outcome uses nothing {
  claim puzzle.is_right_list(result.numbers)
  claim result.steps <= limit

  // A list that's called complete misses no number.
  claim if result.is_complete() { puzzle.is_whole_list(result.numbers) }

  // It only gives up when its limit is spent.
  claim result.is_complete() or result.steps == limit

  // It sets out from the root once, so no attempt is thrown away, and no branch is searched twice.
  claim Sweeper.new.calls.size + Walker.new.calls.size <= 1
  claim every walk returned walked { result.steps == walked.steps }

  // There's at most one sweep. It has the same limit, and its steps are the ones reported.
  claim sweep.run.calls.size <= 1
  claim before sweep.run(_, allowed, _) { allowed == limit }
  claim every sweep.run returned swept {
    if swept is some(kept) {
      result.steps == kept.steps and result.choices_left == kept.choices_left
    }
  }

  // The work saved is measured against exactly the puzzle's choices.
  claim result.choices.value() == choices.ways(puzzle.length, puzzle.base())

  all_choices = choices.count(puzzle.length, puzzle.base())

  // Packing costs the square of the length, so it isn't done for no steps, or for a first step that
  // would drop every choice. A long range under a formula with no d may have little else.
  if limit == 0 {
    return Outcome { numbers: [], steps: 0, choices: all_choices, choices_left: all_choices }
  }

  if puzzle.falls_short() {
    return Outcome {
      numbers: [],
      steps: 1,
      choices: all_choices,
      choices_left: Integer.from_int(0),
    }
  }

  if all_choices.compare(Integer.from_int(few_choices)) <= 0 { return walk(puzzle, limit) }

  swept = sweep.run(puzzle, limit) else return walk(puzzle, limit)
  Outcome {
    numbers: puzzle.confirm(swept.found),
    steps: swept.steps,
    choices: all_choices,
    choices_left: swept.choices_left,
  }
}

fn walk(puzzle: Puzzle, limit: Steps, turn_size: Steps = steps_per_turn) -> Outcome {
  require turn_size > 0
  claim puzzle.is_right_list(result.numbers)
  claim if result.is_complete() { puzzle.is_whole_list(result.numbers) }
  claim result.steps <= limit and result.steps == run_round.calls.sum(call => call.result else 0)
  claim result.is_complete() or result.steps == limit
  claim result.choices.value() == choices.ways(puzzle.length, puzzle.base())

  // Only the walkers get clamped values. With them, a puzzle might have a layout that it otherwise
  // wouldn't, and a sweep stops among other branches.
  plan = Plan(clamped(puzzle))
  var turns: List<Turn> = [Turn { walker: Walker(plan) }]
  var found = List<Digits>(), steps: Steps = 0
  while steps < limit and not turns.is_empty() {
    invariant every number: Digits {
      if puzzle.is_solution(number) { found.has(number) or cover(turns, plan, number) }
    }

    steps += run_round(edit turns, plan, limit - steps, turn_size)
    retire_finished(edit turns, plan, edit found)
    add_walkers(edit turns, plan)
  }

  var choices_left = Integer.from_int(0)
  for at, turn in turns {
    invariant choices_left.value() >= 0
    invariant every number: Digits {
      if puzzle.is_solution(number) and choices_left.value() == 0 {
        found.has(number) or cover(turns[at..], plan, number)
      }
    }

    found.extend(turn.walker.found)
    choices_left = choices_left.add(turn.walker.choices_left(plan))
  }

  Outcome {
    numbers: puzzle.confirm(found),
    steps,
    choices: choices.count(puzzle.length, puzzle.base()),
    choices_left,
  }
}

// Returns how many steps the walkers took in all.
fn run_round(edit turns: [Turn], plan: Plan, max_steps: Steps, turn_size: Steps) -> Steps {
  require turns.size > 0, max_steps > 0
  proved require are_ready(turns, plan)
  claim result <= max_steps and are_ready(turns, plan)
  claim every number: Digits {
    if cover(old turns, plan, number) { cover(turns, plan, number) }
  }

  active = min(turns.size, max_steps)
  share = min(turn_size, max_steps / active)
  turns[..active].parallel_each((at, edit turn) => {
    invariant are_ready(turns, plan) and every done in 0..at { turns[done].steps <= share }

    turn.steps = turn.walker.walk(plan, share)
  })

  turns[..active].sum(turn => turn.steps)
}

fn retire_finished(edit turns: List<Turn>, plan: Plan, edit found: List<Digits>) {
  proved require are_ready(turns, plan)
  claim are_ready(turns, plan)
  claim every number: Digits {
    if (old found).has(number) or cover(old turns, plan, number) {
      found.has(number) or cover(turns, plan, number)
    }
  }

  for turn in turns {
    if turn.walker.is_finished() { found.extend(turn.walker.found) }
  }

  turns.retain(turn => not turn.walker.is_finished())
}

fn add_walkers(edit turns: List<Turn>, plan: Plan) {
  proved require are_ready(turns, plan)
  claim are_ready(turns, plan)
  claim every number: Digits {
    if cover(old turns, plan, number) { cover(turns, plan, number) }
  }

  for at in 0..turns.size {
    invariant are_ready(turns, plan)

    if turns.size == max_walkers { return }
    if turns[at].walker.split(plan) is some(walker) { turns.push(Turn { walker }) }
  }
}
