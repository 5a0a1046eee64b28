// Walks one puzzle on all cores. It goes in rounds, in which each walker takes a turn. Between
// rounds, the walkers that have finished are replaced by splitting the others.
import big { Integer }
import ./clamp { clamped }
import ./outcome { Outcome, Steps }
import ./plan { Plan }
import ./puzzle { Digits, Puzzle }
import ./rounds { Turn, are_ready, cover, run_round }
import ./walker { Walker }

// What a stopped search prints depends on these, so neither may depend on the number of cores.
const max_walkers = 64
pub const steps_per_turn = 4096

// Walks until it has finished or the limit is spent. The caller has counted the choices.
pub fn run(
  puzzle: Puzzle,
  all_choices: Integer,
  limit: Steps,
  turn_size: Steps = steps_per_turn,
) -> Outcome {
  require turn_size > 0
  claim puzzle.is_right_list(result.numbers)
  claim if result.is_complete() { puzzle.is_whole_list(result.numbers) }
  claim result.steps <= limit and result.steps == run_round.calls.sum(call => call.result else 0)
  claim result.is_complete() or result.steps == limit
  claim result.choices == all_choices

  // Only the walkers get clamped values. With them, a puzzle might have a layout that it otherwise
  // wouldn't, and a sweep stops among other branches.
  plan = Plan(clamped(puzzle))
  var turns: List<Turn<Walker>> = [Turn { worker: Walker(plan) }]
  var found = List<Digits>(), steps: Steps = 0
  while steps < limit and not turns.is_empty() {
    invariant every number: Digits {
      if puzzle.is_solution(number) { found.has(number) or cover(turns, plan, number) }
    }

    steps += run_round(edit turns, plan, limit - steps, turn_size)
    retire_finished(edit turns, plan, edit found)
    add_walkers(edit turns, plan)
  }

  var choices_left = Integer.from_int(0)
  for at, turn in turns {
    invariant choices_left.value() >= 0
    invariant every number: Digits {
      if puzzle.is_solution(number) and choices_left.value() == 0 {
        found.has(number) or cover(turns[at..], plan, number)
      }
    }

    found.extend(turn.worker.found)
    choices_left = choices_left.add(turn.worker.choices_left(plan))
  }

  Outcome { numbers: puzzle.confirm(found), steps, choices: all_choices, choices_left }
}

fn retire_finished(edit turns: List<Turn<Walker>>, plan: Plan, edit found: List<Digits>) {
  proved require are_ready(turns, plan)
  claim are_ready(turns, plan)
  claim every number: Digits {
    if (old found).has(number) or cover(old turns, plan, number) {
      found.has(number) or cover(turns, plan, number)
    }
  }

  for turn in turns {
    if turn.worker.is_finished() { found.extend(turn.worker.found) }
  }

  turns.retain(turn => not turn.worker.is_finished())
}

fn add_walkers(edit turns: List<Turn<Walker>>, plan: Plan) {
  proved require are_ready(turns, plan)
  claim are_ready(turns, plan)
  claim every number: Digits {
    if cover(old turns, plan, number) { cover(turns, plan, number) }
  }

  for at in 0..turns.size {
    if turns.size == max_walkers { return }
    if turns[at].worker.split(plan) is some(walker) { turns.push(Turn { worker: walker }) }
  }
}
