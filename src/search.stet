// Picks the way to search one puzzle, and searches it within a limit on its work.
//
// A sweep is by far the fastest way. A puzzle that's tiny, or has no layout, is left to walkers.
import big { Integer }
import ./choices
import ./outcome { Outcome, Steps }
import ./puzzle { Puzzle }
import ./sweep
import ./sweeper { Sweeper }
import ./walk
import ./walker { Walker }

// A search with no more choices than this is walked sooner than a sweep's tables could be made. The
// two take the branches in different orders, so what a stopped search prints depends on this.
const few_choices = 4096

// It uses no port, so it can't see the time, the number of cores or the order in which turns end.
pub fn run(puzzle: Puzzle, limit: Steps) -> Outcome uses nothing {
  claim puzzle.is_right_list(result.numbers)
  claim result.steps <= limit

  // A list that's called complete misses no number.
  claim if result.is_complete() { puzzle.is_whole_list(result.numbers) }

  // It only gives up when its limit is spent.
  claim result.is_complete() or result.steps == limit

  // It sets out from the root once, so no attempt is thrown away, and no branch is searched twice.
  claim Sweeper.new.calls.size + Walker.new.calls.size <= 1
  claim every walk.run returned walked { result == walked }

  // There's at most one sweep. It has the same limit, and its outcome is the one reported.
  claim sweep.run.calls.size <= 1
  claim before sweep.run(_, _, allowed, _) { allowed == limit }
  claim every sweep.run returned swept {
    if swept is some(kept) { result == kept }
  }

  // The work saved is measured against exactly the puzzle's choices.
  claim result.choices.value() == choices.ways(puzzle.length, puzzle.base())

  all_choices = choices.count(puzzle.length, puzzle.base())

  // Packing costs the square of the length, so it isn't done for no steps, or for a first step that
  // would drop every choice. A long range under a formula with no d may have little else.
  if limit == 0 {
    return Outcome { numbers: [], steps: 0, choices: all_choices, choices_left: all_choices }
  }

  if puzzle.falls_short() {
    return Outcome {
      numbers: [],
      steps: 1,
      choices: all_choices,
      choices_left: Integer.from_int(0),
    }
  }

  if all_choices.compare(Integer.from_int(few_choices)) <= 0 {
    return walk.run(puzzle, all_choices, limit)
  }

  sweep.run(puzzle, all_choices, limit) else walk.run(puzzle, all_choices, limit)
}
