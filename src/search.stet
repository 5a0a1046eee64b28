// Searches one puzzle, within a limit on its work.
import big { Integer }
import ./choices
import ./plan { Plan }
import ./puzzle { Digits, Puzzle }
import ./walker { Walker }

pub type Steps = Int where it >= 0, "can't be negative"

pub data Outcome {
  numbers: List<Digits>,
  steps: Steps,
  choices: Integer,       // All of the puzzle's choices of digit counts.
  choices_left: Integer,  // Those that the search didn't get to.
}

pub fn Outcome.is_complete(self) -> Bool { @choices_left.is_zero() }

pub fn run(puzzle: Puzzle, limit: Steps) -> Outcome {
  claim puzzle.is_right_list(result.numbers)
  claim result.steps <= limit

  plan = Plan(puzzle)
  var walker = Walker(plan)
  steps = walker.walk(plan, limit)

  Outcome {
    numbers: puzzle.confirm(walker.found),
    steps,
    choices: choices.count(puzzle.length, puzzle.base()),
    choices_left: walker.choices_left(plan),
  }
}
