// What the search of one length comes to, whichever way it's done.
import big { Integer }
import ./puzzle { Digits }

pub type Steps = Int where it >= 0, "can't be negative"

pub data Outcome {
  numbers: List<Digits>,
  steps: Steps,
  choices: Integer,       // All of the puzzle's choices of digit counts.
  choices_left: Integer,  // Those that the search didn't get to.
}

pub fn Outcome.is_complete(self) -> Bool { @choices_left.is_zero() }
