// Puzzles for the tests to share.
import big { Integer }
import ./puzzle { Base, Length, Puzzle }

pub fn listed(values: [Int], length: Length) -> Puzzle {
  Puzzle { values: values.map(value => Integer.from_int(value)), length }
}

// Each digit is worth itself to the power of the length.
pub fn powers(base: Base, length: Length) -> Puzzle {
  Puzzle { values: List.filled_by(base, digit => Integer.from_int(digit).pow(length)), length }
}
