// Helpers for the tests to share. Unlike the models, these call the real code.
import ./choices
import ./layout { Layout }
import ./outcome { Outcome, Steps }
import ./puzzle { Puzzle }
import ./values { Values }
import ./walk

pub fn parsed(text: Str) -> Values { Values.parse(text) else panic("the test's values are valid") }

pub fn laid_out(asked: Puzzle) -> Layout { Layout.of(asked) else panic("it has a layout") }

pub fn walked(asked: Puzzle, limit: Steps, turn_size: Steps = walk.steps_per_turn) -> Outcome {
  walk.run(asked, choices.count(asked.length, asked.base()), limit, turn_size)
}
