// Sweeps one puzzle on all cores. Each core has a sweeper, which works in short turns. After a
// turn, it shares its branches with any sweeper that has run out.
import parallel
import ./layout { Layout }
import ./puzzle { Digits, Puzzle }
import ./sweeper { Course, Sweeper }

const steps_per_turn = 1 << 14

pub data Swept { found: List<Digits>, steps: Int where it >= 0 }

type Turn { sweeper: Sweeper, steps: Int }

// The sweepers that aren't taking a turn.
type Agenda { waiting: List<Sweeper> = [], idle: List<Sweeper> = [], steps: Int = 0 }

// Returns none if the puzzle has no layout, or needs more steps than the limit.
pub fn run(puzzle: Puzzle, limit: Int, core_count: Int, turn_size: Int = steps_per_turn) -> Swept? {
  claim if result is some(swept) { swept.steps <= limit }

  // A small search is over in one turn, and needs no other cores.
  course = Course(try Layout.of(puzzle))
  var agenda = Agenda {}
  agenda.end_turn(
    take_turn(Turn { sweeper: Sweeper(course), steps: min(turn_size, limit) }, course)
  )
  if not agenda.waiting.is_empty() {
    // Each core has its own heap, so making them all here lets the next length reuse the memory.
    agenda.idle = List.filled_by(core_count - 1, _ => Sweeper.idle(course))
    agenda = parallel.work_through(
      agenda,
      at_once: core_count,
      next: (edit rest) => rest.next_turn(course, min(turn_size, limit - rest.steps)),
      run: (take turn) => take_turn(turn, course),
      finish: (edit rest, take turn) => rest.end_turn(turn),
    )
  }

  if agenda.steps > limit or not agenda.waiting.is_empty() { return none }

  Swept { found: agenda.idle.flat_map(sweeper => sweeper.found), steps: agenda.steps }
}

fn Agenda.next_turn(edit self, course: Course, steps: Int) -> Turn? {
  if steps <= 0 { return none }

  var sweeper = try @waiting.pop()
  if @idle.pop() is some(idle) {
    var other = take idle
    sweeper.share_with(edit other, course)
    @put_back(other)
  }

  // A sweeper that's still without work gets another chance soon.
  Turn { sweeper, steps: if @idle.is_empty() { steps } else { steps.ceil_div(16) } }
}

// A turn starts with the steps that it should take, and ends with those that it took.
fn take_turn(take turn: Turn, course: Course) -> Turn {
  var sweeper = take turn.sweeper
  steps = sweeper.sweep(course, turn.steps)
  Turn { sweeper, steps }
}

fn Agenda.end_turn(edit self, take turn: Turn) {
  @steps += turn.steps
  @put_back(take turn.sweeper)
}

fn Agenda.put_back(edit self, take sweeper: Sweeper) {
  if sweeper.is_finished() { @idle.push(sweeper) } else { @waiting.push(sweeper) }
}
