// Sweeps one puzzle on all cores. It goes in rounds, in which each sweeper that has branches takes
// a turn. Between rounds, they share their branches with the sweepers that have none.
import big { Integer }
import ./choices
import ./layout { Layout }
import ./outcome { Outcome, Steps }
import ./puzzle { Digits, Puzzle }
import ./sweeper { Course, Sweeper, has_found_all }

// What a stopped search prints depends on these, so none may depend on the number of cores.
const first_turn = 1 << 12
const steps_per_turn = 1 << 16
const min_sweepers = 8
const max_sweepers = 64
const turns_per_sweeper = 64

// A sweeper, and the steps that it took in the latest round.
type Turn { sweeper: Sweeper, steps: Int where it >= 0 = 0 }

// The idle sweepers have finished. They keep what they found, and are used again.
type Crew { busy: List<Turn>, idle: List<Sweeper> = [] }

spec fn are_ready(turns: [Turn], shape: Layout) -> Bool {
  every turn in turns { turn.sweeper.is_ready(shape) }
}

spec fn cover(turns: [Turn], shape: Layout, number: Digits) -> Bool {
  any turn in turns { turn.sweeper.covers(shape, number) }
}

spec fn Crew.is_ready(self, shape: Layout) -> Bool {
  are_ready(@busy, shape) and every idle in @idle { idle.is_ready(shape) and idle.is_finished() }
}

spec fn Crew.covers(self, shape: Layout, number: Digits) -> Bool {
  cover(@busy, shape, number) or any idle in @idle { idle.covers(shape, number) }
}

// Sweeps until it has finished or the limit is spent. The caller has counted the choices. Returns
// none if the puzzle has no layout.
pub fn run(
  puzzle: Puzzle,
  all_choices: Integer,
  limit: Steps,
  turn_size: Steps = steps_per_turn,
) -> Outcome? {
  require turn_size > 0
  claim if result is some(swept) {
    puzzle.is_right_list(swept.numbers)
      and swept.steps <= limit
      and swept.choices == all_choices
      and if swept.is_complete() {
        puzzle.is_whole_list(swept.numbers)
      } else {
        swept.steps == limit
      }
  }

  // It reports the steps of every round, and takes none outside them.
  claim run_round.calls.sum(call => call.result else 0) == (result?.steps else 0)
  claim never uses Sweeper.sweep except [run_round]

  course = Course(try Layout.of(puzzle))
  var crew = Crew { busy: [Turn { sweeper: Sweeper(course) }] }, steps = 0
  while steps < limit and not crew.busy.is_empty() {
    // A sweep never takes more steps than its limit.
    invariant 0 <= steps <= limit and crew.is_ready(course.shape)

    // Each solution has been found, or is still ahead of some sweeper.
    invariant every number: Digits {
      if puzzle.is_solution(number) { crew.covers(course.shape, number) }
    }

    crew.share_out(course, crew_size(steps / turn_size))

    // Long turns make the wait after each round small, but short ones get the work shared out.
    longest = min(first_turn + steps / 4 / crew.busy.size, turn_size)
    steps += run_round(edit crew.busy, course, limit - steps, longest)
    crew.retire_finished(course.shape)
  }

  Outcome {
    numbers: puzzle.confirm(crew.found()),
    steps,
    choices: all_choices,
    choices_left: crew.choices_left(course),
  }
}

// A sweeper's batches take time and memory to make, so only a long search gets many. The crew
// doubles, so that its turns divide evenly among most machines' cores.
fn crew_size(turns_taken: Int) -> Int {
  var size = min_sweepers
  while size < max_sweepers and turns_taken >= size * turns_per_sweeper { size *= 2 }
  size
}

// Returns how many steps the sweepers took in all.
fn run_round(edit turns: [Turn], course: Course, max_steps: Int, turn_size: Int) -> Int {
  require turns.size > 0, max_steps > 0, turn_size > 0
  proved require are_ready(turns, course.shape)
  claim 0 <= result <= max_steps and are_ready(turns, course.shape)
  claim every number: Digits {
    if cover(old turns, course.shape, number) { cover(turns, course.shape, number) }
  }

  active = min(turns.size, max_steps)
  share = min(turn_size, max_steps / active)
  turns[..active].parallel_each((at, edit turn) => {
    invariant are_ready(turns, course.shape) and every done in 0..at { turns[done].steps <= share }

    turn.steps = turn.sweeper.sweep(course, share)
  })

  turns[..active].sum(turn => turn.steps)
}

// Has each busy sweeper share with an idle one, until there are as many busy as are wanted.
fn Crew.share_out(edit self, course: Course, wanted: Int) {
  proved require @is_ready(course.shape)
  claim @is_ready(course.shape)
  claim every number: Digits {
    if (old self).covers(course.shape, number) { @covers(course.shape, number) }
  }

  for at in 0..@busy.size {
    if @busy.size >= wanted { return }
    if not @busy[at].sweeper.can_share() { continue }

    var other = @idle.pop() else Sweeper.idle(course)
    @busy[at].sweeper.share_with(edit other, course)
    @busy.push(Turn { sweeper: other })
  }
}

fn Crew.retire_finished(edit self, shape: Layout) {
  proved require @is_ready(shape)
  claim @is_ready(shape)
  claim every number: Digits {
    if (old self).covers(shape, number) { @covers(shape, number) }
  }

  for at in reverse 0..@busy.size {
    if @busy[at].sweeper.is_finished() { @idle.push(@busy.remove(at).sweeper) }
  }
}

spec fn Crew.has_found(self, number: Digits) -> Bool {
  (any turn in @busy { turn.sweeper.found.has(number) })
    or any idle in @idle { idle.found.has(number) }
}

fn Crew.found(self) -> List<Digits> {
  claim every number: Digits {
    if @has_found(number) { result.has(number) }
  }

  @busy.flat_map(turn => turn.sweeper.found) + @idle.flat_map(idle => idle.found)
}

spec fn choices_ahead(turns: [Turn], course: Course) -> Int {
  turns.sum(turn => turn.sweeper.choices_ahead(course, course.shape.base - 1))
}

fn Crew.choices_left(self, course: Course) -> Integer {
  proved require @is_ready(course.shape)
  claim result.value() == choices_ahead(@busy, course)
  claim every number: Digits {
    if result.value() == 0 and @covers(course.shape, number) { @has_found(number) }
  }

  // A finished sweeper has no branches, so whatever it covers, it has found.
  prove every number: Digits {
    every idle in @idle {
      if idle.covers(course.shape, number) { idle.found.has(number) }
    }
  } by {
    has_found_all(idle, course.shape, number)
  }

  var total = Integer.from_int(0)
  if @busy.is_empty() { return total }

  table = choices.Table(course.shape.length, course.shape.base)
  for at, turn in @busy {
    invariant total.value() >= 0 and total.value() == choices_ahead(@busy[..at], course)
    invariant every number: Digits {
      if total.value() == 0 and cover(@busy[..at], course.shape, number) { @has_found(number) }
    }

    total = total.add(turn.sweeper.choices_left(course, table))
  }

  total
}
