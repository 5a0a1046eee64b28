// Sweeps one puzzle on all cores. It goes in rounds, in which each sweeper that has branches takes
// a turn. Between rounds, they share their branches with the sweepers that have none.
import big { Integer }
import ./choices
import ./layout { Layout }
import ./outcome { Outcome, Steps }
import ./puzzle { Digits, Puzzle }
import ./rounds { Turn, are_ready, cover, run_round }
import ./sweeper { Course, Sweeper, has_found_all }

// What a stopped search prints depends on these, so none may depend on the number of cores.
const first_turn = 1 << 12
const steps_per_turn = 1 << 16
const min_sweepers = 8
const max_sweepers = 64
const turns_per_sweeper = 64

// The idle sweepers have finished. They keep what they found, and are used again.
type Crew { busy: List<Turn<Sweeper>>, idle: List<Sweeper> = [] }

spec fn Crew.is_ready(self, course: Course) -> Bool {
  are_ready(@busy, course)
    and every idle in @idle { idle.is_ready(course.shape) and idle.is_finished() }
}

spec fn Crew.covers(self, course: Course, number: Digits) -> Bool {
  cover(@busy, course, number) or any idle in @idle { idle.covers(course.shape, number) }
}

// Sweeps until it has finished or the limit is spent. The caller has counted the choices. Returns
// none if the puzzle has no layout.
pub fn run(
  puzzle: Puzzle,
  all_choices: Integer,
  limit: Steps,
  turn_size: Steps = steps_per_turn,
) -> Outcome? {
  require turn_size > 0
  claim if result is some(swept) {
    puzzle.is_right_list(swept.numbers)
      and swept.steps <= limit
      and swept.choices == all_choices
      and if swept.is_complete() {
        puzzle.is_whole_list(swept.numbers)
      } else {
        swept.steps == limit
      }
  }

  // It reports the steps of every round, and takes none outside them.
  claim run_round.calls.sum(call => call.result else 0) == (result?.steps else 0)
  claim never uses Sweeper.sweep except [Crew.take_turns]

  course = Course(try Layout.of(puzzle))
  var crew = Crew { busy: [Turn { worker: Sweeper(course) }] }, steps = 0
  while steps < limit and not crew.busy.is_empty() {
    // A sweep never takes more steps than its limit.
    invariant 0 <= steps <= limit and crew.is_ready(course)

    // Each solution has been found, or is still ahead of some sweeper.
    invariant every number: Digits {
      if puzzle.is_solution(number) { crew.covers(course, number) }
    }

    crew.share_out(course, crew_size(steps / turn_size))

    // Long turns make the wait after each round small, but short ones get the work shared out.
    longest = min(first_turn + steps / 4 / crew.busy.size, turn_size)
    steps += crew.take_turns(course, limit - steps, longest)
    crew.retire_finished(course)
  }

  Outcome {
    numbers: puzzle.confirm(crew.found()),
    steps,
    choices: all_choices,
    choices_left: crew.choices_left(course),
  }
}

// A sweeper's batches take time and memory to make, so only a long search gets many. The crew
// doubles, so that its turns divide evenly among most machines' cores.
fn crew_size(turns_taken: Int) -> Int {
  var size = min_sweepers
  while size < max_sweepers and turns_taken >= size * turns_per_sweeper { size *= 2 }
  size
}

// Runs one round, and returns how many steps the sweepers took in all.
fn Crew.take_turns(edit self, course: Course, max_steps: Steps, turn_size: Steps) -> Steps {
  proved require @is_ready(course)
  claim result <= max_steps and @is_ready(course)
  claim every number: Digits {
    if (old self).covers(course, number) { @covers(course, number) }
  }

  run_round(edit @busy, course, max_steps, turn_size)
}

// Has each busy sweeper share with an idle one, until there are as many busy as are wanted.
fn Crew.share_out(edit self, course: Course, wanted: Int) {
  proved require @is_ready(course)
  claim @is_ready(course)
  claim every number: Digits {
    if (old self).covers(course, number) { @covers(course, number) }
  }

  for at in 0..@busy.size {
    if @busy.size >= wanted { return }
    if not @busy[at].worker.can_share() { continue }

    var other = @idle.pop() else Sweeper.idle(course)
    @busy[at].worker.share_with(edit other, course)
    @busy.push(Turn { worker: other })
  }
}

fn Crew.retire_finished(edit self, course: Course) {
  proved require @is_ready(course)
  claim @is_ready(course)
  claim every number: Digits {
    if (old self).covers(course, number) { @covers(course, number) }
  }

  for at in reverse 0..@busy.size {
    if @busy[at].worker.is_finished() { @idle.push(@busy.remove(at).worker) }
  }
}

spec fn Crew.has_found(self, number: Digits) -> Bool {
  (any turn in @busy { turn.worker.found.has(number) })
    or any idle in @idle { idle.found.has(number) }
}

fn Crew.found(self) -> List<Digits> {
  claim every number: Digits {
    if @has_found(number) { result.has(number) }
  }

  @busy.flat_map(turn => turn.worker.found) + @idle.flat_map(idle => idle.found)
}

spec fn choices_ahead(turns: [Turn<Sweeper>], course: Course) -> Int {
  turns.sum(turn => turn.worker.choices_ahead(course, course.shape.base - 1))
}

fn Crew.choices_left(self, course: Course) -> Integer {
  proved require @is_ready(course)
  claim result.value() == choices_ahead(@busy, course)
  claim every number: Digits {
    if result.value() == 0 and @covers(course, number) { @has_found(number) }
  }

  // A finished sweeper has no branches, so whatever it covers, it has found.
  prove every number: Digits {
    every idle in @idle {
      if idle.covers(course.shape, number) { idle.found.has(number) }
    }
  } by {
    has_found_all(idle, course.shape, number)
  }

  var total = Integer.from_int(0)
  if @busy.is_empty() { return total }

  table = choices.Table(course.shape.length, course.shape.base)
  for at, turn in @busy {
    invariant total.value() >= 0 and total.value() == choices_ahead(@busy[..at], course)
    invariant every number: Digits {
      if total.value() == 0 and cover(@busy[..at], course, number) { @has_found(number) }
    }

    total = total.add(turn.worker.choices_left(course, table))
  }

  total
}
