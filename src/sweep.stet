// Sweeps one puzzle on all cores. Each core has a sweeper, which works in short turns. After a
// turn, it shares its branches with any sweeper that has run out.
import parallel
import ./layout { Layout }
import ./puzzle { Digits, Puzzle }
import ./sweeper { Course, Sweeper, has_found_all }

const steps_per_turn = 1 << 14

pub data Swept {
  found: List<Digits>,
  steps: Int where it >= 0,

  // Every turn that was handed out came back to the same agenda. On several cores that's the job
  // of `sweep_on_cores`, which has no claims, so the proofs have to suppose it.
  got_turns_back: ProofOnly<Bool>,
}

// A sweeper that's away from the agenda, and the most steps that it may still take.
type Turn {
  course: Frozen<Course>,
  sweeper: Sweeper,
  steps_left: Int where it >= 0,
  lent: ProofOnly<Sweeper>,  // The sweeper as it was handed out.
}
  claim @sweeper.is_ready(@course.shape)
  claim every number: Digits {
    if @lent.covers(@course.shape, number) { @sweeper.covers(@course.shape, number) }
  }

// The sweepers that aren't taking a turn.
type Crew { waiting: List<Sweeper>, idle: List<Sweeper> = [] }

// A turn's steps are counted as it starts, and those that it didn't take are given back as it ends.
// So the limit holds however many turns overlap.
type Agenda {
  course: Frozen<Course>,
  limit: Int,
  steps: Int = 0,
  crew: Crew,
  lent: ProofOnly<List<Sweeper>> = proof_only([]),
}
  // A sweep never takes more steps than its limit.
  claim @steps <= @limit

  // Each solution has been found, or is still ahead of some sweeper.
  claim @crew.is_ready(@course.shape)
  claim every number: Digits {
    if @course.shape.ranking.solves(number) {
      @crew.covers(@course.shape, number)
        or any lent in @lent { lent.covers(@course.shape, number) }
    }
  }

// It's the same sweep under the same limit, and no sweeper is away.
spec fn Agenda.carries_on(self, start: Agenda) -> Bool {
  @lent.size == 0 and identical(@course, start.course) and @limit == start.limit
}

spec fn Crew.is_ready(self, shape: Layout) -> Bool {
  (every waiting in @waiting { waiting.is_ready(shape) })
    and every idle in @idle { idle.is_ready(shape) and idle.is_finished() }
}

spec fn Crew.covers(self, shape: Layout, number: Digits) -> Bool {
  (any waiting in @waiting { waiting.covers(shape, number) })
    or any idle in @idle { idle.covers(shape, number) }
}

// Returns none if the puzzle has no layout, or needs more steps than the limit.
pub fn run(puzzle: Puzzle, limit: Int, core_count: Int, turn_size: Int = steps_per_turn) -> Swept? {
  require limit >= 0, core_count > 0, turn_size > 0
  claim if result is some(swept) {
    swept.steps <= limit
      and (core_count > 1 or swept.got_turns_back)
      and if swept.got_turns_back { puzzle.is_whole_list(swept.found) }
  }

  // The agenda's claim about its limit is about this one.
  claim before sweep(start, _, _) { start.limit == limit }

  shape = try Layout.of(puzzle)
  spec laid_out = shape
  agenda = sweep(Agenda(Course(shape), limit), core_count, turn_size)
  if not agenda.crew.waiting.is_empty() { return none }

  Swept {
    found: agenda.crew.found(agenda.course.shape),
    steps: agenda.steps,
    got_turns_back: proof_only(agenda.lent.size == 0 and identical(agenda.course.shape, laid_out)),
  }
}

// Hands out turns until the sweepers have finished, or the limit is spent.
fn sweep(take start: Agenda, core_count: Int, turn_size: Int) -> Agenda {
  require core_count > 0, turn_size > 0
  proved require start.lent.size == 0
  claim before sweep_on_cores(given, _, _) { core_count > 1 and given.carries_on(start) }
  claim every sweep_on_cores(_, _, _) returned ended { identical(result, ended) }
  claim sweep_on_cores called or result.carries_on(start)

  // A small search is over in one turn, and needs no other cores.
  var agenda = start
  while agenda.next_turn(turn_size) is some(next) {
    agenda.end_turn(take_turn(next))
    if core_count > 1 and not agenda.crew.waiting.is_empty() {
      // Each core has its own heap, so making them all here lets the next length reuse the memory.
      agenda.hire(core_count - 1)
      return sweep_on_cores(agenda, core_count, turn_size)
    }
  }

  agenda
}

// The proofs suppose that this brings every turn back, and leaves the course and the limit alone.
fn sweep_on_cores(take start: Agenda, core_count: Int, turn_size: Int) -> Agenda {
  sweepers = start.crew.size()
  agenda = parallel.work_through(
    start,
    at_once: core_count,
    next: (edit rest) => rest.next_turn(turn_size),
    run: (take turn) => take_turn(turn),
    finish: (edit rest, take turn) => rest.end_turn(turn),
  )
  if agenda.crew.size() != sweepers { panic("a sweeper didn't come back from its turn") }

  agenda
}

fn Agenda.new(take course: Course, limit: Int) -> Agenda {
  require limit >= 0
  claim result.limit == limit
    and identical(result.course.shape, course.shape)
    and result.lent.size == 0

  first = Sweeper(course)
  Agenda { course: Frozen.of(course), limit, crew: Crew { waiting: [first] } }
}

fn Agenda.hire(edit self, count: Int) {
  for _ in 0..count { @crew.put_back(Sweeper.idle(@course), @course.shape) }
}

fn Agenda.next_turn(edit self, turn_size: Int) -> Turn? {
  require turn_size > 0
  claim identical(@course, old @course) and @limit == old @limit
  claim if result is some(turn) {
    identical(turn.course, @course)
      and identical(@lent, old @lent + [turn.lent])
      and @steps == old @steps + turn.steps_left
  } else {
    identical(@lent, old @lent) and @steps == old @steps
  }

  if @steps >= @limit { return none }

  sweeper = try @crew.take_sweeper(@course)

  // A sweeper that's still without work gets another chance soon.
  longest = min(turn_size, @limit - @steps)
  steps_left = if @crew.idle.is_empty() { longest } else { longest.ceil_div(16) }
  @steps += steps_left
  @lent = proof_only(@lent + [sweeper])
  Turn { course: @course, lent: proof_only(sweeper), sweeper, steps_left }
}

fn take_turn(take turn: Turn) -> Turn {
  claim identical(result.course, turn.course) and identical(result.lent, turn.lent)
  claim result.steps_left <= turn.steps_left

  Turn { course, sweeper: lent_sweeper, steps_left, lent } = take turn
  var sweeper = lent_sweeper
  left = steps_left - sweeper.sweep(course, steps_left)
  prove left >= 0  // It takes no more steps than the agenda has counted.
  Turn { course, sweeper, steps_left: left, lent }
}

fn Agenda.end_turn(edit self, take turn: Turn) {
  claim identical(@course, old @course) and @limit == old @limit
  claim @steps == old @steps - turn.steps_left
  claim if identical(turn.course, @course) {
    identical(@lent, (old @lent).filter(lent => not identical(lent, turn.lent)))
  }

  if not turn.sweeper.fits(@course.shape) { panic("a sweeper came back from another sweep") }

  @steps -= turn.steps_left
  @lent = proof_only(
    if identical(turn.course, @course) {
      @lent.filter(lent => not identical(lent, turn.lent))
    } else {
      @lent
    }
  )
  @crew.put_back(take turn.sweeper, @course.shape)
}

fn Crew.size(self) -> Int { @waiting.size + @idle.size }

// Takes a sweeper that has work, once it has shared that with one that has none.
fn Crew.take_sweeper(edit self, course: Course) -> Sweeper? {
  proved require @is_ready(course.shape)
  claim @is_ready(course.shape) and if result is some(taken) { taken.is_ready(course.shape) }
  claim every number: Digits {
    if (old self).covers(course.shape, number) {
      @covers(course.shape, number)
        or (result is some(taken) and taken.covers(course.shape, number))
    }
  }

  var sweeper = try @waiting.pop()
  if @idle.pop() is some(idle) {
    var other = take idle
    sweeper.share_with(edit other, course)
    @put_back(other, course.shape)
  }

  sweeper
}

fn Crew.put_back(edit self, take sweeper: Sweeper, shape: Layout) {
  proved require @is_ready(shape) and sweeper.is_ready(shape)
  claim @is_ready(shape)
  claim every number: Digits {
    if (old self).covers(shape, number) or sweeper.covers(shape, number) { @covers(shape, number) }
  }

  if sweeper.is_finished() { @idle.push(sweeper) } else { @waiting.push(sweeper) }
}

fn Crew.found(self, shape: Layout) -> List<Digits> {
  proved require @is_ready(shape) and @waiting.is_empty()
  claim every number: Digits {
    if @covers(shape, number) { result.has(number) }
  }

  // A finished sweeper has no branches, so whatever it covers, it has found.
  prove every number: Digits {
    every idle in @idle {
      if idle.covers(shape, number) { idle.found.has(number) }
    }
  } by {
    has_found_all(idle, shape, number)
  }

  @idle.flat_map(idle => idle.found)
}
