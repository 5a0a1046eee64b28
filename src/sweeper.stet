// Takes the same steps as a walker, a batch at a time, and so in another order.
//
// It has a batch for each rank. It goes down a rank whenever that batch fills up, and back up when
// it's empty, so nearly every batch is full when it's expanded.
import big { Integer }
import ./batch { Batch }
import ./choices
import ./layout { Layout }
import ./stage { Stage }
import ./outcome { Steps }
import ./puzzle { Digits }
import ./rounds { Worker }
import ./wave { Children, wave_rows }

// A bracket's sums meet once every rank but the last has a count, so the last batch stays empty.
const left_undecided = "a branch with every count chosen was left undecided"

// All that sweepers share.
pub type Course { pub readonly shape: Layout, stages: List<Stage> }
  claim @stages.size == @shape.base - 1
    and every rank, stage in @stages { stage.is_for(@shape, rank) }

pub fn Course.new(take shape: Layout) -> Course {
  claim identical(result.shape, shape)

  stages = List.filled_by(shape.base - 1, rank => Stage(shape, rank))
  Course { shape, stages }
}

// The batches before `top` are empty, those from there to `rank` are sealed or used up, and the
// rest are being filled.
pub type Sweeper {
  batches: List<Batch>,  // By the rank that's to be chosen next.
  scratch: List<Children> = List.filled(wave_rows, Children {}),
  top: Size,
  rank: Size = 0,
  pub readonly found: List<Digits> = [],
}

pub spec fn Sweeper.is_ready(self, shape: Layout) -> Bool {
  last = shape.base - 1
  @batches.size == shape.base
    and @top <= last
    and (@top == last or @top <= @rank < last)
    and every rank, batch in @batches {
      batch.fits(shape)
        and if rank < @top or @top == last {
          batch.size == 0 and not batch.has_children()
        } else if rank <= @rank {
          batch.size == 0 or batch.has_children()
        } else {
          not batch.has_children()
        }
    }
}

// It has found this number, or it's a solution in a branch that the sweep has yet to reach.
pub spec fn Sweeper.covers(self, shape: Layout, number: Digits) -> Bool {
  @found.has(number) or any rank in 0..@batches.size { @batches[rank].covers(shape, number, rank) }
}

pub Sweeper is Worker {
  Tables = Course

  spec fn can_go_on(self, course: Course) -> Bool { @is_ready(course.shape) }

  spec fn answers_for(self, course: Course, number: Digits) -> Bool {
    @covers(course.shape, number)
  }

  fn take_turn(edit self, course: Course, max_steps: Steps) -> Steps { @sweep(course, max_steps) }
}

// A sweeper with the whole search ahead of it.
pub fn Sweeper.new(course: Course) -> Sweeper {
  claim result.is_ready(course.shape)
  claim every number: Digits {
    if course.shape.ranking.solves(number) { result.covers(course.shape, number) }
  }

  var sweeper = Sweeper.idle(course)
  sweeper.batches[0].push(course.shape.root())

  sweeper.batches[0].seal(course.shape)
  sweeper.top = 0
  sweeper
}

// A sweeper with nothing to do.
pub fn Sweeper.idle(course: Course) -> Sweeper {
  claim result.is_ready(course.shape) and result.is_finished() and result.rank == 0

  batches = List.filled_by(course.shape.base, _ => Batch(course.shape))
  Sweeper { batches, top: course.shape.base - 1 }
}

pub fn Sweeper.is_finished(self) -> Bool { @top == @batches.size - 1 }

// A sweeper only says that it's finished when it has no branch left.
pub proof fn has_found_all(sweeper: Sweeper, shape: Layout, number: Digits) {
  require sweeper.is_ready(shape), sweeper.is_finished(), sweeper.covers(shape, number)
  claim sweeper.found.has(number)
}

// The choices of digit counts in the branches that the first `ranks` batches have yet to try.
pub spec fn Sweeper.choices_ahead(self, course: Course, ranks: Int) -> Int {
  decreases ranks
  claim result >= 0

  if not (0 < ranks <= min(course.stages.size, @batches.size)) { return 0 }
  batch = @batches[ranks - 1]
  @choices_ahead(course, ranks - 1)
    + course.stages[ranks - 1].choices_ahead(course.shape, batch, batch.size)
}

// Counts the choices that the sweep has yet to settle.
pub fn Sweeper.choices_left(self, course: Course, table: choices.Table) -> Integer {
  proved require @is_ready(course.shape)
  claim result.value() == @choices_ahead(course, course.shape.base - 1)
  claim (result.value() == 0) == every batch in @batches { batch.size == 0 }
  claim every number: Digits {
    if result.value() == 0 and @covers(course.shape, number) { @found.has(number) }
  }

  if @batches[course.stages.size].size > 0 { panic(left_undecided) }

  var total = Integer.from_int(0)
  for rank, stage in course.stages {
    invariant total.value() == @choices_ahead(course, rank)

    total = total.add(stage.choices_left(course.shape, @batches[rank], table))
  }

  total
}

// Sweeps until it's finished or has taken `max_steps`, and returns how many it took.
pub fn Sweeper.sweep(edit self, course: Course, max_steps: Int) -> Int {
  require max_steps >= 0
  proved require @is_ready(course.shape)
  claim 0 <= result <= max_steps
  claim @is_ready(course.shape)
  claim every number: Digits {
    if (old self).covers(course.shape, number) { @covers(course.shape, number) }
  }

  var steps = 0
  while steps < max_steps and not @is_finished() {
    rank = @rank
    stage = course.stages[rank]
    steps += stage.expand(
      course.shape,
      edit @scratch,
      edit @batches[rank],
      edit @batches[rank + 1],
      edit @found,
      max_steps - steps,
    )

    @move_on(course)
  }

  steps
}

// Goes to the next batch that has children to examine, and room below it for them.
fn Sweeper.move_on(edit self, course: Course) {
  proved require @is_ready(course.shape)
  claim @is_ready(course.shape)
  claim every number: Digits {
    if (old self).covers(course.shape, number) { @covers(course.shape, number) }
  }

  while not @is_finished() {
    invariant @is_ready(course.shape)

    if @batches[@rank + 1].is_full() {
      @descend(course)
    } else if @batches[@rank].has_children() {
      return
    } else if @rank > @top {
      @rank -= 1
    } else {
      @top += 1
      @descend(course)
    }
  }
}

pub fn Sweeper.can_share(self) -> Bool { @batches[@top..].any(batch => batch.can_split()) }

// Hands about half of the children nearest the root to a finished sweeper, if any can be shared.
pub fn Sweeper.share_with(edit self, edit other: Sweeper, course: Course) {
  require other.is_finished()
  proved require @is_ready(course.shape) and other.is_ready(course.shape)
  claim @is_ready(course.shape) and other.is_ready(course.shape)
  claim every number: Digits {
    if (old self).covers(course.shape, number) or (old other).covers(course.shape, number) {
      @covers(course.shape, number) or other.covers(course.shape, number)
    }
  }

  rank = @top + (@batches[@top..].find_where(batch => batch.can_split()) else return)
  @batches[rank].split(edit other.batches[rank])
  (other.top, other.rank) = (rank, rank)
}

// Goes down to the next batch, and seals it.
inline fn Sweeper.descend(edit self, course: Course) {
  @rank += 1
  if @batches[@rank].size == 0 { return }
  if @rank == @batches.size - 1 { panic(left_undecided) }

  @batches[@rank].seal(course.shape)
}
