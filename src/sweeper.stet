// Takes the same steps as a walker, a batch at a time, and so in another order.
//
// It has a batch for each rank. It goes down a rank whenever that batch fills up, and back up when
// it's empty, so nearly every batch is full when it's expanded.
import ./batch { Batch }
import ./layout { Layout }
import ./level { Level }
import ./puzzle { Digits }
import ./wave { Children, wave_rows }

// All that sweepers share.
pub type Course { shape: Layout, levels: List<Level> }

pub fn Course.new(take shape: Layout) -> Course {
  levels = List.filled_by(shape.base - 1, rank => Level(shape, rank))
  Course { shape, levels }
}

// The batches before `top` are empty, those from there to `rank` are sealed or used up, and the
// rest are being filled.
pub type Sweeper {
  batches: List<Batch>,  // By the rank that's to be chosen next.
  scratch: List<Children> = List.filled(wave_rows, Children {}),
  top: Size,
  rank: Size = 0,
  pub readonly found: List<Digits> = [],
}

// A sweeper with the whole search ahead of it.
pub fn Sweeper.new(course: Course) -> Sweeper {
  var sweeper = Sweeper.idle(course)
  sweeper.batches[0].push(course.shape.root())
  sweeper.batches[0].seal(course.shape)
  sweeper.top = 0
  sweeper
}

// A sweeper with nothing to do.
pub fn Sweeper.idle(course: Course) -> Sweeper {
  batches = List.filled_by(course.shape.base, _ => Batch(course.shape))
  Sweeper { batches, top: course.shape.base - 1 }
}

// The bounds meet once every rank but the last has a count, so the last batch stays empty.
pub fn Sweeper.is_finished(self) -> Bool { @top == @batches.size - 1 }

// Sweeps until it's finished or has taken at least `steps_wanted`, and returns how many it took.
pub fn Sweeper.sweep(edit self, course: Course, steps_wanted: Int) -> Int {
  var steps = 0
  while steps < steps_wanted and not @is_finished() {
    rank = @rank
    level = course.levels[rank]
    steps += level.expand(
      course.shape,
      edit @scratch,
      edit @batches[rank],
      edit @batches[rank + 1],
      edit @found,
    )
    @move_on(course)
  }

  steps
}

// Goes to the next batch that has children to examine, and room below it for them.
fn Sweeper.move_on(edit self, course: Course) {
  while not @is_finished() {
    if @batches[@rank + 1].is_full() {
      @descend(course)
    } else if @batches[@rank].has_children() {
      return
    } else if @rank > @top {
      @rank -= 1
    } else {
      @top += 1
      @descend(course)
    }
  }
}

// Hands half of the children nearest the root to a finished sweeper, if there are any to share.
pub fn Sweeper.share_with(edit self, edit other: Sweeper) {
  require other.is_finished()

  for rank in @top..=@rank {
    if @batches[rank].children_left() >= 2 {
      @batches[rank].split(edit other.batches[rank])
      (other.top, other.rank) = (rank, rank)
      return
    }
  }
}

fn Sweeper.descend(edit self, course: Course) {
  @rank += 1
  if @batches[@rank].size > 0 { @batches[@rank].seal(course.shape) }
}
