// Undecided branches that have counts for the same ranks, and wait for their children to be
// examined. Each of their words has a column, so that one load takes it from 16 branches.
//
// A batch is filled, then sealed, and then emptied. Sealing numbers all the children in order. A
// branch has one child for each number of its free places that the next rank can take, from 0 up.
import ./layout { Layout, left_over_bits, max_counter_words, max_sum_words }
import ./rows { Row, Word, greatest, lanes, lanes_where, load, pick, row, store }
import ./wave { Children, Column, Position, capacity, wave_rows }

// A child's number. No branch has more than 128.
type Child = Int where 0 <= it <= 128 * capacity

pub type Batch {
  pub readonly places: Column<u32> = [0; capacity + lanes],
  pub readonly counters: List<Column<u32>>,
  pub readonly sums: List<Column<Word>>,
  pub readonly size: Position = 0,

  // Sealing sets the rest. `starts` has the number of each branch's first child, and after the
  // last branch, the number of children.
  starts: [u32; capacity + lanes + 1] = [0; capacity + lanes + 1],
  parent: Position = 0,  // The branch that has the next child.
  next_child: Child = 0,
  end_child: Child = 0,
  pub readonly least_unread: Size = 0,
  pub readonly most_unread: Size = 0,
}

pub fn Batch.new(shape: Layout) -> Batch {
  Batch {
    counters: List.filled(shape.counter_words, [u32(0); capacity + lanes]),
    sums: List<Column<Word>>.filled(shape.sum_words, [0; capacity + lanes]),
  }
}

// It's full if it might not have room for another wave.
pub inline fn Batch.is_full(self) -> Bool { @size > capacity - wave_rows * lanes }
pub inline fn Batch.children_left(self) -> Int { @end_child - @next_child }
pub inline fn Batch.has_children(self) -> Bool { @children_left() > 0 }

pub fn Batch.push(edit self, branch: layout.Branch) {
  @places[@size] = branch.places
  for word, counters in branch.counters { @counters[word][@size] = counters }
  for word, sum in branch.sum { @sums[word][@size] = sum }
  @size += 1
}

// Adds the children that are undecided, and returns whether any is a solution. They only have the
// `live` words of their sums, and the rest are their parents'.
pub simd fn Batch.keep(edit self, wave: [Children], parents: Batch, live: Size) -> Bool {
  require @counters.size <= max_counter_words
  require live <= @sums.size <= max_sum_words, parents.sums.size == @sums.size

  var any_solved: u16 = 0, size: Position = @size
  for children in wave {
    solved = children.alive & lanes_where(k => children.unread[k] == 0)
    any_solved |= solved
    kept = children.alive & ~solved
    order = rows.positions_of(kept)
    places = row(k => (children.unread[k] << left_over_bits) | children.left_over[k])
    store(edit @places, size, pick(places, order))
    for word, edit column in @counters {
      store(edit column, size, pick(children.counters[word], order))
    }

    for word in 0..live {
      store(edit @sums[word], size, pick(children.bounds[word].lower, order))
    }

    (first, kept_parents) = (children.first_parent, pick(children.parents, order))
    for word in live..@sums.size {
      store(edit @sums[word], size, pick(load(parents.sums[word], first), kept_parents))
    }

    size += kept.count_ones()
  }

  @size = size
  any_solved != 0
}

pub simd fn Batch.seal(edit self, shape: Layout) {
  require @size > 0

  // Copies of the last branch fill out its row, and don't change the least or the most.
  size = @size
  last_places = @places[size - 1]
  store(edit @places, size, row(_ => last_places))

  free_mask = shape.guard() - 1
  var least = row(_ => last_places), most = least, total: u32 = 0
  for at in 0..size by lanes {
    places = load(@places, at)
    counters = load(@counters[0], at)
    least = row(k => min(least[k], places[k]))
    most = row(k => max(most[k], places[k]))
    ends = rows.running_totals(row(k => (counters[k] & free_mask) + 1))
    store(edit @starts, at + 1, row(k => total + ends[k]))
    total += ends[lanes - 1]
  }

  total = @starts[size]
  store(edit @starts, size + 1, row(_ => total))
  (@parent, @next_child, @end_child) = (0, 0, total)
  @least_unread = ~greatest(row(k => ~least[k])) >> left_over_bits
  @most_unread = greatest(most) >> left_over_bits
}

// Takes the next row of children, and sets their parents and the places that they take. Any lanes
// after the last child repeat it, but aren't alive. After the last row, the batch is empty.
pub inline fn Batch.next_children(edit self, edit children: Children) {
  require @has_children()

  // Every branch has a child, so the next 16 children all come from the next 16 branches.
  (first, end) = (@next_child, min(@next_child + lanes, @end_child))
  numbers = row(k => min(u32(first) + u32(k), u32(end - 1)))
  (starts, ends) = (load(@starts, @parent), load(@starts, @parent + 1))
  parents = rows.last_at_most(starts, numbers)
  start = pick(starts, parents)
  children.first_parent = @parent
  children.parents = parents
  children.taken = row(k => numbers[k] - start[k])
  children.alive = u16((1 << (end - first)) - 1)

  @next_child = end
  if @has_children() {
    @parent += lanes_where(k => ends[k] <= u32(end)).count_ones()
  } else {
    @size = 0
  }
}

// Hands the later half of the children that are left to an empty batch, without allocating.
pub fn Batch.split(edit self, edit other: Batch) {
  require @children_left() >= 2, other.size == 0

  middle = (@next_child + @end_child) / 2
  other.places = @places
  other.counters.copy_from(@counters)
  other.sums.copy_from(@sums)
  other.starts = @starts
  (other.size, other.least_unread, other.most_unread) = (@size, @least_unread, @most_unread)
  other.parent = @starts[1..=@size].partition_point(end => end <= middle)
  (other.next_child, other.end_child) = (middle, @end_child)
  @end_child = middle
}
