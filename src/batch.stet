// Undecided branches that have counts for the same ranks, and wait for their children to be
// examined. Each of their words has a column, so that one load takes it from 16 branches.
//
// A batch is filled, then sealed, and then emptied. Sealing numbers all the children in order. A
// branch has one child for each number of its free places that the next rank can take, from 0 up.
import cpu/filters
import ./layout { Layout, left_over_bits }
import ./rows { Row, lanes, lanes_where, load, pick, row, store }

pub const capacity = 256
pub type Position = Int where 0 <= it <= capacity

// A row can be loaded or stored at any position.
pub type Column = [u32; capacity + lanes]

pub type Batch {
  pub readonly columns: List<Column>,
  pub readonly size: Position = 0,

  // Sealing sets the rest. `starts` has the number of each branch's first child, and after the
  // last branch, the number of children.
  starts: [u32; capacity + lanes + 1] = [0; capacity + lanes + 1],
  pub readonly parent: Position = 0,  // The branch that has the next child.
  next_child: u32 = 0,
  end_child: u32 = 0,
  pub readonly most_left_over: Size = 0,
  pub readonly least_unread: Size = 0,
  pub readonly most_unread: Size = 0,
}

// The next row of a batch's children. Any lanes after the last child repeat it.
pub data Children {
  parents: Row,  // Counted from the batch's `parent`.
  taken: Row,    // How many free places each child's rank takes.
  are_real: u16,
}

pub fn Batch.new(words: Size) -> Batch {
  Batch { columns: List.filled(words, [u32(0); capacity + lanes]) }
}

pub inline fn Batch.is_full(self) -> Bool { @size > capacity - lanes }
pub inline fn Batch.has_children(self) -> Bool { @next_child < @end_child }

pub fn Batch.push(edit self, words: [u32]) {
  for at, word in words { @columns[at][@size] = word }
  @size += 1
}

// Adds the branches in these lanes. `word_of` is given a word's position and the lanes to take, in
// order, and returns that word of those branches.
pub inline fn Batch.push_lanes(edit self, kept: u16, word_of: fn(Size, Row) -> Row) {
  order: Row = filters.compress_u32(row(k => u32(k)), u64(kept))
  size = @size
  for at, edit column in @columns { store(edit column, size, word_of(at, order)) }
  @size = size + kept.count_ones()
}

pub simd fn Batch.seal(edit self, layout: Layout) {
  require @size > 0

  // Copies of the last branch fill out its row, and don't change the least or the most.
  size = @size
  last_places = @columns[0][size - 1]
  store(edit @columns[0], size, row(_ => last_places))

  free_mask = layout.guard() - 1
  var least = row(_ => last_places), most = least, most_left_over = row(_ => 0), total: u32 = 0
  for at in 0..size by lanes {
    places = load(@columns[0], at)
    counters = load(@columns[1], at)
    least = row(k => min(least[k], places[k]))
    most = row(k => max(most[k], places[k]))
    most_left_over = row(k => max(most_left_over[k], places[k] % (1 << left_over_bits)))
    ends = rows.running_totals(row(k => (counters[k] & free_mask) + 1))
    store(edit @starts, at + 1, row(k => total + ends[k]))
    total += ends[lanes - 1]
  }

  total = @starts[size]
  store(edit @starts, size + 1, row(_ => total))
  (@parent, @next_child, @end_child) = (0, 0, total)
  @most_left_over = most_left_over.max() else 0
  @least_unread = (least.min() else 0) >> left_over_bits
  @most_unread = (most.max() else 0) >> left_over_bits
}

// Every branch has a child, so the next 16 children all come from the next 16 branches.
pub inline fn Batch.children(self) -> Children {
  require @has_children()

  (first, last) = (@next_child, @end_child - 1)
  numbers = row(k => min(first + u32(k), last))
  starts = load(@starts, @parent)
  parents = rows.last_at_most(starts, numbers)
  start = pick(starts, parents)
  Children {
    parents,
    taken: row(k => numbers[k] - start[k]),
    are_real: u16((2 << min(Int(last - first), lanes - 1)) - 1),
  }
}

// Moves past the row that `children` returns. After the last one, the batch is empty.
pub inline fn Batch.advance(edit self) {
  @next_child += lanes
  if @has_children() {
    (next, ends) = (@next_child, load(@starts, @parent + 1))
    @parent += lanes_where(k => ends[k] <= next).count_ones()
  } else {
    @size = 0
  }
}

// Hands the later half of the children that are left to a copy, unless there's just one.
pub fn Batch.split(edit self) -> Batch? {
  if @next_child + 1 >= @end_child { return none }

  middle = (@next_child + @end_child) / 2
  parent = @starts[1..=@size].partition_point(end => end <= middle)
  other = Batch { ..self, parent, next_child: middle }
  @end_child = middle
  other
}
