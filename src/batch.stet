// Undecided branches that have counts for the same ranks, and wait for their children to be
// examined. Each of their words has a column, so that one load takes it from 16 branches.
//
// A batch is filled, then sealed, and then emptied. Sealing numbers all the children in order. A
// branch has one child for each number of its free places that the next rank can take, from 0 up.
part proofs/batch

import ./fields { field }
import ./layout { Kept, Layout, left_over_bits, max_counter_words, max_sum_words }
import ./puzzle { Digits }
import ./rows { Row, greatest, has_lane, lanes, lanes_before, lanes_where, load, pick, row, store }
import ./wave { Children, Column, Position, capacity, wave_rows }
import ./word { Word }

// A child's number. No branch has more than 128.
type Child = Int where 0 <= it <= 128 * capacity

pub type Batch {
  pub readonly places: Column<u32> = [0; capacity + lanes],
  pub readonly counters: List<Column<u32>>,
  pub readonly sums: List<Column<Word>>,
  pub readonly size: Position = 0,

  // Sealing sets the rest. `starts` has the number of each branch's first child, and after the
  // last branch, the number of children.
  pub readonly starts: [u32; capacity + lanes + 1] = [0; capacity + lanes + 1],
  parent: Position = 0,  // The branch that has the next child.
  pub readonly next_child: Child = 0,
  pub readonly end_child: Child = 0,
  pub readonly least_unread: Size = 0,
  pub readonly most_unread: Size = 0,
}
  claim @starts[0] == 0
  claim if @next_child < @end_child {
    is_numbered(@starts, @size)
      and @parent < @size
      and @starts[@parent] <= @next_child < @starts[@parent + 1]
      and @end_child <= @starts[@size]
  }

// Every branch has a child, and a row of copies of the total comes after them.
spec fn is_numbered(starts: [u32; capacity + lanes + 1], size: Position) -> Bool {
  opaque
  (every at in 0..size { starts[at] < starts[at + 1] })
    and every at in size..size + lanes + 1 { starts[at] == starts[size] }
}

pub spec fn Batch.branch(self, at: Int) -> Kept {
  opaque
  position = if 0 <= at < capacity + lanes { at } else { 0 }
  Kept {
    places: @places[position],
    counters: @counters.map(column => column[position]),
    sum: @sums.map(column => column[position]),
  }
}

pub spec fn Batch.fits(self, shape: Layout) -> Bool {
  @counters.size == shape.counter_words and @sums.size == shape.sum_words
}

// The number that a sealed batch gives to the child of this branch that a solution is in.
pub spec fn Batch.child_of(self, shape: Layout, at: Position, number: [Size], depth: Int) -> Int {
  @starts[at] + shape.taken(number, depth, shape.unread(@branch(at)))
}

// This branch is the solution's, and sealing has allowed for it.
pub spec fn Batch.is_parent(self, shape: Layout, at: Position, number: [Size], depth: Int) -> Bool {
  shape.leads_to(@branch(at), number, depth)
    and @starts[at] <= @child_of(shape, at, number, depth) < @starts[at + 1]
    and @least_unread <= @places[at] / (1 << left_over_bits) <= @most_unread
}

// It has the solution's branch, and hasn't yet handed out the child that the solution is in.
pub spec fn Batch.covers(self, shape: Layout, number: [Size], depth: Int) -> Bool {
  opaque
  any at in 0..@size {
    if @has_children() {
      @is_parent(shape, at, number, depth)
        and @next_child <= @child_of(shape, at, number, depth) < @end_child
    } else {
      shape.leads_to(@branch(at), number, depth)
    }
  }
}

// The row has a lane for each of the children from `first` to `end`.
pub spec fn Batch.is_listed(self, children: Children, first: Int, end: Int) -> Bool {
  every at in 0..@size {
    every child in max(first, Int(@starts[at]))..min(end, Int(@starts[at + 1])) {
      k = child - first
      has_lane(children.alive, k)
        and children.parent(k) == at
        and children.taken[k] == child - @starts[at]
    }
  }
}

// It's the same batch, but for the children that it has handed out.
pub spec fn Batch.goes_on_from(self, before: Batch) -> Bool {
  identical(self, Batch { ..before, parent: @parent, next_child: @next_child, size: @size })
    and @size == if @has_children() { before.size } else { 0 }
}

// The words of the child in lane `k`.
pub spec fn Batch.child(self, children: Children, k: Int, live: Int) -> Kept {
  opaque
  lane = if 0 <= k < lanes { k } else { 0 }
  Kept {
    places: (children.unread[lane] <<% left_over_bits) | children.left_over[lane],
    counters: range_list(0, min(@counters.size, max_counter_words))
      .map(word => children.counters[word][lane]),
    sum: range_list(0, min(@sums.size, max_sum_words)).map(word => if word < live {
      children.bracket[word].lower[lane]
    } else {
      @sums[word][children.parent(lane)]
    }),
  }
}

// It has the same branches as `before` up to this position.
pub spec fn Batch.adds_to(self, before: Batch, size: Int) -> Bool {
  @counters.size == before.counters.size
    and @sums.size == before.sums.size
    and every at in 0..size { @branch(at) == before.branch(at) }
}

pub spec fn Batch.has(self, branch: Kept, size: Int) -> Bool {
  any at in 0..size { @branch(at) == branch }
}

pub fn Batch.new(shape: Layout) -> Batch {
  claim result.fits(shape) and result.size == 0 and not result.has_children()

  Batch {
    counters: List.filled(shape.counter_words, [u32(0); capacity + lanes]),
    sums: List<Column<Word>>.filled(shape.sum_words, [0; capacity + lanes]),
  }
}

// It's full if it might not have room for another wave.
pub inline fn Batch.is_full(self) -> Bool { @size > capacity - wave_rows * lanes }
pub inline fn Batch.children_left(self) -> Int { @end_child - @next_child }
pub inline fn Batch.has_children(self) -> Bool { @children_left() > 0 }

// The free places that are taken by the first and the last of the children that this branch has yet
// to hand out. If it has none, the first is above the last.
pub fn Batch.children_ahead(self, shape: Layout, at: Position) -> (Int, Int) {
  proved require @fits(shape)
  claim if @has_children() {
    every taken: Int {
      child = @starts[at] + taken
      (result.0 <= taken <= result.1)
        == (@starts[at] <= child < @starts[at + 1] and @next_child <= child < @end_child)
    }
  }

  // Until it's sealed, a branch can give the next rank any number of its free places.
  spec free = field(@counters[0][at], shape.counter_bits, 0) - shape.guard()
  claim if not @has_children() and free >= 0 { result.0 == 0 and result.1 == free }

  if not @has_children() { return (0, @counters[0][at] & (shape.guard() - 1)) }

  start = Int(@starts[at])
  (max(@next_child, start) - start, min(@end_child, Int(@starts[at + 1])) - 1 - start)
}

// A branch that's sure to have a child ahead, if the batch isn't empty.
pub spec fn Batch.next_parent(self) -> Int {
  if @has_children() { @parent } else { 0 }
}

pub fn Batch.push(edit self, branch: layout.Branch) {
  proved require not @has_children()
  claim not @has_children() and @size == old @size + 1
  claim @counters.size == (old @counters).size and @sums.size == (old @sums).size
  claim if branch.counters.size == @counters.size and branch.sum.size == @sums.size {
    @branch(old @size) == Kept { places: branch.places, counters: branch.counters, sum: branch.sum }
  }

  size = @size
  @places[size] = branch.places
  for word, counters in branch.counters { @counters[word][size] = counters }

  for word, sum in branch.sum { @sums[word][size] = sum }

  @size += 1
}

// Adds the children that are undecided, and returns whether any is a solution. They only have the
// `live` words of their sums, and the rest are their parents'.
pub simd fn Batch.keep(edit self, wave: [Children], parents: Batch, live: Size) -> Bool {
  require @counters.size <= max_counter_words
  require live <= @sums.size <= max_sum_words, parents.sums.size == @sums.size
  proved require not @has_children() and parents.counters.size == @counters.size
  claim not @has_children() and @adds_to(old self, old @size) and @size >= old @size
  claim every children in wave {
    every k in 0..lanes {
      if children.is_undecided(k) { @has(parents.child(children, k, live), @size) }
    }
  }

  claim every children in wave {
    every k in 0..lanes {
      if children.is_solved(k) { result }
    }
  }

  var any_solved: u16 = 0, size: Position = @size
  for done, children in wave {
    invariant not @has_children() and @adds_to(old self, old @size) and size >= old @size
    invariant every earlier in 0..done {
      every k in 0..lanes {
        if wave[earlier].is_undecided(k) { @has(parents.child(wave[earlier], k, live), size) }
      }
    }

    finished = lanes_where(k => children.unread[k] == 0)
    (solved, kept) = (children.alive & finished, children.alive & ~finished)
    proof { rows.lanes_meet(any_solved, solved) }

    any_solved |= solved
    @put(size, children, kept, parents, live)

    size += kept.count_ones()
  }

  @size = size
  any_solved != 0
}

// Stores the chosen children from position `size` on, and leaves the batch's size as it is.
inline fn Batch.put(
  edit self,
  size: Position,
  children: Children,
  chosen: u16,
  parents: Batch,
  live: Size,
) {
  require @counters.size <= max_counter_words
  require live <= @sums.size <= max_sum_words, parents.sums.size == @sums.size
  proved require not @has_children() and parents.counters.size == @counters.size
  claim not @has_children() and @adds_to(old self, size)
  claim every k in 0..lanes {
    if has_lane(chosen, k) {
      0 <= lanes_before(chosen, k) < chosen.count_ones()
        and @branch(size + lanes_before(chosen, k)) == parents.child(children, k, live)
    }
  }

  order = rows.positions_of(chosen)
  places = row(k => (children.unread[k] << left_over_bits) | children.left_over[k])
  store(edit @places, size, pick(places, order))
  for word in 0..@counters.size {
    invariant every done in 0..word {
      every k in 0..lanes {
        @counters[done][size + k] == children.counters[done][order[k] % lanes]
      }
    }

    store(edit @counters[word], size, pick(children.counters[word], order))
  }

  for word in 0..live {
    store(edit @sums[word], size, pick(children.bracket[word].lower, order))
  }

  (first, kept_parents) = (children.first_parent, pick(children.parents, order))
  for word in live..@sums.size {
    invariant every done in 0..word {
      every k in 0..lanes {
        @sums[done][size + k]
          == if done < live {
            children.bracket[done].lower[order[k] % lanes]
          } else {
            parents.sums[done][children.parent(order[k] % lanes)]
          }
      }
    }

    store(edit @sums[word], size, pick(load(parents.sums[word], first), kept_parents))
  }

  proof keeps_branches(old self, self, size)
  prove every at in 0..lanes {
    @branch(size + at) == parents.child(children, order[at] % lanes, live)
  } by {
    is_stored(self, size + at, parents, children, order[at] % lanes, live)
  }
}

pub simd fn Batch.seal(edit self, shape: Layout) {
  require @size > 0
  proved require not @has_children()
  claim @has_children()
    and @counters.size == (old @counters).size
    and @sums.size == (old @sums).size
  claim every number: Digits {
    every depth in 0..shape.base - 1 {
      if (old self).covers(shape, number, depth) { @covers(shape, number, depth) }
    }
  } by {
    if (old self).covers(shape, number, depth) {
      sealing_covers(old self, self, shape, number, depth)
    }
  }

  // Copies of the last branch fill out its row, and don't change the least or the most.
  size = @size
  last_places = @places[size - 1]
  store(edit @places, size, row(_ => last_places))

  free_mask = shape.guard() - 1
  var least = row(_ => last_places), most = least, total: u32 = 0, at: Size = 0
  while at < size {
    invariant at % lanes == 0 and at < size + lanes and @starts[0] == 0 and total == @starts[at]
    invariant every done in 0..at {
      @starts[done + 1] == @starts[done] + (@counters[0][done] & free_mask) + 1
    }

    invariant every done in 0..at { least[done % lanes] <= @places[done] <= most[done % lanes] }

    places = load(@places, at)
    counters = load(@counters[0], at)
    least = row(k => min(least[k], places[k]))
    most = row(k => max(most[k], places[k]))
    ends = rows.running_totals(row(k => (counters[k] & free_mask) + 1))
    store(edit @starts, at + 1, row(k => total + ends[k]))
    total += ends[lanes - 1]
    at += lanes
  }

  total = @starts[size]
  store(edit @starts, size + 1, row(_ => total))
  (@parent, @next_child, @end_child) = (0, 0, total)
  (smallest, largest) = (~greatest(row(k => ~least[k])), greatest(most))
  prove every done in 0..size { smallest <= @places[done] <= largest }
  @least_unread = smallest >> left_over_bits
  @most_unread = largest >> left_over_bits
  proof keeps_branches(old self, self, size)
}

// Takes the next row of the children before `stop`, and sets their parents and the places that they
// take. Any lanes after the last one repeat it, but aren't alive. With no child left, it's empty.
pub inline fn Batch.next_children(edit self, stop: Int, edit children: Children) {
  require @next_child < stop <= @end_child
  claim @goes_on_from(old self) and @next_child == min(old @next_child + lanes, stop)
  claim (old self).is_listed(children, old @next_child, @next_child)

  // Every branch has a child, so the next 16 children all come from the next 16 branches.
  (first, end) = (@next_child, min(@next_child + lanes, stop))
  numbers = row(k => min(u32(first) + u32(k), u32(end - 1)))
  (starts, ends) = (load(@starts, @parent), load(@starts, @parent + 1))
  parents = rows.last_at_most(starts, numbers)
  start = pick(starts, parents)
  children.first_parent = @parent
  children.parents = parents
  children.taken = row(k => numbers[k] - start[k])
  children.alive = u16((1 << (end - first)) - 1)
  prove every at in 0..@size {
    every child in max(first, Int(@starts[at]))..min(end, Int(@starts[at + 1])) {
      @parent + parents[child - first] == at
    }
  } by {
    parent_is_found(self, child, at, parents[child - first])
  }

  if end < @end_child {
    used_up = lanes_where(k => ends[k] <= u32(end))
    @parent += used_up.count_ones()
  } else {
    @size = 0
  }

  @next_child = end
}

// The children that are left have more than one parent.
pub fn Batch.can_split(self) -> Bool { @has_children() and @starts[@parent + 1] < @end_child }

// Hands about the later half of the children that are left to an empty batch, without allocating.
//
// It only cuts between two branches. A branch's last child has the same upper sum as the branch,
// so it isn't too small, and is always a step. Its earlier ones may not be, and a batch with only
// those would still have children when the search had taken its last step.
pub fn Batch.split(edit self, edit other: Batch) {
  require @can_split(), other.size == 0
  claim @has_children() and other.has_children()
  claim @counters.size == (old @counters).size and other.counters.size == @counters.size
  claim @sums.size == (old @sums).size and other.sums.size == @sums.size
  claim every shape: Layout {
    every number: Digits {
      every depth in 0..shape.base {
        if (old self).covers(shape, number, depth) {
          @covers(shape, number, depth) or other.covers(shape, number, depth)
        }
      }
    }
  } by {
    same_branches(old self, self)
    same_branches(old self, other)
  }

  middle = (@next_child + @end_child) / 2
  var parent = @parent + 1
  while @starts[parent + 1] <= middle { parent += 1 }

  cut = @starts[parent]
  other.places = @places
  other.counters.copy_from(@counters)
  other.sums.copy_from(@sums)
  other.starts = @starts
  (other.size, other.least_unread, other.most_unread) = (@size, @least_unread, @most_unread)
  (other.parent, other.next_child, other.end_child) = (parent, cut, @end_child)
  @end_child = cut
}
