// Why a batch hands out every child of every branch that it's given.
part of batch

spec fn keeps_columns<T: Exact>(columns: [Column<T>], before: [Column<T>], size: Position) -> Bool {
  columns.size == before.size and every word in 0..columns.size {
    every at in 0..size { identical(columns[word][at], before[word][at]) }
  }
}

proof fn keeps_branches(before: Batch, after: Batch, size: Position) {
  require keeps_columns(after.counters, before.counters, size),
    keeps_columns(after.sums, before.sums, size)
  require every at in 0..size { after.places[at] == before.places[at] }
  claim every at in 0..size { after.branch(at) == before.branch(at) }
}

pub proof fn same_branches(before: Batch, after: Batch) {
  require after.places == before.places,
    after.counters == before.counters,
    after.sums == before.sums
  claim every at in 0..capacity + lanes { after.branch(at) == before.branch(at) }
}

proof fn is_stored(batch: Batch, at: Int, parents: Batch, children: Children, k: Int, live: Int) {
  require 0 <= at < capacity + lanes, 0 <= k < lanes
  require batch.counters.size == parents.counters.size, batch.counters.size <= max_counter_words
  require batch.sums.size == parents.sums.size, batch.sums.size <= max_sum_words
  require batch.places[at] == (children.unread[k] <<% left_over_bits) | children.left_over[k]
  require every word, column in batch.counters { column[at] == children.counters[word][k] }
  require every word, column in batch.sums {
    column[at]
      == if word < live {
        children.bracket[word].lower[k]
      } else {
        parents.sums[word][children.parent(k)]
      }
  }

  claim batch.branch(at) == parents.child(children, k, live)
}

proof fn starts_rise(starts: [u32; capacity + lanes + 1], size: Position, from: Int, to: Int) {
  require is_numbered(starts, size), 0 <= from <= to <= size + lanes
  decreases to
  claim starts[from] <= starts[to]
  claim if to <= size { starts[to] - starts[from] >= to - from }
  claim if to >= size { starts[to] == starts[size] }

  if from < to { starts_rise(starts, size, from, to - 1) }
}

// A solution's count for the next rank takes no more places than its branch has free.
proof fn sealing_covers(before: Batch, after: Batch, shape: Layout, number: [Size], depth: Int) {
  require not before.has_children(), before.covers(shape, number, depth), depth >= 0
  require after.size == before.size, after.adds_to(before, before.size), after.counters.size > 0
  require after.has_children(), after.next_child == 0, after.end_child == after.starts[after.size]
  require every at in 0..after.size {
    after.starts[at + 1] == after.starts[at] + (after.counters[0][at] & (shape.guard() - 1)) + 1
      and after.least_unread <= after.places[at] / (1 << left_over_bits) <= after.most_unread
  }

  claim after.covers(shape, number, depth)

  prove every at in 0..after.size {
    if shape.leads_to(after.branch(at), number, depth) {
      after.is_parent(shape, at, number, depth) and after.starts[at + 1] <= after.end_child
    }
  } by {
    unread = shape.unread(after.branch(at))
    prove shape.has_counters(after.counters[0][at], 0, number, depth, unread)
    layout.read_digits_fit(shape, number, unread, depth)
    prove field(after.counters[0][at], shape.counter_bits, 0)
      == shape.guard() + shape.spare(number, depth, unread, 0)
    fields.below_guard(after.counters[0][at], shape.counter_bits)
    starts_rise(after.starts, after.size, at + 1, after.size)
  }
}

proof fn parent_is_found(batch: Batch, child: Int, at: Int, lane: Int) {
  spec found = batch.parent + lane

  require batch.has_children(),
    batch.next_child <= child < min(batch.next_child + lanes, batch.end_child)
  require 0 <= at < batch.size, batch.starts[at] <= child < batch.starts[at + 1], 0 <= lane < lanes
  require lane == 0 or batch.starts[found] <= child,
    lane == lanes - 1 or batch.starts[found + 1] > child

  claim found == at
}
