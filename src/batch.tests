import ./helpers { laid_out }
import ./model

fn long_layout() -> Layout { laid_out(model.powers(3, 127)) }

// Each branch has only the words that sealing looks at: its places and its first counters.
fn sealed(frees: [u8]) -> Batch {
  shape = long_layout()
  var batch = Batch(shape)
  for at, free in frees {
    places = u32(((at + 1) << left_over_bits) + free % 128)
    batch.push(layout.Branch { places, counters: [shape.guard() + free % 128], sum: [] })
  }

  batch.seal(shape)
  batch
}

// Empties the batch, and returns each child's parent and the places that it takes.
fn Batch.listed(edit self, per_row: Int = lanes) -> List<(Int, Int)> {
  var all = List<(Int, Int)>(), next = Children {}
  while @has_children() {
    @next_children(min(@next_child + per_row, @end_child), edit next)
    for k in 0..next.alive.count_ones() {
      all.push((next.first_parent + next.parents[k], Int(next.taken[k])))
    }
  }

  all
}

fn every_child(frees: [u8]) -> List<(Int, Int)> {
  var all = List<(Int, Int)>()
  for parent, free in frees {
    for taken in 0..=Int(free % 128) { all.push((parent, taken)) }
  }

  all
}

test "every child comes once, in order" (first: u8, others: [u8; 40], size: u8) {
  frees: List<u8> = [first] + others[..size % 41].map(free => free % 5)
  var batch = sealed(frees)
  expect batch.listed() == every_child(frees) and batch.size == 0
}

test "every child comes once, in order, when the rows are cut short" (frees: [u8; 3]) {
  var batch = sealed(frees)
  expect batch.listed(per_row: each(1, 2, 15)) == every_child(frees) and batch.size == 0
}

test "a full batch whose branches have one child each lists them all" {
  frees = List.filled(capacity, u8(0))
  var batch = sealed(frees)
  expect batch.is_full() and batch.listed() == every_child(frees)
}

test "sealing finds the range of the branches' places" {
  batch = sealed([3, 70, 0])
  expect (batch.least_unread, batch.most_unread) == (1, 3)
}

test "a split loses and repeats no child, and keeps each branch's together" (frees: [u8; 3]) {
  var batch = sealed(frees), later = Batch(long_layout())
  batch.split(edit later)
  expect batch.has_children() and later.has_children()
  (kept, given) = (batch.listed(), later.listed())
  expect kept + given == every_child(frees) and given[0].1 == 0
}

test "one branch's children can't be split" {
  expect not sealed([100]).can_split() and sealed([0, 0]).can_split()
}

test "only the lanes that are alive and unsolved are kept, with their parents' other words" {
  var parents = Batch(long_layout()), batch = Batch(long_layout())
  parents.push(layout.Branch { places: 0, counters: [], sum: [5, 77] })
  var children = Children { alive: 0x800b, unread: row(k => u32(k)) }
  children.bracket[0].lower = rows.row_of<Word>(0, k => u32(100 + k))

  expect batch.keep([children, Children { ..children, alive: 0b100 }], parents, 1)
  expect batch.size == 4 and batch.places[..4] == [0x100, 0x300, 0xf00, 0x200]
  expect batch.sums[0][..4] == [101, 103, 115, 102] and batch.sums[1][..4] == [77; 4]
}
