import ./model

// Each branch has only the words that a batch looks at: its places and its first counters.
fn sealed(frees: [u8]) -> Batch {
  shape = Layout.of(model.powers(3, 127)) else panic("it has a layout")
  var batch = Batch(2)
  for at, free in frees {
    batch.push([u32(((at + 1) << left_over_bits) + free % 128), shape.guard() + free % 128])
  }

  batch.seal(shape)
  batch
}

// Empties the batch, and returns each child's parent and the places that it takes.
fn Batch.listed(edit self) -> List<(Int, Int)> {
  var all = List<(Int, Int)>()
  while @has_children() {
    next = @children()
    for k in 0..next.are_real.count_ones() {
      all.push((@parent + next.parents[k], Int(next.taken[k])))
    }

    @advance()
  }

  all
}

fn every_child(frees: [u8]) -> List<(Int, Int)> {
  var all = List<(Int, Int)>()
  for parent, free in frees {
    for taken in 0..=Int(free % 128) { all.push((parent, taken)) }
  }

  all
}

test "every child comes once, in order" (first: u8, others: [u8; 40], size: u8) {
  frees: List<u8> = [first] + others[..size % 41].map(free => free % 5)
  var batch = sealed(frees)
  expect batch.listed() == every_child(frees) and batch.size == 0
}

test "a full batch of only children" {
  frees = List.filled(capacity, u8(0))
  var batch = sealed(frees)
  expect batch.is_full() and batch.listed() == every_child(frees)
}

test "sealing finds the range of the branches' places" {
  batch = sealed([3, 70, 0])
  expect (batch.most_left_over, batch.least_unread, batch.most_unread) == (70, 1, 3)
}

test "a split loses and repeats no child" (frees: [u8; 3]) {
  var batch = sealed(frees)
  var later = batch.split() else return
  expect batch.has_children() and later.has_children()
  expect batch.listed() + later.listed() == every_child(frees)
}

test "only the lanes that are kept are added" {
  var batch = Batch(2)
  for kept in [u16(0b1010), 0x8000] {
    batch.push_lanes(kept, (word, order) => row(k => u32(100 * word) + order[k]))
  }

  expect batch.size == 3 and batch.columns[1][..3] == [101, 103, 115]
}
