// The children that are being examined. They go through each pass a *wave* of rows at a time, which
// keeps the loops short and their jumps predictable.
import ./layout { max_counter_words, max_length, max_sum_words }
import ./rows { Row, Words, has_lane, lanes, load, pick }

pub const wave_rows = 8

// The most branches that a batch holds.
pub const capacity = 256
pub type Position = Int where 0 <= it <= capacity

// One word of each branch in a batch. A row can be loaded or stored at any position.
pub type Column<T> = [T; capacity + lanes]

// One word of the bounds. The upper sum is only wanted for where it starts to differ from the
// lower. So `unshared` has the two xored, and is only right down to the first digit that differs.
pub data Bounds { lower: Words = [0; lanes], unshared: Row = [0; lanes] }

pub type Count = u32 where it <= max_length

// Sixteen children, one in each lane.
pub data Children {
  parents: Row = [0; lanes],  // Counted from `first_parent`.
  taken: Row = [0; lanes],    // How many free places the new count takes.
  count: [Count; lanes] = [0; lanes],
  left_over: Row = [0; lanes],
  unread: Row = [0; lanes],  // In bits.

  // The shared digits that are being read, xored with blanks, and how many blanks pad them.
  digits: Row = [0; lanes],
  blanks: Row = [0; lanes],
  counters: [Row; max_counter_words] = [[0; lanes]; max_counter_words],
  bounds: [Bounds; max_sum_words] = [Bounds {}; max_sum_words],
  first_parent: Position = 0,
  alive: u16 = 0,               // The lanes that have a child which hasn't been dropped.
  have_more: u16 = 0,           // The lanes that share more digits than these.
  padding: [u8; 52] = [0; 52],  // It keeps each row in a cache line of its own.
}

// Where the parent of the child in lane `k` is in its batch.
pub spec fn Children.parent(self, k: Int) -> Int {
  claim 0 <= result < capacity + lanes

  if 0 <= k < lanes { @first_parent + @parents[k] % lanes } else { 0 }
}

pub spec fn Children.is_solved(self, k: Int) -> Bool { has_lane(@alive, k) and @unread[k] == 0 }
pub spec fn Children.is_undecided(self, k: Int) -> Bool { has_lane(@alive, k) and @unread[k] > 0 }

// One word of each child's parent.
pub inline fn Children.inherit<T: Plain>(self, column: Column<T>) -> [T; lanes] {
  claim every k in 0..lanes { identical(result[k], column[@parent(k)]) }

  pick(load(column, @first_parent), @parents)
}
