// The children that are being examined. They go through each pass a *wave* of rows at a time, which
// keeps the loops short and their jumps predictable.
import masks { Lane16 }
import ./fields { Width, field }
import ./layout { Layout, max_counter_words, max_length, max_sum_words }
import ./raised { is_raised, marks_changes, width }
import ./rows { Row, Words, has_lane, lanes, load, pick }
import ./word { per_word }

pub const wave_rows = 8

// The most branches that a batch holds.
pub const capacity = 256
pub type Position = Int where 0 <= it <= capacity

// One word of each branch in a batch. A row can be loaded or stored at any position.
pub type Column<T> = [T; capacity + lanes]

// One word of the bracket. The upper sum is only wanted for where it starts to differ from the
// lower. So `unshared` has the two xored, and is only right down to the first digit that differs.
pub data BracketWord { lower: Words = [0; lanes], unshared: Row = [0; lanes] }

pub type Count = u32 where it <= max_length

// Sixteen children, one in each lane.
pub data Children {
  parents: Row = [0; lanes],  // Counted from `first_parent`.
  taken: Row = [0; lanes],    // How many free places the new count takes.
  count: [Count; lanes] = [0; lanes],
  left_over: Row = [0; lanes],
  unread: Row = [0; lanes],  // In bits.

  // The shared digits that are being read, xored with blanks, and how many blanks pad them.
  digits: Row = [0; lanes],
  blanks: Row = [0; lanes],
  counters: [Row; max_counter_words] = [[0; lanes]; max_counter_words],
  bracket: [BracketWord; max_sum_words] = [BracketWord {}; max_sum_words],
  first_parent: Position = 0,
  alive: u16 = 0,               // The lanes that have a child which hasn't been dropped.
  have_more: u16 = 0,           // The lanes that share more digits than these.
  padding: [u8; 52] = [0; 52],  // It keeps each row in a cache line of its own.
}

// Where the parent of the child in lane `k` is in its batch.
pub spec fn Children.parent(self, k: Int) -> Int {
  claim 0 <= result < capacity + lanes

  if 0 <= k < lanes { @first_parent + @parents[k] % lanes } else { 0 }
}

pub spec fn Children.is_solved(self, k: Int) -> Bool { has_lane(@alive, k) and @unread[k] == 0 }
pub spec fn Children.is_undecided(self, k: Int) -> Bool { has_lane(@alive, k) and @unread[k] > 0 }

// The child in lane `k` has a solution's count for this rank.
pub spec fn Children.has_count(self, shape: Layout, k: Lane16, number: [Size], rank: Int) -> Bool {
  shape.ranking.solves(number)
    and 0 <= rank < shape.base - 1
    and has_lane(@alive, k)
    and @count[k] == shape.ranking.uses(number, rank)
    and @left_over[k] == shape.ranking.left(number, rank + 1)
}

// In lane `k`, it's this word of the bracket of the number's branch.
pub spec fn BracketWord.is_word(
  self,
  shape: Layout,
  k: Lane16,
  number: [Size],
  depth: Int,
  word: Int,
) -> Bool {
  (lower, upper) = (shape.ranking.lower(number, depth), shape.ranking.upper(number, depth))
  is_raised(shape.packing, @lower[k], lower, word)
    and marks_changes(shape.packing, @unshared[k], lower, upper, word)
}

pub spec fn has_bracket(
  shape: Layout,
  bracket: [BracketWord],
  k: Lane16,
  number: [Size],
  depth: Int,
  live: Int,
) -> Bool {
  opaque
  live <= bracket.size
    and every word in 0..live { bracket[word].is_word(shape, k, number, depth, word) }
}

// One digit of a lane's bracket. Nothing is shared below the units.
pub spec fn lower_digit(bracket: [BracketWord], k: Lane16, bits: Width, position: Int) -> u32 {
  if not (0 <= position < bracket.size * per_word(bits)) { return 0 }
  field(bracket[position / per_word(bits)].lower[k], bits, position % per_word(bits))
}

pub spec fn is_shared(bracket: [BracketWord], k: Lane16, bits: Width, position: Int) -> Bool {
  0 <= position < bracket.size * per_word(bits)
    and field(bracket[position / per_word(bits)].unshared[k], bits, position % per_word(bits)) == 0
}

// Digits are only read once both sums are numbers of the right length.
pub spec fn may_start(
  shape: Layout,
  bracket: [BracketWord],
  k: Lane16,
  number: [Size],
  depth: Int,
  unread: Int,
) -> Bool {
  shape.ranking.agrees(number, depth, unread)
    or (unread == shape.length and not is_shared(bracket, k, width(shape.packing), unread - 1))
}

// One word of each child's parent.
pub inline fn Children.inherit<T: Plain>(self, column: Column<T>) -> [T; lanes] {
  claim every k in 0..lanes { identical(result[k], column[@parent(k)]) }

  pick(load(column, @first_parent), @parents)
}
