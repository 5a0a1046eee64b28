// Reads the digits that the bounds of a wave of children share, and drops the children that have no
// place for one. It reads a few digits in every lane, and comes back to any row that has more.
import ./layout {
  Counter, Layout, Mark, Tallies, max_counter_words, max_sum_words, narrow, wide, word_bits,
}
import ./rows { Row, Word, lanes, lanes_where, load, look_up, pick, row }
import ./wave { Children, Column, wave_rows }

// How many whole wide digits there are in some bits, and how many bits those have.
const wide_digits: [u32; 32] = per_wide_digit(1)
const wide_bits: [u32; 32] = per_wide_digit(wide)

fn per_wide_digit(amount: Int) -> [u32; 32] {
  var table = [u32(0); 32]
  for bits in 0..32 { table[bits] = u32(bits / wide * amount) }
  table
}

// The tables for the children that have just been given one rank's count.
pub type Reader {
  own: Counter,  // That rank's.
  guard: u32,
  own_guard: u32,
  blanks: Word,
  half_bits: Int where 2 <= it <= 4,
  low_halves: u32,
  pairs: List<Pair>,
} where pairs.size <= max_counter_words / 2

// For a pair of the counters' words: their tally, and the guard bits of the earlier ranks.
type Pair { tallies: Tallies, guards: [u32; 2] }

// The words of the sum that the parents' highest unread digits are in.
pub data Span { low: Size, top: Size } where low <= top < max_sum_words

pub fn Reader.new(shape: Layout, rank: Size) -> Reader {
  guards = shape.guards(rank)
  Reader {
    own: shape.counter_of(rank),
    guard: shape.guard(),
    own_guard: shape.guard() << shape.counter_of(rank).shift,
    blanks: shape.blanks,
    half_bits: shape.half_bits(),
    low_halves: shape.low_halves(),
    pairs: List.filled_by(shape.counter_words / 2, pair => Pair {
      tallies: shape.tallies(rank, pair),
      guards: [guards[2 * pair], guards[2 * pair + 1]],
    }),
  }
}

// `counters` has the parents' counters.
pub simd fn Reader.read(
  self,
  shape: Layout,
  counters: [Column<u32>],
  span: Span,
  edit wave: [Children],
) {
  // Each call is compiled for its own constants. A step shares fewer digits in a larger base.
  if shape.digit_bits == wide {
    @read_as(wide, 3, counters, span, edit wave)
  } else if shape.base > 13 {
    @read_as(narrow, 5, counters, span, edit wave)
  } else {
    @read_as(narrow, 7, counters, span, edit wave)
  }
}

inline fn Reader.read_as(
  self,
  digit_bits: Int,
  at_once: Int,
  counters: [Column<u32>],
  span: Span,
  edit wave: [Children],
) {
  require at_once <= layout.most_tallied(digit_bits)
  require counters.size == 2 * @pairs.size, wave.size <= wave_rows

  // Finding the digits is one long chain of instructions, and the processor can only overlap the
  // rows' chains if that's a loop of its own.
  var unfinished = 0  // A bit for each row.
  for edit children in wave {
    @take_digits(digit_bits, at_once, span.low, span.top, edit children)
  }

  for index, edit children in wave {
    @use_places(digit_bits, at_once, true, counters, edit children)
    unfinished |= Int(children.alive & children.have_more != 0) << index
  }

  var low = span.low
  while unfinished != 0 {
    low = max(low - 1, 0)
    indexes = replace(edit unfinished, 0)
    each_bit(indexes, index => @take_digits(digit_bits, at_once, low, span.top, edit wave[index]))
    each_bit(indexes, index => {
      edit children = wave[index]
      @use_places(digit_bits, at_once, false, counters, edit children)
      unfinished |= Int(children.alive & children.have_more != 0) << index
    })
  }
}

inline fn each_bit(bits: Int, visit: fn(Size)) {
  var rest = bits
  while rest != 0 {
    visit(rest.trailing_zeros())
    rest &= rest - 1
  }
}

// Takes up to `at_once` shared digits from each child. One that has fewer is padded with blanks.
inline fn Reader.take_digits(
  self,
  digit_bits: Int,
  at_once: Int,
  low: Size,
  top: Size,
  edit children: Children,
) {
  (lower, unshared) = window(children, digit_bits, low, top)
  shared = row(k => u32(unshared[k].leading_zeros()))
  children.have_more = lanes_where(k => shared[k] >= (at_once + 1) * digit_bits)

  // The processor can't divide a row, so wide digits are counted by a table.
  capped = row(k => min(shared[k], u32(at_once * digit_bits)))
  digits =
    row(k => if digit_bits == narrow { capped[k] / narrow } else { wide_digits[Int(capped[k])] })
  bits = row(k => if digit_bits == narrow { digits[k] * narrow } else { wide_bits[Int(capped[k])] })
  unread = children.unread
  children.unread = row(k => unread[k] - bits[k])
  children.blanks = row(k => u32(at_once) - digits[k])
  blanks = @blanks << (32 - word_bits(digit_bits))
  children.digits = row(k => shifted_down(lower[k] ^ blanks, 32 - bits[k]))
}

// Gives a place to each digit that was taken, and drops the children that have too few. The first
// time, it takes their counters from their parents', and adds the new count.
inline fn Reader.use_places(
  self,
  digit_bits: Int,
  at_once: Int,
  is_first: Bool,
  parents: [Column<u32>],
  edit children: Children,
) {
  var overdrawn = row(_ => 0)
  for at, pair in @pairs {
    tally = tally_of(digit_bits, at_once, pair.tallies, children.digits)
    for half in 0..2 {
      word = 2 * at + half
      before = if is_first { children.inherit(parents[word]) } else { children.counters[word] }
      after = row(k => before[k] - ((tally[k] >> (half * @half_bits)) & @low_halves))
      children.counters[word] = after
      overdrawn = row(k => overdrawn[k] | (pair.guards[half] & ~after[k]))
    }
  }

  var own = children.counters[@own.word]
  if is_first {
    own = row(k => own[k] + (children.count[k] << @own.shift))
    children.counters[@own.word] = own
  }

  // The padding was tallied as taking free places, so it gives them back.
  var free = row(k => children.counters[0][k] + children.blanks[k])
  if is_first { free = row(k => free[k] - children.taken[k]) }
  children.counters[0] = free

  overdrawn = row(k => overdrawn[k] | (@own_guard & ~own[k]) | (@guard & ~free[k]))
  children.alive &= lanes_where(k => overdrawn[k] == 0)
}

// It's written out, so that the compiler can see that the sum fits.
inline fn tally_of(digit_bits: Int, digits: Int, table: Tallies, read: Row) -> Row {
  a = marks(digit_bits, digits, table, read, 0)
  b = marks(digit_bits, digits, table, read, 1)
  c = marks(digit_bits, digits, table, read, 2)
  d = marks(digit_bits, digits, table, read, 3)
  e = marks(digit_bits, digits, table, read, 4)
  f = marks(digit_bits, digits, table, read, 5)
  g = marks(digit_bits, digits, table, read, 6)
  row(k => a[k] + b[k] + c[k] + d[k] + e[k] + f[k] + g[k])
}

// What the digit at one position adds to the tally, if that's among the first `digits`.
inline fn marks(digit_bits: Int, digits: Int, table: Tallies, read: Row, at: Int) -> [Mark; lanes] {
  if at >= digits { return [0; lanes] }

  digit = row(k => read[k] >> (at * digit_bits))
  if digit_bits == narrow {
    pick(load(table[0], 0), digit)
  } else {
    look_up(table, 2, row(k => digit[k] % (1 << wide)))
  }
}

// Returns the highest 32 unread bits of each child's `lower` and `unshared`. They start in one of
// the words from `low` to `top`.
inline fn window(children: Children, digit_bits: Int, low: Size, top: Size) -> (Row, Row) {
  size = u32(word_bits(digit_bits))
  var lower = row(k => children.bounds[low].lower[k]), unshared = children.bounds[low].unshared

  // Nothing is shared below the lowest word.
  var lower_below = row(_ => 0), unshared_below = row(_ => u32.max_value())
  if low > 0 {
    lower_below = row(k => children.bounds[low - 1].lower[k])
    unshared_below = children.bounds[low - 1].unshared
  }

  var bits = row(k => children.unread[k] - u32(low) * size)
  for word in low + 1..=top {
    lower_above = load(children.bounds[word].lower, 0)
    unshared_above = load(children.bounds[word].unshared, 0)
    lower_below = row(k => if bits[k] > size { lower[k] } else { lower_below[k] })
    unshared_below = row(k => if bits[k] > size { unshared[k] } else { unshared_below[k] })
    lower = row(k => if bits[k] > size { lower_above[k] } else { lower[k] })
    unshared = row(k => if bits[k] > size { unshared_above[k] } else { unshared[k] })
    bits = row(k => if bits[k] > size { bits[k] - size } else { bits[k] })
  }

  (
    row(k => joined(lower[k], lower_below[k], bits[k], size)),
    row(k => joined(unshared[k], unshared_below[k], bits[k], size)),
  )
}

// The low `bits` of `high`, followed by as much as fits of a word of `size` bits.
inline fn joined(high: u32, below: u32, bits: u32, size: u32) -> u32 {
  shifted_up(high, 32 - bits) | shifted_down(below <<% Int(32 - size), bits)
}

inline fn shifted_up(word: u32, bits: u32) -> u32 {
  if bits < 32 { word <<% Int(bits) } else { 0 }
}

inline fn shifted_down(word: u32, bits: u32) -> u32 {
  if bits < 32 { word >> Int(bits) } else { 0 }
}
