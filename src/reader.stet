// Reads the digits that each child's two sums share, and drops the children that have no
// place for one. It reads a few digits in every lane, and comes back to any row that has more.
part proofs/shared_digits, proofs/places

import masks { Lane16 }
import ./fields { Width, field }
import ./layout {
  Counter, Layout, Mark, Tallies, blank_digit, leading, mark_at, max_counter_words, max_sum_words,
}
import ./puzzle { Digits }
import ./raised { gap, is_word_of, marks_changes, repeats, width }
import ./ranking
import ./rows { Row, has_lane, lanes, lanes_where, load, look_up, pick, row }
import ./wave {
  BracketWord, Children, Column, has_bracket, is_shared, lower_digit, may_start, wave_rows,
}
import ./word { Word, in_bits, in_digits, narrow, per_word, wide, word_bits, word_of, word_size }

// How many whole wide digits there are in some bits, and how many bits those have.
const wide_digits: [u32; 32] = per_wide_digit(1)
const wide_bits: [u32; 32] = per_wide_digit(wide)

fn per_wide_digit(amount: Int) -> [u32; 32] {
  var table = [u32(0); 32]
  for bits in 0..32 { table[bits] = u32(bits / wide * amount) }
  table
}

// The tables for the children that have just been given one rank's count.
pub type Reader {
  own: Counter,  // That rank's.
  guard: u32,
  own_guard: u32,
  blanks: Word,
  half_bits: Int where 2 <= it <= 4,
  low_halves: u32,
  pairs: List<Pair>,
  pub readonly rank: ProofOnly<Size>,
} where pairs.size <= max_counter_words / 2

// For a pair of the counters' words: their tally, and the guard bits of the earlier ranks.
type Pair { tallies: Tallies, guards: [u32; 2] }

// The words of the sum that the parents' highest unread digits are in.
pub data Span { low: Size, top: Size } where low <= top < max_sum_words

pub spec fn Reader.is_for(self, shape: Layout) -> Bool {
  @rank < shape.base - 1
    and @own.word == (@rank + 1) / shape.slots_per_word()
    and @own.shift == (@rank + 1) % shape.slots_per_word() * shape.counter_bits
    and @guard == shape.guard()
    and @own_guard == @guard <<% @own.shift
    and @blanks == shape.blanks
    and @half_bits == shape.half_bits()
    and shape.are_low_halves(@low_halves)
    and 2 * @pairs.size == shape.counter_words
    and every at, pair in @pairs {
      shape.has_marks(pair.tallies, @rank + 1, at)
        and shape.has_guards(pair.guards[0], 2 * at, 1, @rank)
        and shape.has_guards(pair.guards[1], 2 * at + 1, 1, @rank)
    }
}

// The child in lane `k` is a solution's, with the bracket that it should have, and with its
// parent's unread digits and counters.
pub spec fn Reader.can_read(
  self,
  shape: Layout,
  counters: [Column<u32>],
  span: Span,
  children: Children,
  k: Lane16,
  number: [Size],
) -> Bool {
  opaque
  unread = in_digits(children.unread[k], shape.digit_bits)
  is_reading(shape, children, k, number, @rank + 1, span.low, span.top)
    and inherits(shape, counters, children, k, number, @rank, unread)
}

// The child in lane `k` has the counters of the number's branch, for the digits that it has read.
pub spec fn has_read(
  shape: Layout,
  children: Children,
  k: Lane16,
  number: [Size],
  depth: Int,
) -> Bool {
  unread = in_digits(children.unread[k], shape.digit_bits)
  has_lane(children.alive, k)
    and children.unread[k] == in_bits(unread, shape.digit_bits)
    and unread <= shape.length
    and shape.ranking.may_read(number, depth, unread)
    and has_own_counters(shape, children.counters, k, number, depth, unread)
}

// No solution's child has been dropped.
pub spec fn Reader.is_read(
  self,
  shape: Layout,
  counters: [Column<u32>],
  span: Span,
  before: Children,
  after: Children,
) -> Bool {
  opaque
  is_same_child(before, after) and every k in 0..lanes {
    every number: Digits {
      if @can_read(shape, counters, span, before, k, number) {
        has_read(shape, after, k, number, @rank + 1)
      }
    }
  }
}

pub fn Reader.new(shape: Layout, rank: Size) -> Reader {
  proved require rank < shape.base - 1
  claim result.is_for(shape) and result.rank == rank

  guards = shape.guards(rank)
  Reader {
    own: shape.counter_of(rank),
    guard: shape.guard(),
    own_guard: shape.guard() << shape.counter_of(rank).shift,
    blanks: shape.blanks,
    half_bits: shape.half_bits(),
    low_halves: shape.low_halves(),
    pairs: List.filled_by(shape.counter_words / 2, pair => Pair {
      tallies: shape.tallies(rank, pair),
      guards: [guards[2 * pair], guards[2 * pair + 1]],
    }),
    rank: proof_only(rank),
  }
}

// `counters` has the parents' counters.
pub simd fn Reader.read(
  self,
  shape: Layout,
  counters: [Column<u32>],
  span: Span,
  edit wave: [Children],
) {
  proved require @is_for(shape)
  claim every at in 0..wave.size { @is_read(shape, counters, span, (old wave)[at], wave[at]) }

  // Each call is compiled for its own constants. A step shares fewer digits in a larger base.
  if shape.digit_bits == wide {
    @read_as(wide, 3, shape, counters, span, edit wave)
  } else if shape.base > 13 {
    @read_as(narrow, 5, shape, counters, span, edit wave)
  } else {
    @read_as(narrow, 7, shape, counters, span, edit wave)
  }
}

inline fn Reader.read_as(
  self,
  digit_bits: Int,
  at_once: Int,
  shape: Layout,
  counters: [Column<u32>],
  span: Span,
  edit wave: [Children],
) {
  require at_once <= layout.most_tallied(digit_bits)
  require counters.size == 2 * @pairs.size, wave.size <= wave_rows
  proved require @is_for(shape) and digit_bits == shape.digit_bits and at_once >= 0
  claim every at in 0..wave.size { @is_read(shape, counters, span, (old wave)[at], wave[at]) }

  // Finding the digits is one long chain of instructions, and the processor can only overlap the
  // rows' chains if that's a loop of its own.
  spec task = Task { shape, counters, span, at_once }
  var unfinished: u16 = 0  // A bit for each row.
  for index, edit children in wave {
    invariant every at in 0..index { @has_taken(task, (old wave)[at], wave[at], span.low, true) }

    spec before = children
    @take_digits(digit_bits, at_once, shape, span.low, span.top, edit children)
    proof first_digits_are_taken(self, task, before, children)
  }

  for index, edit children in wave {
    invariant every at in 0..index { @has_placed(task, (old wave)[at], wave[at], span.low) }

    spec before = children
    @use_places(digit_bits, at_once, true, shape, counters, edit children)
    proof places_are_used(self, task, (old wave)[index], before, children, span.low, true)
    unfinished |= u16(Int(children.alive & children.have_more != 0)) << index
  }

  var low = span.low
  while unfinished != 0 {
    invariant every at in 0..wave.size { @has_placed(task, (old wave)[at], wave[at], low) }

    spec was = low
    low = max(low - 1, 0)
    prove every at in 0..wave.size { @has_placed(task, (old wave)[at], wave[at], low) } by {
      stays_placed(self, task, (old wave)[at], wave[at], was)
    }

    chosen = replace(edit unfinished, 0)
    var rest = chosen
    while rest != 0 {
      invariant every at in 0..wave.size {
        if has_lane(rest, at) {
          has_lane(chosen, at) and @has_placed(task, (old wave)[at], wave[at], was)
        } else if has_lane(chosen, at) {
          @has_taken(task, (old wave)[at], wave[at], low, false)
        } else {
          @has_placed(task, (old wave)[at], wave[at], low)
        }
      }

      index = rows.take_lane(edit rest)
      edit children = wave[index]
      spec before = children
      @take_digits(digit_bits, at_once, shape, low, span.top, edit children)
      proof more_digits_are_taken(self, task, (old wave)[index], before, children, was)
    }

    rest = chosen
    while rest != 0 {
      invariant every at in 0..wave.size {
        if has_lane(rest, at) {
          @has_taken(task, (old wave)[at], wave[at], low, false)
        } else {
          @has_placed(task, (old wave)[at], wave[at], low)
        }
      }

      index = rows.take_lane(edit rest)
      edit children = wave[index]
      spec before = children
      @use_places(digit_bits, at_once, false, shape, counters, edit children)
      proof places_are_used(self, task, (old wave)[index], before, children, low, false)
      unfinished |= u16(Int(children.alive & children.have_more != 0)) << index
    }
  }

  prove every at in 0..wave.size { @is_read(shape, counters, span, (old wave)[at], wave[at]) } by {
    reading_ends(self, task, (old wave)[at], wave[at], low)
  }
}

// Takes up to `at_once` shared digits from each child. One that has fewer is padded with blanks.
inline fn Reader.take_digits(
  self,
  digit_bits: Int,
  at_once: Int,
  shape: Layout,
  low: Size,
  top: Size,
  edit children: Children,
) {
  proved require @is_for(shape) and digit_bits == shape.digit_bits
  proved require 0 <= at_once <= layout.most_tallied(digit_bits)
  claim took_digits(shape, @rank + 1, at_once, low, top, old children, children)

  (lower, unshared) = window(children, digit_bits, low, top)
  shared = row(k => u32(unshared[k].leading_zeros()))
  children.have_more = lanes_where(k => shared[k] >= (at_once + 1) * digit_bits)

  // The processor can't divide a row, so wide digits are counted by a table.
  capped = row(k => min(shared[k], u32(at_once * digit_bits)))
  digits =
    row(k => if digit_bits == narrow { capped[k] / narrow } else { wide_digits[Int(capped[k])] })
  bits = row(k => if digit_bits == narrow { digits[k] * narrow } else { wide_bits[Int(capped[k])] })
  unread = children.unread
  children.unread = row(k => unread[k] - bits[k])
  children.blanks = row(k => u32(at_once) - digits[k])
  blanks = @blanks << (32 - word_bits(digit_bits))
  children.digits = row(k => shifted_down(lower[k] ^ blanks, 32 - bits[k]))
  prove every k in 0..lanes {
    every number: Digits {
      if is_reading(shape, old children, k, number, @rank + 1, low, top) {
        has_taken_lane(shape, @rank + 1, at_once, low, top, old children, children, k, number)
      }
    }
  } by {
    count = Int(digits[k])
    prove count == in_digits(capped[k], shape.digit_bits)
        and bits[k] == in_bits(count, shape.digit_bits) by {
      cases capped[k]
    }

    digits_are_taken(
      shape,
      old children,
      children,
      k,
      number,
      @rank + 1,
      at_once,
      lower[k],
      unshared[k],
      count,
    )
  }
}

// Gives a place to each digit that was taken, and drops the children that have too few. The first
// time, it takes their counters from their parents', and adds the new count.
inline fn Reader.use_places(
  self,
  digit_bits: Int,
  at_once: Int,
  is_first: Bool,
  shape: Layout,
  parents: [Column<u32>],
  edit children: Children,
) {
  proved require @is_for(shape)
    and digit_bits == shape.digit_bits
    and parents.size == 2 * @pairs.size
  proved require 0 <= at_once <= layout.most_tallied(digit_bits)
  claim used_places(shape, parents, @rank, at_once, is_first, old children, children)

  var overdrawn = @pay_tallies(digit_bits, at_once, is_first, parents, edit children)
  spec (paid, earlier_overdrawn) = (children.counters, overdrawn)
  var own = children.counters[@own.word]
  if is_first {
    own = row(k => own[k] + (children.count[k] << @own.shift))
    children.counters[@own.word] = own
  }

  // The padding was tallied as taking free places, so it gives them back.
  var free = row(k => children.counters[0][k] + children.blanks[k])
  if is_first { free = row(k => free[k] - children.taken[k]) }
  children.counters[0] = free

  overdrawn = row(k => overdrawn[k] | (@own_guard & ~own[k]) | (@guard & ~free[k]))
  solvent = lanes_where(k => overdrawn[k] == 0)
  children.alive &= solvent
  prove every k in 0..lanes {
    every number: Digits {
      if can_place(shape, parents, @rank, at_once, is_first, old children, k, number) {
        overdrawn[k] == 0
          and has_own_counters(
            shape,
            children.counters,
            k,
            number,
            @rank + 1,
            in_digits(children.unread[k], shape.digit_bits),
          )
      }
    }
  } by {
    counters_are_right(
      self,
      shape,
      parents,
      at_once,
      is_first,
      old children,
      paid,
      children.counters,
      k,
      number,
      own[k],
    )
    prove earlier_overdrawn[k] == 0
  }
}

// Takes the digits' tallies from every counter. A lane of the result isn't 0 if that leaves an
// earlier rank short of places.
inline fn Reader.pay_tallies(
  self,
  digit_bits: Int,
  at_once: Int,
  is_first: Bool,
  parents: [Column<u32>],
  edit children: Children,
) -> Row {
  proved require (digit_bits == narrow or digit_bits == wide) and parents.size == 2 * @pairs.size
  proved require 0 <= at_once <= layout.most_tallied(digit_bits)
  claim @has_paid(
    digit_bits,
    at_once,
    is_first,
    parents,
    old children,
    children,
    result,
    parents.size,
  )

  var overdrawn = row(_ => 0)
  for at, pair in @pairs {
    tallied = tally_of(digit_bits, at_once, pair.tallies, children.digits)
    for half in 0..2 {
      invariant @has_paid(
        digit_bits,
        at_once,
        is_first,
        parents,
        old children,
        children,
        overdrawn,
        2 * at + half,
      )

      word = 2 * at + half
      before = if is_first { children.inherit(parents[word]) } else { children.counters[word] }
      after = row(k => before[k] - ((tallied[k] >> (half * @half_bits)) & @low_halves))
      prove every k in 0..lanes {
        after[k] == @paid(digit_bits, at_once, is_first, parents, old children, k, word)
      }

      children.counters[word] = after
      overdrawn = row(k => overdrawn[k] | (pair.guards[half] & ~after[k]))
    }
  }

  overdrawn
}

// It's written out, so that the compiler can see that the sum fits.
inline fn tally_of(digit_bits: Int, digits: Int, table: Tallies, read: Row) -> Row {
  proved require (digit_bits == narrow or digit_bits == wide)
    and 0 <= digits <= layout.most_tallied(digit_bits)
  claim every k in 0..lanes { result[k] == tally(table, read[k], digit_bits, digits) }

  a = marks(digit_bits, digits, table, read, 0)
  b = marks(digit_bits, digits, table, read, 1)
  c = marks(digit_bits, digits, table, read, 2)
  d = marks(digit_bits, digits, table, read, 3)
  e = marks(digit_bits, digits, table, read, 4)
  f = marks(digit_bits, digits, table, read, 5)
  g = marks(digit_bits, digits, table, read, 6)
  row(k => a[k] + b[k] + c[k] + d[k] + e[k] + f[k] + g[k])
}

// What the digit at one position adds to the tally, if that's among the first `digits`.
inline fn marks(digit_bits: Int, digits: Int, table: Tallies, read: Row, at: Int) -> [Mark; lanes] {
  proved require (digit_bits == narrow or digit_bits == wide)
    and 0 <= at
    and digits <= layout.most_tallied(digit_bits)
  claim every k in 0..lanes {
    result[k] == if at < digits { mark_at(table, field(read[k], digit_bits, at)) } else { 0 }
  }

  if at >= digits { return [0; lanes] }

  digit = row(k => read[k] >> (at * digit_bits))
  if digit_bits == narrow {
    pick(load(table[0], 0), digit)
  } else {
    look_up(table, 2, row(k => digit[k] % (1 << wide)))
  }
}

// Returns the highest 32 unread bits of each child's `lower` and `unshared`. They start in one of
// the words from `low` to `top`.
inline fn window(children: Children, digit_bits: Int, low: Size, top: Size) -> (Row, Row) {
  proved require digit_bits == narrow or digit_bits == wide
  claim every k in 0..lanes {
    if is_in_span(children.unread[k], digit_bits, low, top) {
      is_window(children.bracket, k, digit_bits, children.unread[k], result.0[k], result.1[k])
    }
  }

  size = u32(word_bits(digit_bits))
  var lower = row(k => children.bracket[low].lower[k]), unshared = children.bracket[low].unshared

  // Nothing is shared below the lowest word.
  var lower_below = row(_ => 0), unshared_below = row(_ => u32.max_value())
  if low > 0 {
    lower_below = row(k => children.bracket[low - 1].lower[k])
    unshared_below = children.bracket[low - 1].unshared
  }

  var bits = row(k => children.unread[k] - u32(low) * size)
  for word in low + 1..top + 1 {
    invariant word <= max_sum_words and every k in 0..lanes {
      if is_in_span(children.unread[k], digit_bits, low, top) {
        at = min(word - 1, word_of(children.unread[k], digit_bits))
        bits[k] == children.unread[k] - at * word_size(digit_bits)
          and are_words(children.bracket, k, at, lower[k], unshared[k])
          and are_words(children.bracket, k, at - 1, lower_below[k], unshared_below[k])
      }
    }

    lower_above = load(children.bracket[word].lower, 0)
    unshared_above = load(children.bracket[word].unshared, 0)
    lower_below = row(k => if bits[k] > size { lower[k] } else { lower_below[k] })
    unshared_below = row(k => if bits[k] > size { unshared[k] } else { unshared_below[k] })
    lower = row(k => if bits[k] > size { lower_above[k] } else { lower[k] })
    unshared = row(k => if bits[k] > size { unshared_above[k] } else { unshared[k] })
    bits = row(k => if bits[k] > size { bits[k] - size } else { bits[k] })
  }

  prove every k in 0..lanes {
    if is_in_span(children.unread[k], digit_bits, low, top) {
      is_window(
        children.bracket,
        k,
        digit_bits,
        children.unread[k],
        joined(lower[k], lower_below[k], bits[k], size),
        joined(unshared[k], unshared_below[k], bits[k], size),
      )
    }
  } by {
    words_are_joined(
      children.bracket,
      k,
      digit_bits,
      children.unread[k],
      lower[k],
      lower_below[k],
      unshared[k],
      unshared_below[k],
      bits[k],
      size,
    )
  }

  (
    row(k => joined(lower[k], lower_below[k], bits[k], size)),
    row(k => joined(unshared[k], unshared_below[k], bits[k], size)),
  )
}

// The low `bits` of `high`, followed by as much as fits of a word of `size` bits.
inline fn joined(high: u32, below: u32, bits: u32, size: u32) -> u32 {
  shifted_up(high, 32 - bits) | shifted_down(below <<% Int(32 - size), bits)
}

inline fn shifted_up(word: u32, bits: u32) -> u32 {
  if bits < 32 { word <<% Int(bits) } else { 0 }
}

inline fn shifted_down(word: u32, bits: u32) -> u32 {
  if bits < 32 { word >> Int(bits) } else { 0 }
}
