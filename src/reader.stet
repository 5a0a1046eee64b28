// Reads the digits that the bounds of a wave of children share, and drops the children that have no
// place for one. It reads a few digits in every lane, and comes back to any row that has more.
import cpu/simd512
import ./layout {
  Counter, Layout, Readings, max_counter_words, max_sum_words, narrow, wide, word_bits,
}
import ./rows { Row, lanes, lanes_where, load, look_up, pick, row }
import ./wave { Children, Column, wave_rows }

// The tables for the children that have just been given one rank's count.
pub type Reader {
  counter: Counter,   // That rank's.
  guards: List<u32>,  // By word of the counters.
  readings: List<Readings>,
}

// The words of the sum that the parents' highest unread digits are in.
pub data Span { low: Size, top: Size } where low <= top < max_sum_words

pub fn Reader.new(shape: Layout, rank: Size) -> Reader {
  readings = List.filled_by(shape.counter_words, word => shape.readings(rank, word))
  Reader { counter: shape.counter_of(rank), guards: shape.guards(rank), readings }
}

// `counters` has the parents' counters.
pub simd fn Reader.read(
  self,
  shape: Layout,
  counters: [Column<u32>],
  span: Span,
  edit wave: [Children],
) {
  simd512.enable()

  // Each call is compiled for its own constants. A step shares fewer digits in a larger base.
  if shape.digit_bits == wide {
    @read_as(wide, 3, shape, counters, span, edit wave)
  } else if shape.base > 13 {
    @read_as(narrow, 5, shape, counters, span, edit wave)
  } else {
    @read_as(narrow, 7, shape, counters, span, edit wave)
  }
}

inline fn Reader.read_as(
  self,
  digit_bits: Int,
  at_once: Int,
  shape: Layout,
  counters: [Column<u32>],
  span: Span,
  edit wave: [Children],
) {
  require 0 < counters.size <= max_counter_words, wave.size <= wave_rows

  Counter { word: own_word, shift } = @counter
  for edit children in wave {
    for word, column in counters { children.counters[word] = children.inherit(column) }
    own = children.counters[own_word]
    children.counters[own_word] = row(k => own[k] +% (children.count[k] <<% shift))
    free = children.counters[0]
    children.counters[0] = row(k => free[k] -% children.taken[k])
  }

  blanks = shape.blanks << (32 - word_bits(digit_bits))
  (readings, guards) = (@readings[..counters.size], @guards[..counters.size])
  var unfinished = (1 << wave.size) - 1, low = span.low
  while unfinished != 0 {
    var rest = replace(edit unfinished, 0)
    while rest != 0 {
      index = rest.trailing_zeros()
      rest &= rest - 1
      edit children = wave[index]
      (lower, unshared) = window(children, digit_bits, low, span.top)
      shared = row(k => u32((unshared[k] | children.blind[k]).leading_zeros()))
      digits = row(k => min(shared[k] / u32(digit_bits), u32(at_once)))
      bits = row(k => digits[k] * u32(digit_bits))
      read = row(k => shifted_down(lower[k] ^ blanks, 32 - bits[k]))
      children.alive &= use_places(
        edit children,
        digit_bits,
        at_once,
        readings,
        guards,
        read,
        digits,
      )
      unread = children.unread
      children.unread = row(k => unread[k] - bits[k])
      have_more = children.alive & lanes_where(k => shared[k] >= (at_once + 1) * digit_bits)
      unfinished |= Int(have_more != 0) << index
    }

    low = max(low - 1, 0)
  }
}

// Returns the highest 32 unread bits of each child's `lower` and `unshared`. They start in one of
// the words from `low` to `top`.
inline fn window(children: Children, digit_bits: Int, low: Size, top: Size) -> (Row, Row) {
  size = u32(word_bits(digit_bits))
  var lower = row(k => children.bounds[low].lower[k]), unshared = children.bounds[low].unshared

  // Nothing is shared below the lowest word.
  var lower_below = row(_ => 0), unshared_below = row(_ => u32.max_value())
  if low > 0 {
    lower_below = row(k => children.bounds[low - 1].lower[k])
    unshared_below = children.bounds[low - 1].unshared
  }

  var bits = row(k => children.unread[k] - u32(low) * size)
  for word in low + 1..=top {
    lower_above = load(children.bounds[word].lower, 0)
    unshared_above = load(children.bounds[word].unshared, 0)
    lower_below = row(k => if bits[k] > size { lower[k] } else { lower_below[k] })
    unshared_below = row(k => if bits[k] > size { unshared[k] } else { unshared_below[k] })
    lower = row(k => if bits[k] > size { lower_above[k] } else { lower[k] })
    unshared = row(k => if bits[k] > size { unshared_above[k] } else { unshared[k] })
    bits = row(k => if bits[k] > size { bits[k] - size } else { bits[k] })
  }

  (
    row(k => joined(lower[k], lower_below[k], bits[k], size)),
    row(k => joined(unshared[k], unshared_below[k], bits[k], size)),
  )
}

// The low `bits` of `high`, followed by as much as fits of a word of `size` bits.
inline fn joined(high: u32, below: u32, bits: u32, size: u32) -> u32 {
  shifted_up(high, 32 - bits) | shifted_down(below <<% Int(32 - size), bits)
}

inline fn shifted_up(word: u32, bits: u32) -> u32 {
  if bits < 32 { word <<% Int(bits) } else { 0 }
}

inline fn shifted_down(word: u32, bits: u32) -> u32 {
  if bits < 32 { word >> Int(bits) } else { 0 }
}

// Gives each digit that was read a place, and returns the lanes in which there was one for each.
// The counters of a word are added to together, modulo 2^32.
inline fn use_places(
  edit children: Children,
  digit_bits: Int,
  at_once: Int,
  readings: [Readings],
  guards: [u32],
  read: Row,
  digits: Row,
) -> u16 {
  free = children.counters[0]
  children.counters[0] = row(k => free[k] -% digits[k])

  var overdrawn = row(_ => 0)
  for word, table in readings {
    var counters = children.counters[word]
    for at in 0..at_once {
      digit = row(k => read[k] >> (at * digit_bits))
      change = if digit_bits == narrow {
        pick(load(table[0], 0), digit)
      } else {
        look_up(table, 2, row(k => digit[k] % (1 << wide)))
      }

      counters = row(k => counters[k] +% change[k])
    }

    children.counters[word] = counters
    guard = guards[word]
    overdrawn = row(k => overdrawn[k] | (guard & ~counters[k]))
  }

  lanes_where(k => overdrawn[k] == 0)
}
