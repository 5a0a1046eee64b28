// Works out the brackets of a wave of children, and compares them with the edges of the length.
part proofs/brackets

import big { power }
import masks { Lane16 }
import ./fields { Width, field }
import ./layout { Layout, Multiples, entry, has_multiples, max_blocks, max_sum_words }
import ./numbers { carry_into, digit_at, last_digits }
import ./packed { Packing }
import ./puzzle { Digits }
import ./raised { gap, is_plain, is_raised, is_short, is_word_of, marks_changes, repeats, width }
import ./ranking
import ./rows {
  Row, Words, block_size, has_lane, lanes, lanes_where, load, look_up, pick, row, row_of,
}
import ./wave { BracketWord, Children, Column, has_bracket, is_shared, may_start }
import ./word { Word, digit_ones, in_bits, narrow, per_word, wide, word_bits, word_mask, word_size }

// The largest numbers of places in a wave, which say how much of each table it needs.
pub data Most { count: Size, left_over: Size }

type Carry = u32 where it < 16

// The child in lane `k` has a solution's count, and its parent has that solution's lower sum.
pub spec fn can_add_up(
  shape: Layout,
  rank: Int,
  sums: [Column<Word>],
  most: Most,
  children: Children,
  k: Lane16,
  number: [Size],
) -> Bool {
  children.has_count(shape, k, number, rank)
    and children.count[k] <= most.count
    and children.left_over[k] <= most.left_over
    and every word, column in sums {
      is_raised(shape.packing, column[children.parent(k)], shape.ranking.lower(number, rank), word)
    }
}

// Every solution's child has been given its bracket.
pub spec fn is_added_up(
  shape: Layout,
  rank: Int,
  sums: [Column<Word>],
  most: Most,
  before: Children,
  after: Children,
) -> Bool {
  opaque
  identical(after, Children { ..before, bracket: after.bracket }) and every k in 0..lanes {
    every number: Digits {
      if can_add_up(shape, rank, sums, most, before, k, number) {
        has_bracket(shape, after.bracket, k, number, rank + 1, sums.size)
      }
    }
  }
}

// `sums` has the low words of the parents' lower sums. Shared digits never change, so it can leave
// out the words that have nothing else.
pub simd fn add_up(
  shape: Layout,
  rank: Size,
  sums: [Column<Word>],
  most: Most,
  edit wave: [Children],
) {
  claim every at in 0..wave.size {
    is_added_up(shape, rank, sums, most, (old wave)[at], wave[at])
  }

  is_low = max(most.count, most.left_over) < block_size
  gaps = shape.gaps

  // Each call is compiled for its own constants.
  if shape.digit_bits == wide {
    if is_low {
      add_up_as(wide, gaps, 1, 1, shape, rank, sums, most, edit wave)
    } else {
      add_up_as(wide, gaps, max_blocks, max_blocks, shape, rank, sums, most, edit wave)
    }
  } else if is_low and gaps == 0 {
    add_up_as(narrow, 0, 1, 1, shape, rank, sums, most, edit wave)
  } else if is_low {
    add_up_as(narrow, gaps, 1, 1, shape, rank, sums, most, edit wave)
  } else if most.count < block_size and most.left_over < 2 * block_size {
    add_up_as(narrow, gaps, 1, 2, shape, rank, sums, most, edit wave)
  } else {
    add_up_as(narrow, gaps, max_blocks, max_blocks, shape, rank, sums, most, edit wave)
  }
}

inline fn add_up_as(
  digit_bits: Int,
  gaps: Word,
  count_blocks: Size,
  left_over_blocks: Size,
  shape: Layout,
  rank: Size,
  sums: [Column<Word>],
  most: Most,
  edit wave: [Children],
) {
  require sums.size <= max_sum_words
  proved require digit_bits == shape.digit_bits and gaps == shape.gaps
  proved require count_blocks == max_blocks or most.count < count_blocks * block_size
  proved require left_over_blocks == max_blocks or most.left_over < left_over_blocks * block_size
  claim every at in 0..wave.size {
    is_added_up(shape, rank, sums, most, (old wave)[at], wave[at])
  }

  gains = shape.multiples_of(rank)[..sums.size]
  spreads = shape.multiples_of(rank + 1)[..sums.size]
  for at, edit children in wave {
    invariant every done in 0..at {
      is_added_up(shape, rank, sums, most, (old wave)[done], wave[done])
    }

    invariant every later in at..wave.size { identical(wave[later], (old wave)[later]) }

    spec before = children
    (first, parents) = (children.first_parent, load(children.parents, 0))
    (count, left_over) = (row(k => children.count[k]), load(children.left_over, 0))
    var lower_carry: [Carry; lanes] = [0; lanes], upper_carry: [Carry; lanes] = [0; lanes]
    proof starts_without_carries(shape, rank)
    for word, column in sums {
      invariant identical(children, Children { ..before, bracket: children.bracket })
      invariant every k in 0..lanes {
        every number: Digits {
          if can_add_up(shape, rank, sums, most, before, k, number) {
            lower_carry[k] == gain_carry(shape, number, rank, word)
              and upper_carry[k] == spread_carry(shape, number, rank + 1, word)
              and every done in 0..word {
                children.bracket[done].is_word(shape, k, number, rank + 1, done)
              }
          }
        }
      }

      spec (lower_in, upper_in) = (lower_carry, upper_carry)
      inherited = pick(load(column, first), parents)
      gain = look_up(gains[word], count_blocks, count)
      lower = add(digit_bits, gaps, inherited, gain, edit lower_carry)

      // The first digit that changes makes no carry, so it's still raised, and the rest needn't be.
      spread = look_up(spreads[word], left_over_blocks, left_over)
      upper = row(k => lower[k] + spread[k] + upper_carry[k])
      upper_carry = row_of<Carry>(0, k => upper[k] >> word_bits(digit_bits))
      children.bracket[word].lower = lower
      children.bracket[word].unshared = row(k => lower[k] ^ upper[k])
      prove every k in 0..lanes {
        every number: Digits {
          if can_add_up(shape, rank, sums, most, before, k, number) {
            lower_carry[k] == gain_carry(shape, number, rank, word + 1)
              and upper_carry[k] == spread_carry(shape, number, rank + 1, word + 1)
              and children.bracket[word].is_word(shape, k, number, rank + 1, word)
          }
        }
      } by {
        prove count[k] <= shape.length and left_over[k] <= shape.length
        prove gain[k] == entry(gains[word], count[k])
          and spread[k] == entry(spreads[word], left_over[k])
        gain_is_added(shape, number, rank, word, inherited[k], gain[k], lower_in[k])
        spread_is_added(shape, number, rank + 1, word, lower[k], spread[k], upper_in[k])
      }
    }

    prove is_added_up(shape, rank, sums, most, before, children) by {
      unfold is_added_up(shape, rank, sums, most, before, children)
    }
  }
}

// Adds plain digits to raised ones. A digit that carries comes out plain, and is raised again.
inline fn add(
  digit_bits: Int,
  gaps: Word,
  lifted: Words,
  plain: Words,
  edit carry: [Carry; lanes],
) -> Words {
  proved require digit_bits == narrow or digit_bits == wide
  claim every k in 0..lanes {
    result[k] == raised_sum(digit_bits, gaps, lifted[k], plain[k], (old carry)[k])
      and carry[k] == carry_out(digit_bits, lifted[k], plain[k], (old carry)[k])
  }

  all = (u32(1) << word_bits(digit_bits)) - 1
  carry_bits = (all / ((u32(1) << digit_bits) - 1)) << digit_bits
  sum = row(k => lifted[k] + plain[k] + carry[k])
  carries = row(k => (lifted[k] ^ plain[k] ^ sum[k]) & carry_bits)
  carry = row_of<Carry>(0, k => sum[k] >> word_bits(digit_bits))
  row_of<Word>(0, k => (sum[k] + ((carries[k] - (carries[k] >> digit_bits)) & gaps)) & all)
}

// No solution's child has been dropped, and none will have digits read that it isn't sure of.
pub spec fn is_compared(shape: Layout, rank: Int, before: Children, after: Children) -> Bool {
  opaque
  identical(after, Children { ..before, bracket: after.bracket, alive: after.alive })
    and every k in 0..lanes {
      every number: Digits {
        if can_compare(shape, rank, before, k, number) {
          has_lane(after.alive, k)
            and has_bracket(shape, after.bracket, k, number, rank + 1, shape.sum_words)
            and if before.unread[k] == in_bits(shape.length, shape.digit_bits) {
              may_start(shape, after.bracket, k, number, rank + 1, shape.length)
            }
        }
      }
    }
}

pub spec fn can_compare(
  shape: Layout,
  rank: Int,
  children: Children,
  k: Lane16,
  number: [Size],
) -> Bool {
  children.has_count(shape, k, number, rank)
    and has_bracket(shape, children.bracket, k, number, rank + 1, shape.sum_words)
}

// Drops the children whose sums are all too small or too large. If only some of a child's are, its
// leading digit is marked as unshared, so that none is read. It needs every word of the bracket.
// Returns how many of the children a walker wouldn't have examined.
pub simd fn compare_with_edges(shape: Layout, rank: Size, edit wave: [Children]) -> Size {
  claim every at in 0..wave.size { is_compared(shape, rank, (old wave)[at], wave[at]) }

  all_unread = u32(shape.length * shape.digit_bits)
  leading_word = (all_unread - 1) / word_bits(shape.digit_bits)
  var skipped: Size = 0
  for edit children in wave {
    skipped += compare_row(shape, rank, all_unread, leading_word, edit children)
  }

  skipped
}

inline fn compare_row(
  shape: Layout,
  rank: Size,
  all_unread: u32,
  leading_word: Int,
  edit children: Children,
) -> Size {
  proved require all_unread == in_bits(shape.length, shape.digit_bits)
  proved require leading_word == (shape.length - 1) / shape.packing.digits_per_word
  claim is_compared(shape, rank, old children, children)

  unread_lanes = lanes_where(k => children.unread[k] == all_unread)
  if unread_lanes == 0 { return 0 }

  (lower_is, upper_is) = outside_of(shape, rank, children)
  across = lower_is.below | upper_is.above
  edit unshared = children.bracket[leading_word].unshared
  unshared = row(k => if (across >> k) & 1 == 1 { u32.max_value() } else { unshared[k] })

  // A walker gives up at the first child that's too small. If there's any, the one whose count is
  // 0 is too small as well, so that one can stand for it.
  too_small = children.alive & upper_is.below

  children.alive &= ~(too_small | lower_is.above)
  prove every k in 0..lanes {
    every number: Digits {
      if can_compare(shape, rank, old children, k, number) {
        has_lane(children.alive, k)
          and has_bracket(shape, children.bracket, k, number, rank + 1, shape.sum_words)
          and may_start(shape, children.bracket, k, number, rank + 1, shape.length)
      }
    }
  } by {
    ranking.fits_its_length(shape.ranking, number, rank + 1)
    lower_is.is_exact(shape, k, shape.ranking.lower(number, rank + 1))
    upper_is.is_exact(shape, k, shape.ranking.upper(number, rank + 1))
    edge_is_marked(
      shape,
      (old children).bracket,
      children.bracket,
      k,
      number,
      rank + 1,
      has_lane(across, k),
    )
  }

  (too_small & lanes_where(k => children.count[k] > 0)).count_ones()
}

// Compares the lower sums with the edges, and the upper sums.
inline fn outside_of(shape: Layout, rank: Size, children: Children) -> (Outside, Outside) {
  claim every k in 0..lanes {
    every number: Digits {
      if can_compare(shape, rank, children, k, number) {
        result.0.describes(shape, k, shape.ranking.lower(number, rank + 1), shape.sum_words)
          and result.1.describes(shape, k, shape.ranking.upper(number, rank + 1), shape.sum_words)
      }
    }
  }

  var lower_is = Outside {}, upper_is = Outside {}, carry: [Carry; lanes] = [0; lanes]
  proof starts_without_carries(shape, rank)
  for word, multiples in shape.multiples_of(rank + 1) {
    invariant every k in 0..lanes {
      every number: Digits {
        if can_compare(shape, rank, children, k, number) {
          carry[k] == spread_carry(shape, number, rank + 1, word)
            and lower_is.describes(shape, k, shape.ranking.lower(number, rank + 1), word)
            and upper_is.describes(shape, k, shape.ranking.upper(number, rank + 1), word)
        }
      }
    }

    spec (carry_in, lower_was, upper_was) = (carry, lower_is, upper_is)
    lower = children.bracket[word].lower
    spread = look_up(multiples, max_blocks, children.left_over)
    upper = add(shape.digit_bits, shape.gaps, lower, spread, edit carry)
    lower_is.compare(shape, word, lower)
    upper_is.compare(shape, word, upper)
    prove every k in 0..lanes {
      every number: Digits {
        if can_compare(shape, rank, children, k, number) {
          carry[k] == spread_carry(shape, number, rank + 1, word + 1)
            and lower_is.describes(shape, k, shape.ranking.lower(number, rank + 1), word + 1)
            and upper_is.describes(shape, k, shape.ranking.upper(number, rank + 1), word + 1)
        }
      }
    } by {
      unfold has_bracket(shape, children.bracket, k, number, rank + 1, shape.sum_words)
      prove children.bracket[word].is_word(shape, k, number, rank + 1, word)
      prove children.left_over[k] <= shape.length
        and spread[k] == entry(multiples, children.left_over[k])
      ranking.fits_its_length(shape.ranking, number, rank + 1)
      spread_is_added(shape, number, rank + 1, word, lower[k], spread[k], carry_in[k])
      lower_is.goes_on(lower_was, shape, k, shape.ranking.lower(number, rank + 1), word, lower[k])
      upper_is.goes_on(upper_was, shape, k, shape.ranking.upper(number, rank + 1), word, upper[k])
    }
  }

  (lower_is, upper_is)
}

// The lanes whose words so far are below the first number's, or above the last number's.
type Outside { below: u16 = 0, above: u16 = 0 }

inline fn Outside.compare(edit self, shape: Layout, word: Size, sum: Words) {
  claim every k in 0..lanes { @follows(old self, shape, k, word, sum[k]) }

  (first, last) = (shape.first_number[word], shape.last_number[word])
  (below, at_first) = (lanes_where(k => sum[k] < first), lanes_where(k => sum[k] == first))
  (above, at_last) = (lanes_where(k => sum[k] > last), lanes_where(k => sum[k] == last))

  @below = below | (@below & at_first)
  @above = above | (@above & at_last)
}
