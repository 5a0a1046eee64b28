// Works out the bounds of a wave of children, and compares them with the edges of the length.
import ./layout { Layout, Multiples, max_blocks, max_sum_words, narrow, wide, word_bits }
import ./rows { Row, Word, Words, block_size, lanes, lanes_where, load, look_up, pick, row, row_of }
import ./wave { Children, Column }

// The largest numbers of places in a wave, which say how much of each table it needs.
pub data Most { count: Size, left_over: Size }

type Carry = u32 where it < 16

// `sums` has the low words of the parents' lower sums. Shared digits never change, so it can leave
// out the words that have nothing else.
pub simd fn add_up(
  shape: Layout,
  rank: Size,
  sums: [Column<Word>],
  most: Most,
  edit wave: [Children],
) {
  gains = shape.multiples_of(rank)[..sums.size]
  spreads = shape.multiples_of(rank + 1)[..sums.size]
  is_short = max(most.count, most.left_over) < block_size
  gaps = shape.gaps

  // Each call is compiled for its own constants.
  if shape.digit_bits == wide {
    if is_short {
      add_up_as(wide, gaps, 1, 1, sums, gains, spreads, edit wave)
    } else {
      add_up_as(wide, gaps, max_blocks, max_blocks, sums, gains, spreads, edit wave)
    }
  } else if is_short and gaps == 0 {
    add_up_as(narrow, 0, 1, 1, sums, gains, spreads, edit wave)
  } else if is_short {
    add_up_as(narrow, gaps, 1, 1, sums, gains, spreads, edit wave)
  } else if most.count < block_size and most.left_over < 2 * block_size {
    add_up_as(narrow, gaps, 1, 2, sums, gains, spreads, edit wave)
  } else {
    add_up_as(narrow, gaps, max_blocks, max_blocks, sums, gains, spreads, edit wave)
  }
}

inline fn add_up_as(
  digit_bits: Int,
  gaps: Word,
  count_blocks: Size,
  left_over_blocks: Size,
  sums: [Column<Word>],
  gains: [Multiples],
  spreads: [Multiples],
  edit wave: [Children],
) {
  require sums.size <= max_sum_words, gains.size == sums.size, spreads.size == sums.size

  for edit children in wave {
    (first, parents) = (children.first_parent, load(children.parents, 0))
    (count, left_over) = (row(k => children.count[k]), load(children.left_over, 0))
    var lower_carry: [Carry; lanes] = [0; lanes], upper_carry: [Carry; lanes] = [0; lanes]
    for word, column in sums {
      gain = look_up(gains[word], count_blocks, count)
      lower = add(digit_bits, gaps, pick(load(column, first), parents), gain, edit lower_carry)

      // The first digit that changes makes no carry, so it's still raised, and the rest needn't be.
      spread = look_up(spreads[word], left_over_blocks, left_over)
      upper = row(k => lower[k] + spread[k] + upper_carry[k])
      upper_carry = row_of<Carry>(0, k => upper[k] >> word_bits(digit_bits))
      children.bounds[word].lower = lower
      children.bounds[word].unshared = row(k => lower[k] ^ upper[k])
    }
  }
}

// Adds plain digits to raised ones. A digit that carries comes out plain, and is raised again.
inline fn add(
  digit_bits: Int,
  gaps: Word,
  raised: Words,
  plain: Words,
  edit carry: [Carry; lanes],
) -> Words {
  all = (u32(1) << word_bits(digit_bits)) - 1
  carry_bits = (all / ((u32(1) << digit_bits) - 1)) << digit_bits
  sum = row(k => raised[k] + plain[k] + carry[k])
  carries = row(k => (raised[k] ^ plain[k] ^ sum[k]) & carry_bits)
  carry = row_of<Carry>(0, k => sum[k] >> word_bits(digit_bits))
  row_of<Word>(0, k => (sum[k] + ((carries[k] - (carries[k] >> digit_bits)) & gaps)) & all)
}

// Drops the children whose sums are all too small or too large. If only some of a child's are, its
// leading digit is marked as unshared, so that none is read. It needs every word of the bounds.
// Returns how many of the children a walker wouldn't have examined.
pub simd fn compare_with_edges(shape: Layout, rank: Size, edit wave: [Children]) -> Size {
  all_unread = u32(shape.length * shape.digit_bits)
  leading_word = (all_unread - 1) / word_bits(shape.digit_bits)
  var skipped: Size = 0
  for edit children in wave {
    if lanes_where(k => children.unread[k] == all_unread) == 0 { continue }

    var lower_is = Outside {}, upper_is = Outside {}, carry: [Carry; lanes] = [0; lanes]
    for word, multiples in shape.multiples_of(rank + 1) {
      lower = children.bounds[word].lower
      spread = look_up(multiples, max_blocks, children.left_over)
      lower_is.compare(shape, word, lower)
      upper_is.compare(shape, word, add(shape.digit_bits, shape.gaps, lower, spread, edit carry))
    }

    across = lower_is.below | upper_is.above
    edit unshared = children.bounds[leading_word].unshared
    for k in 0..lanes {
      unshared[k] = if (across >> k) & 1 == 1 { u32.max_value() } else { unshared[k] }
    }

    // A walker gives up at the first child that's too small. If there's any, the one whose count is
    // 0 is too small as well, so that one can stand for it.
    too_small = children.alive & upper_is.below
    skipped += (too_small & lanes_where(k => children.count[k] > 0)).count_ones()
    children.alive &= ~(too_small | lower_is.above)
  }

  skipped
}

// The lanes whose words so far are below the first number's, or above the last number's.
type Outside { below: u16 = 0, above: u16 = 0 }

inline fn Outside.compare(edit self, shape: Layout, word: Size, sum: Words) {
  (first, last) = (shape.first_number[word], shape.last_number[word])
  @below = lanes_where(k => sum[k] < first) | (@below & lanes_where(k => sum[k] == first))
  @above = lanes_where(k => sum[k] > last) | (@above & lanes_where(k => sum[k] == last))
}
