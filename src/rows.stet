// Rows of 16 numbers, which the compiler keeps in vector registers.
part proofs/rows

import masks { Lane16 }
import ./word { Word }

pub const lanes = 16
pub type Row = [u32; lanes]

pub type Words = [Word; lanes]

// The most entries that one instruction can look up. A longer table is a list of blocks.
pub const block_size = 32

pub inline fn row(item: fn(Lane16) -> u32) -> Row { row_of<u32>(0, item) }

// The compiler knows the range of a row's type, and so needs no guards on its arithmetic.
pub inline fn row_of<T: Plain>(zero: T, item: fn(Lane16) -> T) -> [T; lanes] {
  claim every k in 0..lanes { identical(result[k], item(k)) }

  var made = [zero; lanes]
  for k in 0..lanes { made[k] = item(k) }
  made
}

pub spec fn has_lane(chosen: u16, k: Int) -> Bool { 0 <= k < lanes and (chosen >> k) & 1 == 1 }

// How many of the chosen lanes come before this one.
pub spec fn lanes_before(chosen: u16, k: Int) -> Int {
  if 0 <= k < lanes { (chosen & ((u16(1) << k) - 1)).count_ones() } else { 0 }
}

// The lanes that pass a test, as bits.
pub inline fn lanes_where(passes: fn(Lane16) -> Bool) -> u16 {
  claim every k in 0..lanes { has_lane(result, k) == passes(k) }

  masks.bitmask_x16(passes)
}

// Removes the first of the chosen lanes, and returns it.
pub inline fn take_lane(edit chosen: u16) -> Lane16 {
  require chosen != 0
  claim has_lane(old chosen, result)
  claim every k in 0..lanes {
    has_lane(chosen, k) == (has_lane(old chosen, k) and k != result)
  }

  first = chosen.trailing_zeros()
  chosen &= chosen - 1
  first
}

pub inline fn load<T: Plain>(column: [T], at: Size) -> [T; lanes] {
  claim at + lanes <= column.size and every k in 0..lanes { identical(result[k], column[at + k]) }

  part = column[at..at + lanes]
  row_of(part[0], k => part[k])
}

pub inline fn store<T: Plain>(edit column: [T], at: Size, items: [T; lanes]) {
  claim at + lanes <= column.size and every position in 0..column.size {
    identical(
      column[position],
      if at <= position < at + lanes { items[position - at] } else { (old column)[position] },
    )
  }

  edit part = column[at..at + lanes]
  for k in 0..lanes { part[k] = items[k] }
}

// Gives each lane the item that the low four bits of its index name.
pub inline fn pick<T: Plain>(items: [T; lanes], indexes: Row) -> [T; lanes] {
  claim every k in 0..lanes { identical(result[k], items[indexes[k] % lanes]) }

  row_of(items[0], k => items[Int(indexes[k] & 15)])
}

// Every index has to be in the table's first `blocks` blocks.
pub inline fn look_up<T: Plain, n>(
  table: [[T; block_size]; n],
  blocks: Size,
  indexes: Row,
) -> [T; lanes] {
  claim every k in 0..lanes {
    if indexes[k] < min(blocks, n) * block_size {
      identical(result[k], table[indexes[k] / block_size][indexes[k] % block_size])
    }
  }

  var found = [table[0][0]; lanes]
  for k in 0..lanes { found[k] = table[0][Int(indexes[k] % block_size)] }
  for block in 1..blocks {
    invariant every k in 0..lanes {
      if indexes[k] < min(block, n) * block_size {
        identical(found[k], table[indexes[k] / block_size][indexes[k] % block_size])
      }
    }

    start = u32(block * block_size)
    var later = [table[block][0]; lanes]
    for k in 0..lanes { later[k] = table[block][Int(indexes[k] % block_size)] }
    for k in 0..lanes {
      found[k] = if indexes[k] >= start { later[k] } else { found[k] }
    }
  }

  found
}

// The positions of each byte's set bits, lowest first, in four bits apiece.
const bit_positions: [u32; 256] = bit_positions_table()

fn bit_positions_table() -> [u32; 256] {
  var table = [u32(0); 256]
  for byte in 1..256 {
    table[byte] = (table[byte & (byte - 1)] << 4) | u32(byte.trailing_zeros())
  }

  table
}

// The indexes with which `pick` moves the chosen lanes to the front, in order.
pub inline fn positions_of(chosen: u16) -> Row {
  claim every k in 0..lanes {
    if has_lane(chosen, k) {
      lanes_before(chosen, k) < chosen.count_ones() and result[lanes_before(chosen, k)] % lanes == k
    }
  }

  (low, high) = (Int(chosen % 256), Int(chosen / 256))
  later = u64(bit_positions[high] | 0x8888_8888)
  packed = u64(bit_positions[low]) | (later << (4 * u8(low).count_ones()))
  halves = [u32.wrap(packed), u32(packed >> 32)]
  both = row(k => if k < 8 { halves[0] } else { halves[1] })
  shifts = row(k => u32(k % 8 * 4))
  order = row(k => both[k] >> Int(shifts[k] % 32))
  prove every k in 0..lanes { order[k] % lanes == (packed >> (4 * k)) % lanes }
  prove every k in 0..lanes {
    if has_lane(chosen, k) {
      lanes_before(chosen, k) < chosen.count_ones()
        and (packed >> (4 * lanes_before(chosen, k))) % lanes == k
    }
  } by {
    halves_join(chosen, packed, k)
  }

  order
}

// The sum of the lanes up to and including each one.
pub inline fn running_totals(items: Row) -> Row {
  claim result[0] == items[0]
  claim every k in 1..lanes { result[k] == result[k - 1] + items[k] }

  plus_earlier(plus_earlier(plus_earlier(plus_earlier(items, 1), 2), 4), 8)
}

inline fn plus_earlier(items: Row, distance: Lane16) -> Row {
  earlier = row(k => if k >= distance { items[k - distance] } else { 0 })
  row(k => items[k] + earlier[k])
}

// For each target, the last lane of `rising` that isn't above it, or lane 0 if they all are.
pub inline fn last_at_most(rising: Row, targets: Row) -> Row {
  claim every k in 0..lanes {
    result[k] < lanes
      and (result[k] == 0 or rising[result[k]] <= targets[k])
      and (result[k] == lanes - 1 or rising[result[k] + 1] > targets[k])
  }

  var found = row(k => if rising[8] <= targets[k] { 8 } else { 0 })
  found = stepped(found, 4, rising, targets)
  found = stepped(found, 2, rising, targets)
  stepped(found, 1, rising, targets)
}

inline fn stepped(found: Row, step: u32, rising: Row, targets: Row) -> Row {
  claim every k in 0..lanes {
    result[k]
      == if rising[(found[k] | step) % lanes] <= targets[k] { found[k] | step } else { found[k] }
  }

  further = row(k => found[k] | step)
  there = pick(rising, further)
  row(k => if there[k] <= targets[k] { further[k] } else { found[k] })
}

pub inline fn greatest(items: Row) -> u32 {
  claim every k in 0..lanes { items[k] <= result }

  var most: u32 = 0
  for k in 0..lanes { most = max(most, items[k]) }
  most
}
