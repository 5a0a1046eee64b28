// Rows of 16 numbers, which the compiler keeps in vector registers.
import masks { Lane16 }

pub const lanes = 16
pub type Row = [u32; lanes]

// A word of packed digits. It has room above them for a carry.
pub type Word = u32 where it < 1 << 30
pub type Words = [Word; lanes]

// The most entries that one instruction can look up. A longer table is a list of blocks.
pub const block_size = 32

pub inline fn row(item: fn(Lane16) -> u32) -> Row { row_of<u32>(0, item) }

// The compiler knows the range of a row's type, and so needs no guards on its arithmetic.
pub inline fn row_of<T: Plain>(zero: T, item: fn(Lane16) -> T) -> [T; lanes] {
  var made = [zero; lanes]
  for k in 0..lanes { made[k] = item(k) }
  made
}

// The lanes that pass a test, as bits.
pub inline fn lanes_where(passes: fn(Lane16) -> Bool) -> u16 { masks.bitmask_x16(passes) }

pub inline fn load<T: Plain>(column: [T], at: Size) -> [T; lanes] {
  part = column[at..at + lanes]
  row_of(part[0], k => part[k])
}

pub inline fn store<T: Plain>(edit column: [T], at: Size, items: [T; lanes]) {
  edit part = column[at..at + lanes]
  for k in 0..lanes { part[k] = items[k] }
}

// Gives each lane the item that the low four bits of its index name.
pub inline fn pick<T: Plain>(items: [T; lanes], indexes: Row) -> [T; lanes] {
  row_of(items[0], k => items[Int(indexes[k] & 15)])
}

// Every index has to be in the table's first `blocks` blocks.
pub inline fn look_up<T: Plain, n>(
  table: [[T; block_size]; n],
  blocks: Size,
  indexes: Row,
) -> [T; lanes] {
  var found = [table[0][0]; lanes]
  for k in 0..lanes { found[k] = table[0][Int(indexes[k] % block_size)] }
  for block in 1..blocks {
    start = u32(block * block_size)
    var later = [table[block][0]; lanes]
    for k in 0..lanes { later[k] = table[block][Int(indexes[k] % block_size)] }
    for k in 0..lanes {
      found[k] = if indexes[k] >= start { later[k] } else { found[k] }
    }
  }

  found
}

// The positions of each byte's set bits, lowest first, in four bits apiece.
const bit_positions: [u32; 256] = bit_positions_table()

fn bit_positions_table() -> [u32; 256] {
  var table = [u32(0); 256]
  for byte in 1..256 {
    table[byte] = (table[byte & (byte - 1)] << 4) | u32(byte.trailing_zeros())
  }

  table
}

// The indexes with which `pick` moves the chosen lanes to the front, in order.
pub inline fn positions_of(chosen: u16) -> Row {
  (low, high) = (Int(chosen % 256), Int(chosen / 256))
  later = u64(bit_positions[high] | 0x8888_8888)
  packed = u64(bit_positions[low]) | (later << (4 * u8(low).count_ones()))
  halves = [u32.wrap(packed), u32(packed >> 32)]
  both = row(k => if k < 8 { halves[0] } else { halves[1] })
  shifts = row(k => u32(k % 8 * 4))
  row(k => both[k] >> Int(shifts[k] % 32))
}

// The sum of the lanes up to and including each one.
pub inline fn running_totals(items: Row) -> Row {
  plus_earlier(plus_earlier(plus_earlier(plus_earlier(items, 1), 2), 4), 8)
}

inline fn plus_earlier(items: Row, distance: Lane16) -> Row {
  earlier = row(k => if k >= distance { items[k - distance] } else { 0 })
  row(k => items[k] + earlier[k])
}

// For each target, the last lane of `rising` that isn't above it, or lane 0 if they all are.
pub inline fn last_at_most(rising: Row, targets: Row) -> Row {
  var found = row(k => if rising[8] <= targets[k] { 8 } else { 0 })
  found = stepped(found, 4, rising, targets)
  found = stepped(found, 2, rising, targets)
  stepped(found, 1, rising, targets)
}

inline fn stepped(found: Row, step: u32, rising: Row, targets: Row) -> Row {
  further = row(k => found[k] | step)
  there = pick(rising, further)
  row(k => if there[k] <= targets[k] { further[k] } else { found[k] })
}

pub inline fn greatest(items: Row) -> u32 {
  var most: u32 = 0
  for k in 0..lanes { most = max(most, items[k]) }
  most
}
