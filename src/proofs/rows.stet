// Why `positions_of` lists the chosen lanes in order.
part of rows

spec fn bits_before(byte: u8, k: Int) -> Int {
  if 0 <= k < 8 { (byte & ((u8(1) << k) - 1)).count_ones() } else { 0 }
}

proof fn table_is_right(byte: u8) {
  spec positions = u64(bit_positions[byte])
  claim positions >> (4 * byte.count_ones()) == 0
  claim every k in 0..8 {
    (byte >> k) & 1 == 0 or (positions >> (4 * bits_before(byte, k))) % 16 == k
  }
}

proof fn counts_split(chosen: u16, k: Lane16) {
  spec low = u8.wrap(chosen)
  spec high = u8.wrap(chosen >> 8)

  require (chosen >> k) & 1 == 1

  claim lanes_before(chosen, k) < chosen.count_ones()
  claim if k < 8 {
    (low >> k) & 1 == 1
      and lanes_before(chosen, k) == bits_before(low, k)
      and bits_before(low, k) < low.count_ones()
  } else {
    (high >> (k - 8)) & 1 == 1
      and lanes_before(chosen, k) == low.count_ones() + bits_before(high, k - 8)
  }
}

proof fn nibbles_join(low: u32, high: u32, count: Int, at: Int) {
  spec packed = u64(low) | (u64(high | 0x8888_8888) <<% (4 * count))

  require 0 <= count <= 8, 0 <= at < 8, u64(low) >> (4 * count) == 0

  claim if at < count { (packed >> (4 * at)) % 16 == (u64(low) >> (4 * at)) % 16 } by bits
  claim (packed >> (4 * (count + at))) % 16 == ((u64(high) >> (4 * at)) % 16) | 8 by bits
}

proof fn halves_join(chosen: u16, packed: u64, k: Lane16) {
  spec low = u8.wrap(chosen)
  spec high = u8.wrap(chosen >> 8)

  require has_lane(chosen, k)
  require packed
    == u64(bit_positions[low]) | (u64(bit_positions[high] | 0x8888_8888) <<% (4 * low.count_ones()))

  claim lanes_before(chosen, k) < chosen.count_ones()
  claim (packed >> (4 * lanes_before(chosen, k))) % 16 == k

  table_is_right(low)
  table_is_right(high)
  counts_split(chosen, k)
  at = if k < 8 { bits_before(low, k) } else { bits_before(high, k - 8) }
  nibbles_join(bit_positions[low], bit_positions[high], low.count_ones(), at)
}

pub proof fn lanes_meet(a: u16, b: u16) {
  claim every k in 0..lanes { has_lane(a & b, k) == (has_lane(a, k) and has_lane(b, k)) }
  claim every k in 0..lanes { has_lane(a | b, k) == (has_lane(a, k) or has_lane(b, k)) }
  claim every k in 0..lanes {
    has_lane(a & ~b, k) == (has_lane(a, k) and not has_lane(b, k))
  }

  claim if a != 0 or b != 0 { a | b != 0 }
  claim every k in 0..lanes {
    if has_lane(b, k) { b != 0 }
  }
}
