// Why a layout's tables are right.
part of layout

proof fn multiple_is_plain(
  ranked: Ranking,
  rank: Size,
  packing: Packing,
  words: [u64],
  count: Int,
) {
  spec multiple = count * ranked.gain(rank)

  require is_short(packing),
    ranked.ceiling() <= packing.range(words.size),
    rank < ranked.values.size
  require 0 <= count <= ranked.length, packing.holds(words, multiple)

  claim every index, word in words {
    word < 1 << 30 and is_plain(packing, u32(word), multiple, index)
  }

  if rank < ranked.values.size - 1 { gains_fall(ranked, rank) }
  sums_fit(ranked, rank)
  sums_fit(ranked, ranked.values.size - 1)
  numbers.scaled(0, count, ranked.gain(rank))
  numbers.scaled(count, ranked.length, ranked.gain(rank))
  prove every index, word in words {
    word < 1 << 30 and is_plain(packing, u32(word), multiple, index)
  } by {
    raised.packed_is_plain(packing, words, multiple, index)
  }
}
