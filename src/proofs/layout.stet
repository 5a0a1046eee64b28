// Why a layout's tables are right.
part of layout

proof fn multiple_is_plain(
  ranked: Ranking,
  rank: Size,
  packing: Packing,
  words: [u64],
  count: Int,
) {
  spec multiple = count * ranked.gain(rank)

  require is_short(packing),
    ranked.ceiling() <= packing.range(words.size),
    rank < ranked.values.size
  require 0 <= count <= ranked.length, packing.holds(words, multiple)

  claim every index, word in words {
    word < word_limit and is_plain(packing, u32(word), multiple, index)
  }

  sums_fit(ranked, rank)
  prove every index, word in words {
    word < word_limit and is_plain(packing, u32(word), multiple, index)
  } by {
    raised.packed_is_plain(packing, words, multiple, index)
  }
}

proof fn guard_is_added(shape: Layout, guards: u32, word: Int, slot: Int) {
  spec own = slot % shape.slots_per_word()
  spec added = if word == slot / shape.slots_per_word() {
    shape.guard() <<% (own * shape.counter_bits)
  } else {
    0
  }

  require slot >= 1, shape.has_guards(guards, word, 1, slot - 1)

  claim shape.has_guards(guards | added, word, 1, slot)

  fields.one_field(shape.guard(), shape.counter_bits, own)
  fields.one_field_is_whole(shape.guard(), shape.counter_bits, own)
  fields.fields_join(guards, added, shape.counter_bits)
}

proof fn is_root(shape: Layout, branch: Kept, guards: [u32], number: [Size]) {
  spec free = shape.guard() + u32(shape.length)

  require shape.ranking.solves(number), guards.size == shape.counter_words
  require every word in 0..guards.size { shape.has_guards(guards[word], word, 1, shape.base - 1) }
  require branch.counters == guards.with_item_at(0, guards[0] +% u32(free)),
    branch.sum == shape.least_sum
  require branch.places == ((shape.length * shape.digit_bits) << left_over_bits) + shape.length

  claim shape.leads_to(branch, number, 0)

  prove shape.ranking.left(number, 0) == shape.length
  prove shape.unread(branch) == shape.length
  prove leading(number, shape.length) == []
  prove every word, counters in branch.counters {
    shape.has_counters(counters, word, number, 0, shape.length)
  } by {
    unfold shape.has_guards(guards[word], word, 1, shape.base - 1)
    if word == 0 {
      fields.one_field(u32(free), shape.counter_bits, 0)
      fields.fields_add(guards[0], u32(free), shape.counter_bits)
    }
  }
}

proof fn is_marked(shape: Layout, own: u32, free: u32, digit: Size, depth: Int, pair: Size) {
  spec slot = shape.ranking.rank(digit) + 1
  spec word = slot / shape.slots_per_word()
  spec place = slot % shape.slots_per_word()
  spec is_here = slot < shape.base and word / 2 == pair

  require digit < shape.base, free == Int(pair == 0 and slot > depth)
  require own
    == if is_here {
      1 << (place * shape.counter_bits + word % 2 * shape.half_bits())
    } else {
      0
    }

  claim shape.is_mark(own +% free, digit, depth, pair)

  unit = u32(if word % 2 == 0 { 1 } else { shape.halves(0, 1) })
  prove if is_here { own == unit <<% (place * shape.counter_bits) }

  fields.one_field(unit, shape.counter_bits, place)
  fields.one_field(free, shape.counter_bits, 0)
  fields.fields_add(own, free, shape.counter_bits)
}

proof fn xor_differs(a: u32, b: u32, key: u32) {
  require a != b
  claim a ^ key != b ^ key
}

proof fn indexes_differ(shape: Layout, a: Int, b: Int) {
  spec raised_by = gap(shape.packing)

  require 0 <= a < b < shape.base

  claim shape.index_of(a) != shape.index_of(b)

  xor_differs(
    u32(a + raised_by),
    u32(b + raised_by),
    u32(blank_digit(shape.packing, shape.blanks) + raised_by),
  )
}
