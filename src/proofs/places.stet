// Why a solution's child has a place for every digit that a reader takes from it.
part of reader

spec fn tally(table: Tallies, digits: u32, bits: Width, count: Int) -> u32 {
  decreases count

  if count <= 0 {
    0
  } else {
    tally(table, digits, bits, count - 1) +% mark_at(table, field(digits, bits, count - 1))
  }
}

// One word of a lane's counters, before its digits' tally is taken from it.
spec fn unpaid(
  is_first: Bool,
  parents: [Column<u32>],
  children: Children,
  k: Lane16,
  word: Int,
) -> u32 {
  if not (0 <= word < min(parents.size, max_counter_words)) { return 0 }
  if is_first { parents[word][children.parent(k)] } else { children.counters[word][k] }
}

spec fn Reader.share(self, bits: Width, at_once: Int, digits: u32, word: Int) -> u32 {
  if not (0 <= word < 2 * @pairs.size) { return 0 }
  whole = tally(@pairs[word / 2].tallies, digits, bits, at_once)
  (whole >> if word % 2 == 0 { 0 } else { @half_bits }) & @low_halves
}

spec fn Reader.paid(
  self,
  bits: Width,
  at_once: Int,
  is_first: Bool,
  parents: [Column<u32>],
  children: Children,
  k: Lane16,
  word: Int,
) -> u32 {
  opaque
  unpaid(is_first, parents, children, k, word) -% @share(bits, at_once, children.digits[k], word)
}

spec fn Reader.guards_of(self, word: Int) -> u32 {
  if 0 <= word < 2 * @pairs.size { @pairs[word / 2].guards[word % 2] } else { 0 }
}

// The first `words` words of the counters have paid their share of the tallies.
spec fn Reader.has_paid(
  self,
  bits: Width,
  at_once: Int,
  is_first: Bool,
  parents: [Column<u32>],
  before: Children,
  after: Children,
  overdrawn: Row,
  words: Int,
) -> Bool {
  0 <= words <= max_counter_words
    and identical(after, Children { ..before, counters: after.counters })
    and (every word in words..max_counter_words { after.counters[word] == before.counters[word] })
    and every k in 0..lanes {
      (every word in 0..words {
        after.counters[word][k] == @paid(bits, at_once, is_first, parents, before, k, word)
      })
        and (overdrawn[k] == 0 or any word in 0..words {
          @guards_of(word) & ~@paid(bits, at_once, is_first, parents, before, k, word) != 0
        })
    }
}

// What these digits, and their padding, take from a slot.
spec fn owed(
  shape: Layout,
  number: [Size],
  depth: Int,
  unread: Int,
  count: Int,
  blanks: Int,
  slot: Int,
) -> Int {
  shape.taken_by(leading(number, unread), depth, slot)
    - shape.taken_by(leading(number, unread + count), depth, slot)
    + if slot == 0 { blanks } else { 0 }
}

proof fn one_more_is_owed(
  shape: Layout,
  number: [Size],
  depth: Int,
  unread: Int,
  count: Int,
  done: Int,
  slot: Size,
) {
  spec digit = digit_taken(shape, number, unread, count, done)
  spec before = owed(shape, number, depth, unread, min(done, count), max(done - count, 0), slot)
  spec after =
    owed(shape, number, depth, unread, min(done + 1, count), max(done + 1 - count, 0), slot)

  require shape.ranking.solves(number), depth < shape.base, unread >= 0, count >= 0, done >= 0
  require unread + count <= number.size

  claim 0 <= digit < shape.base
  claim after == before + shape.taken_by([Size(digit)], depth, slot)
    and before <= after <= before + 1
}

// No half of a counter's bits overflows, since a tally counts so few digits.
proof fn tally_counts(
  shape: Layout,
  table: Tallies,
  pair: Size,
  digits: u32,
  number: [Size],
  depth: Int,
  unread: Int,
  count: Int,
  at_once: Int,
  done: Int,
) {
  spec whole = tally(table, digits, width(shape.packing), done)

  require shape.ranking.solves(number),
    depth < shape.base,
    unread >= 0,
    count >= 0,
    unread + count <= number.size
  require shape.has_marks(table, depth, pair),
    are_taken(shape, digits, number, unread, count, at_once)
  require 0 <= done <= at_once <= layout.most_tallied(shape.digit_bits)
  decreases done

  claim every at in 0..shape.slots_per_word() {
    low = owed(
      shape,
      number,
      depth,
      unread,
      min(done, count),
      max(done - count, 0),
      shape.slot(2 * pair, at),
    )
    high = owed(
      shape,
      number,
      depth,
      unread,
      min(done, count),
      max(done - count, 0),
      shape.slot(2 * pair + 1, at),
    )
    0 <= low <= done
      and 0 <= high <= done
      and field(whole, shape.counter_bits, at) == shape.halves(low, high)
  }

  if done == 0 { return }

  earlier = tally(table, digits, width(shape.packing), done - 1)
  digit = Size(digit_taken(shape, number, unread, count, done - 1))
  mark = mark_at(table, shape.index_of(digit))
  tally_counts(shape, table, pair, digits, number, depth, unread, count, at_once, done - 1)
  prove whole == earlier +% mark and shape.is_mark(mark, digit, depth, pair)
  unfold shape.is_mark(mark, digit, depth, pair)
  prove every at in 0..shape.slots_per_word() {
    low = owed(
      shape,
      number,
      depth,
      unread,
      min(done, count),
      max(done - count, 0),
      shape.slot(2 * pair, at),
    )
    high = owed(
      shape,
      number,
      depth,
      unread,
      min(done, count),
      max(done - count, 0),
      shape.slot(2 * pair + 1, at),
    )
    0 <= low <= done
      and 0 <= high <= done
      and field(earlier, shape.counter_bits, at) + field(mark, shape.counter_bits, at)
        == shape.halves(low, high)
      and shape.halves(low, high) < 1 << shape.counter_bits
  } by {
    one_more_is_owed(shape, number, depth, unread, count, done - 1, shape.slot(2 * pair, at))
    one_more_is_owed(shape, number, depth, unread, count, done - 1, shape.slot(2 * pair + 1, at))
  }

  fields.fields_add(earlier, mark, shape.counter_bits)
}

proof fn halves_part(shape: Layout, both: u32, low: Int, high: Int) {
  spec mask = (u32(1) << shape.half_bits()) - 1

  require 0 <= low <= layout.most_tallied(shape.digit_bits),
    0 <= high <= layout.most_tallied(shape.digit_bits)
  require both == shape.halves(low, high)

  claim both & mask == low and (both >> shape.half_bits()) & mask == high
}

proof fn share_is_owed(
  reader: Reader,
  shape: Layout,
  digits: u32,
  number: [Size],
  unread: Int,
  count: Int,
  at_once: Int,
  word: Size,
) {
  spec depth = reader.rank + 1

  require reader.is_for(shape), shape.ranking.solves(number), word < shape.counter_words
  require unread >= 0,
    0 <= count <= at_once <= layout.most_tallied(shape.digit_bits),
    unread + count <= number.size
  require are_taken(shape, digits, number, unread, count, at_once)

  claim every at in 0..shape.slots_per_word() {
    field(reader.share(width(shape.packing), at_once, digits, word), shape.counter_bits, at)
      == owed(shape, number, depth, unread, count, at_once - count, shape.slot(word, at))
  }

  pair = word / 2
  whole = tally(reader.pairs[pair].tallies, digits, width(shape.packing), at_once)
  tally_counts(
    shape,
    reader.pairs[pair].tallies,
    pair,
    digits,
    number,
    depth,
    unread,
    count,
    at_once,
    at_once,
  )
  fields.fields_mask(
    whole,
    reader.low_halves,
    shape.counter_bits,
    if word % 2 == 0 { 0 } else { reader.half_bits },
  )
  prove every at in 0..shape.slots_per_word() {
    field(reader.share(width(shape.packing), at_once, digits, word), shape.counter_bits, at)
      == owed(shape, number, depth, unread, count, at_once - count, shape.slot(word, at))
  } by {
    halves_part(
      shape,
      field(whole, shape.counter_bits, at),
      owed(shape, number, depth, unread, count, at_once - count, shape.slot(2 * pair, at)),
      owed(shape, number, depth, unread, count, at_once - count, shape.slot(2 * pair + 1, at)),
    )
  }
}

// A solution's branch partway through a change to its counters: the new rank's is short by
// `missing`, and that of the free places has `extra`.
spec data Midway { number: List<Size>, depth: Int, unread: Int, missing: Int, extra: Int }

spec fn Midway.value(self, shape: Layout, slot: Int) -> Int {
  shape.spare(@number, @depth, @unread, slot)
    + if slot == 0 { @extra } else if slot == @depth { -@missing } else { 0 }
}

spec fn Midway.is_in(self, shape: Layout, counters: u32, word: Int) -> Bool {
  opaque
  every at in 0..shape.slots_per_word() {
    if shape.slot(word, at) < shape.base {
      field(counters, shape.counter_bits, at) == shape.guard() + @value(shape, shape.slot(word, at))
    }
  }
}

proof fn spare_fits(shape: Layout, number: [Size], depth: Int, unread: Int, slot: Size) {
  spec spare = shape.spare(number, depth, unread, slot)

  require shape.ranking.solves(number), 0 <= unread <= number.size, depth >= 0

  claim -shape.length <= spare <= shape.length and if slot <= depth { spare >= 0 }
}

proof fn share_is_paid(
  shape: Layout,
  before: u32,
  share: u32,
  word: Size,
  count: Int,
  blanks: Int,
  is_first: Bool,
  now: Midway,
) {
  spec rank = now.depth - 1
  spec was = now.unread + count

  require shape.ranking.solves(now.number), 0 < now.depth < shape.base, 0 <= blanks <= 7
  require 0 <= now.unread <= was <= shape.length
  require shape.has_counters(before, word, now.number, if is_first { rank } else { now.depth }, was)
  require now.missing == if is_first { shape.ranking.uses(now.number, rank) } else { 0 }
  require now.extra == (if is_first { shape.taken(now.number, rank, was) } else { 0 }) - blanks
  require every at in 0..shape.slots_per_word() {
    field(share, shape.counter_bits, at)
      == owed(shape, now.number, now.depth, now.unread, count, blanks, shape.slot(word, at))
  }

  claim now.is_in(shape, before -% share, word)

  unfold shape.has_counters(before, word, now.number, if is_first { rank } else { now.depth }, was)
  layout.read_digits_fit(shape, now.number, was, rank)
  prove every at in 0..shape.slots_per_word() {
    (had, paid) = (field(before, shape.counter_bits, at), field(share, shape.counter_bits, at))
    paid <= had
      and if shape.slot(word, at) < shape.base {
        had - paid == shape.guard() + now.value(shape, shape.slot(word, at))
      }
  } by {
    spare_fits(shape, now.number, now.depth, now.unread, shape.slot(word, at))
  }

  fields.fields_subtract(before, share, shape.counter_bits)
}

// Adding to one counter, or taking from it, leaves the others alone if it stays in range.
proof fn one_changes(
  shape: Layout,
  counters: u32,
  word: Size,
  slot: Size,
  amount: u32,
  is_added: Bool,
  before: Midway,
  after: Midway,
) {
  spec own = slot % shape.slots_per_word()
  spec change = if word == slot / shape.slots_per_word() {
    amount <<% (own * shape.counter_bits)
  } else {
    0
  }

  require before.is_in(shape, counters, word), slot < shape.base, amount <= max(shape.length, 7)
  require every other in 0..shape.base {
    after.value(shape, other)
      == before.value(shape, other)
        + if other != slot { 0 } else if is_added { Int(amount) } else { -Int(amount) }
  }

  require -shape.length <= after.value(shape, slot) <= shape.length

  claim after.is_in(shape, if is_added { counters +% change } else { counters -% change }, word)

  fields.one_field(amount, shape.counter_bits, own)

  if is_added {
    fields.fields_add(counters, change, shape.counter_bits)
  } else {
    fields.fields_subtract(counters, change, shape.counter_bits)
  }
}

// A counter that isn't below 0 keeps its guard bit.
proof fn keeps_guards(
  shape: Layout,
  counters: u32,
  guards: u32,
  word: Size,
  first: Int,
  last: Int,
  now: Midway,
) {
  require now.is_in(shape, counters, word), shape.has_guards(guards, word, first, last)
  require shape.ranking.solves(now.number),
    0 <= now.unread <= shape.length,
    0 <= first,
    0 < now.depth < shape.base
  require first > 0 or now.extra == 0, last < now.depth or (last == now.depth and now.missing == 0)
  claim guards & ~counters == 0

  unfold now.is_in(shape, counters, word)
  unfold shape.has_guards(guards, word, first, last)

  fields.guards_hold(guards, counters, shape.counter_bits)
}

pub spec fn has_own_counters(
  shape: Layout,
  counters: [Row; max_counter_words],
  k: Lane16,
  number: [Size],
  depth: Int,
  unread: Int,
) -> Bool {
  opaque
  every word in 0..shape.counter_words {
    shape.has_counters(counters[word][k], word, number, depth, unread)
  }
}

// The child has the number's count, and its parent has the counters of the number's branch.
pub spec fn inherits(
  shape: Layout,
  parents: [Column<u32>],
  children: Children,
  k: Lane16,
  number: [Size],
  rank: Int,
  unread: Int,
) -> Bool {
  children.count[k] == shape.ranking.uses(number, rank)
    and children.taken[k] == shape.taken(number, rank, unread)
    and every word, column in parents {
      shape.has_counters(column[children.parent(k)], word, number, rank, unread)
    }
}

spec fn can_place(
  shape: Layout,
  parents: [Column<u32>],
  rank: Int,
  at_once: Int,
  is_first: Bool,
  children: Children,
  k: Lane16,
  number: [Size],
) -> Bool {
  was = in_digits(children.unread[k], shape.digit_bits) + at_once - children.blanks[k]
  shape.ranking.solves(number)
    and has_lane(children.alive, k)
    and has_digits(shape, at_once, children, k, number)
    and if is_first {
      inherits(shape, parents, children, k, number, rank, was)
    } else {
      has_own_counters(shape, children.counters, k, number, rank + 1, was)
    }
}

spec fn used_places(
  shape: Layout,
  parents: [Column<u32>],
  rank: Int,
  at_once: Int,
  is_first: Bool,
  before: Children,
  after: Children,
) -> Bool {
  opaque
  is_same_child(before, after) and after.unread == before.unread and every k in 0..lanes {
    every number: Digits {
      if can_place(shape, parents, rank, at_once, is_first, before, k, number) {
        has_lane(after.alive, k)
          and has_own_counters(
            shape,
            after.counters,
            k,
            number,
            rank + 1,
            in_digits(after.unread[k], shape.digit_bits),
          )
      }
    }
  }
}

// A word of the counters once the new count is added, and once the free places are settled too.
spec fn Reader.counted(self, paid: u32, word: Int, count: u32) -> u32 {
  if word == @own.word { paid +% (count <<% @own.shift) } else { paid }
}

spec fn settled(counted: u32, word: Int, blanks: u32, taken: u32) -> u32 {
  if word == 0 { counted +% blanks -% taken } else { counted }
}

proof fn word_is_right(
  reader: Reader,
  shape: Layout,
  parents: [Column<u32>],
  at_once: Int,
  is_first: Bool,
  children: Children,
  k: Lane16,
  number: [Size],
  word: Size,
) {
  spec unread = in_digits(children.unread[k], shape.digit_bits)
  spec depth = reader.rank + 1
  spec count = if is_first { u32(children.count[k]) } else { u32(0) }
  spec taken = if is_first { children.taken[k] } else { u32(0) }
  spec paid = reader.paid(width(shape.packing), at_once, is_first, parents, children, k, word)
  spec counted = reader.counted(paid, word, count)
  spec last = settled(counted, word, children.blanks[k], taken)

  require reader.is_for(shape), parents.size == shape.counter_words, word < shape.counter_words
  require 0 <= at_once <= layout.most_tallied(shape.digit_bits)
  require can_place(shape, parents, reader.rank, at_once, is_first, children, k, number)

  claim shape.has_counters(last, word, number, depth, unread)
    and reader.guards_of(word) & ~paid == 0
  claim if word == reader.own.word { reader.own_guard & ~counted == 0 }
  claim if word == 0 { reader.guard & ~last == 0 }

  blanks = children.blanks[k]
  was = unread + at_once - blanks
  share = reader.share(width(shape.packing), at_once, children.digits[k], word)
  first = Midway { number, depth, unread, missing: count, extra: taken - blanks }
  second = Midway { ..first, missing: 0 }
  third = Midway { ..second, extra: taken }
  fourth = Midway { ..third, extra: 0 }
  unfold has_own_counters(shape, children.counters, k, number, depth, was)
  layout.read_digits_fit(shape, number, was, reader.rank)
  share_is_owed(reader, shape, children.digits[k], number, unread, at_once - blanks, at_once, word)
  share_is_paid(
    shape,
    unpaid(is_first, parents, children, k, word),
    share,
    word,
    at_once - blanks,
    blanks,
    is_first,
    first,
  )
  keeps_guards(shape, paid, reader.guards_of(word), word, 1, reader.rank, first)
  one_changes(shape, paid, word, depth, count, true, first, second)
  prove second.is_in(shape, counted, word)
  one_changes(shape, counted, word, 0, blanks, true, second, third)
  refunded = if word == 0 { counted +% blanks } else { counted }
  one_changes(shape, refunded, word, 0, taken, false, third, fourth)
  prove fourth.is_in(shape, last, word)
  if word == reader.own.word {
    layout.one_guard(shape, depth)
    keeps_guards(shape, counted, reader.own_guard, word, depth, depth, second)
  }

  if word == 0 {
    layout.one_guard(shape, 0)
    keeps_guards(shape, last, reader.guard, word, 0, 0, fourth)
  }
}

proof fn counters_are_right(
  reader: Reader,
  shape: Layout,
  parents: [Column<u32>],
  at_once: Int,
  is_first: Bool,
  children: Children,
  paid: [Row; max_counter_words],
  after: [Row; max_counter_words],
  k: Lane16,
  number: [Size],
  own: u32,
) {
  spec count = if is_first { u32(children.count[k]) } else { u32(0) }
  spec taken = if is_first { children.taken[k] } else { u32(0) }
  spec unread = in_digits(children.unread[k], shape.digit_bits)

  require reader.is_for(shape), parents.size == shape.counter_words
  require 0 <= at_once <= layout.most_tallied(shape.digit_bits)
  require can_place(shape, parents, reader.rank, at_once, is_first, children, k, number)
  require every word in 0..shape.counter_words {
    paid[word][k]
        == reader.paid(width(shape.packing), at_once, is_first, parents, children, k, word)
      and after[word][k]
        == settled(reader.counted(paid[word][k], word, count), word, children.blanks[k], taken)
  }

  require own == reader.counted(paid[reader.own.word][k], reader.own.word, count)

  claim has_own_counters(shape, after, k, number, reader.rank + 1, unread)
  claim every word in 0..shape.counter_words { reader.guards_of(word) & ~paid[word][k] == 0 }
  claim reader.own_guard & ~own == 0 and reader.guard & ~after[0][k] == 0

  prove every word in 0..shape.counter_words {
    shape.has_counters(after[word][k], word, number, reader.rank + 1, unread)
      and reader.guards_of(word) & ~paid[word][k] == 0
  } by {
    word_is_right(reader, shape, parents, at_once, is_first, children, k, number, word)
  }

  word_is_right(reader, shape, parents, at_once, is_first, children, k, number, reader.own.word)
  word_is_right(reader, shape, parents, at_once, is_first, children, k, number, 0)
}

// What stays the same while a wave is read.
spec data Task { shape: Layout, counters: List<Column<u32>>, span: Span, at_once: Int }

// Each solution's child in the row has just had digits taken, from the word `low` or above.
spec fn Reader.has_taken(
  self,
  task: Task,
  first: Children,
  now: Children,
  low: Int,
  is_first: Bool,
) -> Bool {
  opaque
  is_same_child(first, now) and every k in 0..lanes {
    every number: Digits {
      if @can_read(task.shape, task.counters, task.span, first, k, number) {
        is_reading(task.shape, now, k, number, @rank + 1, max(low - 1, 0), task.span.top)
          and can_place(task.shape, task.counters, @rank, task.at_once, is_first, now, k, number)
      }
    }
  }
}

// And it has found places for them.
spec fn Reader.has_placed(self, task: Task, first: Children, now: Children, low: Int) -> Bool {
  opaque
  is_same_child(first, now) and every k in 0..lanes {
    every number: Digits {
      if @can_read(task.shape, task.counters, task.span, first, k, number) {
        is_reading(task.shape, now, k, number, @rank + 1, max(low - 1, 0), task.span.top)
          and has_own_counters(
            task.shape,
            now.counters,
            k,
            number,
            @rank + 1,
            in_digits(now.unread[k], task.shape.digit_bits),
          )
      }
    }
  }
}

proof fn first_digits_are_taken(reader: Reader, task: Task, first: Children, now: Children) {
  require took_digits(
    task.shape,
    reader.rank + 1,
    task.at_once,
    task.span.low,
    task.span.top,
    first,
    now,
  )
  claim reader.has_taken(task, first, now, task.span.low, true)
}

proof fn more_digits_are_taken(
  reader: Reader,
  task: Task,
  first: Children,
  before: Children,
  now: Children,
  was: Int,
) {
  spec low = max(was - 1, 0)

  require reader.has_placed(task, first, before, was)
  require took_digits(task.shape, reader.rank + 1, task.at_once, low, task.span.top, before, now)

  claim reader.has_taken(task, first, now, low, false)
}

proof fn places_are_used(
  reader: Reader,
  task: Task,
  first: Children,
  before: Children,
  now: Children,
  low: Int,
  is_first: Bool,
) {
  require reader.has_taken(task, first, before, low, is_first)
  require used_places(task.shape, task.counters, reader.rank, task.at_once, is_first, before, now)
  claim reader.has_placed(task, first, now, low)
}

proof fn stays_placed(reader: Reader, task: Task, first: Children, now: Children, low: Int) {
  require reader.has_placed(task, first, now, low)
  claim reader.has_placed(task, first, now, max(low - 1, 0))
}

proof fn reading_ends(reader: Reader, task: Task, first: Children, now: Children, low: Int) {
  require reader.has_placed(task, first, now, low)
  claim reader.is_read(task.shape, task.counters, task.span, first, now)
}
