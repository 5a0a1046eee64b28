// What the words of a solution's branch have to be. Each counter has a *slot*: the free places have
// slot 0, and each rank but the last has the one after its own number.
part of layout

pub spec fn Layout.slots_per_word(self) -> Int {
  claim 4 <= result <= 6 and result * @counter_bits <= 32 and (result + 1) * @counter_bits > 32

  if @counter_bits == 5 { 6 } else if @counter_bits == 6 { 5 } else { 4 }
}

pub spec fn Layout.slot(self, word: Int, at: Int) -> Int { word * @slots_per_word() + at }

// How many of these digits take from a slot, once `depth` ranks have counts.
pub spec fn Layout.taken_by(self, digits: [Size], depth: Int, slot: Int) -> Int {
  if slot == 0 { return @ranking.left(digits, depth) }
  if slot < @base { @ranking.uses(digits, slot - 1) } else { 0 }
}

// The leading digits, which have been read.
pub spec fn leading(number: [Size], unread: Int) -> [Size] {
  if 0 <= unread <= number.size { number[..number.size - unread] } else { [] }
}

// What a counter stands for in the number's branch.
pub spec fn Layout.spare(self, number: [Size], depth: Int, unread: Int, slot: Int) -> Int {
  given = if slot <= depth { @taken_by(number, depth, slot) } else { 0 }
  given - @taken_by(leading(number, unread), depth, slot)
}

// How many free places the next rank takes, in the child that the number is in.
pub spec fn Layout.taken(self, number: [Size], depth: Int, unread: Int) -> Int {
  @ranking.uses(number, depth) - @ranking.uses(leading(number, unread), depth)
}

pub spec fn Layout.has_counters(
  self,
  counters: u32,
  word: Int,
  number: [Size],
  depth: Int,
  unread: Int,
) -> Bool {
  opaque
  every at in 0..@slots_per_word() {
    if @slot(word, at) < @base {
      field(counters, @counter_bits, at)
        == @guard() + @spare(number, depth, unread, @slot(word, at))
    }
  }
}

// A branch's words, wherever they're kept.
pub spec data Kept { places: u32, counters: List<u32>, sum: List<Word> }

pub spec fn Layout.unread(self, branch: Kept) -> Int {
  in_digits(branch.places / (1 << left_over_bits), @digit_bits)
}

// These are the words of a solution's branch at this depth, and it's still undecided.
pub spec fn Layout.leads_to(self, branch: Kept, number: [Size], depth: Int) -> Bool {
  opaque
  unread = @unread(branch)
  @ranking.solves(number)
    and 0 < unread <= @length
    and @ranking.may_read(number, depth, unread)
    and branch.places
      == (in_bits(unread, @digit_bits) << left_over_bits) + @ranking.left(number, depth)
    and branch.counters.size == @counter_words
    and (every word, counters in branch.counters {
      @has_counters(counters, word, number, depth, unread)
    })
    and branch.sum.size == @sum_words
    and are_raised(@packing, branch.sum, @ranking.lower(number, depth))
}

// The word has the guard bits of the slots from `first` to `last`, and nothing else.
pub spec fn Layout.has_guards(self, guards: u32, word: Int, first: Int, last: Int) -> Bool {
  opaque
  fields.is_whole(guards, @counter_bits) and every at in 0..@slots_per_word() {
    field(guards, @counter_bits, at) == if first <= @slot(word, at) <= last { @guard() } else { 0 }
  }
}

// A counter's share of a tally, for each of a pair of words.
pub spec fn Layout.halves(self, low: Int, high: Int) -> Int {
  low + high * if @counter_bits == 5 { 4 } else if @counter_bits == 8 { 16 } else { 8 }
}

pub spec fn Layout.is_mark(self, mark: u32, digit: Size, depth: Int, pair: Int) -> Bool {
  opaque
  every at in 0..@slots_per_word() {
    field(mark, @counter_bits, at) == @halves(
      @taken_by([digit], depth, @slot(2 * pair, at)),
      @taken_by([digit], depth, @slot(2 * pair + 1, at)),
    )
  }
}

// Where a digit's mark is in a table of tallies.
pub spec fn Layout.index_of(self, digit: Int) -> u32 {
  claim result < 1 << @digit_bits

  if not (0 <= digit < @base) { return 0 }
  u32(digit + gap(@packing)) ^ u32(blank_digit(@packing, @blanks) + gap(@packing))
}

pub spec fn mark_at(table: Tallies, index: u32) -> u32 {
  if index < max_base { table[index / block_size][index % block_size] } else { 0 }
}

pub spec fn Layout.has_marks(self, table: Tallies, depth: Int, pair: Int) -> Bool {
  every digit in 0..@base {
    @is_mark(mark_at(table, @index_of(digit)), digit, depth, pair)
  }
}

pub spec fn Layout.are_low_halves(self, mask: u32) -> Bool {
  every at in 0..@slots_per_word() { field(mask, @counter_bits, at) == @halves(0, 1) - 1 }
}

// The digits that have been read are among the number's, so no counter of its branch overflows.
pub proof fn read_digits_fit(shape: Layout, number: [Size], unread: Int, rank: Int) {
  spec ranked = shape.ranking
  spec read = leading(number, unread)

  require 0 <= unread <= number.size

  claim 0 <= ranked.uses(read, rank) <= ranked.uses(number, rank) <= number.size
  claim 0 <= ranked.left(read, rank) <= ranked.left(number, rank) <= number.size
  claim ranked.left(read, rank) == ranked.uses(read, rank) + ranked.left(read, rank + 1)
  claim ranked.left(number, rank) == ranked.uses(number, rank) + ranked.left(number, rank + 1)
}

pub proof fn one_guard(shape: Layout, slot: Size) {
  spec own = slot % shape.slots_per_word()
  spec guard = shape.guard() <<% (own * shape.counter_bits)
  claim shape.has_guards(guard, slot / shape.slots_per_word(), slot, slot)

  fields.one_field(shape.guard(), shape.counter_bits, own)
}
