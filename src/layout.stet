// How a sweep keeps a branch in a few 32-bit words, and the tables that it changes them by.
//
// A branch's words are its places, then its counters, and then its lower sum.
// - The *places* word says how many places are left over, and how much of the sum is unread.
// - There's a *counter* for each rank but the last: its count, or 0 if it has none yet, less its
//   shared digits. Before those comes the counter of *free* places, which are left over and aren't
//   owed to a shared digit. Each has a guard bit above it, which is clear once it's below 0.
// - The sum is packed with the lowest word first. Its digits are *raised* by the packing's gap, so
//   that a binary addition carries just when a digit reaches the base.
part counters, proofs/layout

import big { Integer }
import ./fields { field }
import ./numbers
import ./packed { Packing }
import ./puzzle { Digits, Length, Puzzle }
import ./raised { gap, is_plain, is_raised, is_short, repeats, width }
import ./ranking { Ranking, gains_fall, left_splits, sum_has_digit, sums_fit }
import ./rows { block_size }
import ./word { Word, in_bits, in_digits, narrow, wide, word_bits, word_limit }

// A puzzle that's beyond any of these has no layout, and is left to the walkers.
const max_base = 64
pub const max_length = 127
pub const max_sum_words = 24
pub const max_counter_words = 16

// The places word has the places left over in its low bits, and the unread bits above them.
pub const left_over_bits = 8

// How many digits a tally can count. It has half of a counter's bits, or more.
pub inline fn most_tallied(digit_bits: Int) -> Int {
  if digit_bits == narrow { 7 } else { 3 }
}

// One branch's words.
pub data Branch { places: u32, counters: List<u32>, sum: List<Word> }

// Where a counter is kept, among the counters' words.
pub data Counter { word: Int where 0 <= it < max_counter_words, shift: Int where 0 <= it <= 25 }

pub const max_blocks = max_length / block_size + 1

// One word of what a sum gains, as each count of places goes from the last rank to another.
pub type Multiples = [[Word; block_size]; max_blocks]

// What each digit adds to a tally. See `Layout.tallies`.
pub type Mark = u32 where it < 1 << 29
pub type Tallies = [[Mark; block_size]; max_base / block_size]

pub type Layout {
  pub readonly length: Length,
  pub readonly base: Size,
  pub readonly digit_bits: Int where it == narrow or it == wide,
  pub readonly counter_bits: Int where 5 <= it <= 8,
  pub readonly counter_words: Int where 2 <= it <= max_counter_words,  // They come in pairs.
  pub readonly sum_words: Int where 1 <= it <= max_sum_words,
  pub readonly gaps: Word,  // A word in which every digit is a raised 0.

  // A word in which every digit is the last rank's, raised. That digit has no counter.
  pub readonly blanks: Word,

  // The first and last numbers of this length, raised.
  pub readonly first_number: List<Word>,
  pub readonly last_number: List<Word>,
  least_sum: List<Word>,

  multiples: List<List<Multiples>>,  // By rank, and then by word.
  rank_of: List<Size>,
  pub readonly packing: Packing,
  pub readonly ranking: ProofOnly<Ranking>,
}
  claim @length == @ranking.length and @rank_of == @ranking.rank_of and @base == @rank_of.size
  claim is_short(@packing) and @packing.base == @base and @packing.digit_bits == @digit_bits
  claim @ranking.sum_digits <= @sum_words * @packing.digits_per_word
  claim @length <= max_length and @length < 1 << (@counter_bits - 1)
  claim @digit_bits == wide or @counter_bits >= 6
  claim @base <= @counter_words * (32 / @counter_bits) and @counter_words % 2 == 0
  claim repeats(@gaps, width(@packing), gap(@packing))
  claim is_blank(@ranking, @packing, @blanks)
  claim @first_number.size == @sum_words and are_raised(@packing, @first_number, @ranking.first())
  claim @last_number.size == @sum_words and are_raised(@packing, @last_number, @ranking.last())
  claim @least_sum.size == @sum_words and are_raised(@packing, @least_sum, @ranking.least())
  claim @multiples.size == @base
  claim every rank, table in @multiples {
    table.size == @sum_words and has_multiples(@packing, table, @ranking.gain(rank), @length)
  }

pub spec fn are_raised(packing: Packing, words: [Word], number: Int) -> Bool {
  every index, word in words { is_raised(packing, word, number, index) }
}

pub spec fn entry(table: Multiples, count: Int) -> u32 {
  if 0 <= count <= max_length { table[count / block_size][count % block_size] } else { 0 }
}

// The table has each word of `gain` times each count up to `most`.
pub spec fn has_multiples(packing: Packing, table: [Multiples], gain: Int, most: Int) -> Bool {
  every index in 0..table.size {
    every count in 0..most + 1 {
      is_plain(packing, entry(table[index], count), count * gain, index)
    }
  }
}

// The digit that's repeated in a word of blanks.
pub spec fn blank_digit(packing: Packing, blanks: u32) -> Int {
  blanks % (1 << width(packing)) - gap(packing)
}

pub spec fn is_blank(ranked: Ranking, packing: Packing, blanks: u32) -> Bool {
  digit = blank_digit(packing, blanks)
  repeats(blanks, width(packing), digit + gap(packing))
    and 0 <= digit < ranked.rank_of.size
    and ranked.rank_of[digit] == ranked.rank_of.size - 1
}

pub fn Layout.of(puzzle: Puzzle) -> Layout? {
  claim if result is some(shape) { shape.ranking.puzzle == puzzle }

  (base, length) = (puzzle.base(), puzzle.length)
  if base > max_base or length > max_length { return none }

  // Ranking a huge value takes long, and a word has fewer than 32 bits of it.
  if puzzle.values.any(value => value.magnitude.bit_length() > 32 * max_sum_words) { return none }

  ranking = Ranking(puzzle)
  digit_bits = if base <= 1 << narrow { narrow } else { wide }
  packing = Packing.shaped(base, digit_bits, word_bits(digit_bits) / digit_bits)
  sum_words = packing.words_for(ranking.sum_digits)
  if sum_words > max_sum_words { return none }

  // A counter has room for the length and its guard bit, and for two tallies.
  counter_bits = max(u64(length).bit_width() + 1, if digit_bits == narrow { 6 } else { 5 })
  last_digit = ranking.rank_of.find(base - 1) else panic("every rank has a digit")
  proof {
    sums_fit(ranking, 0)
    sums_fit(ranking, base - 1)
  }

  Layout {
    length,
    base,
    digit_bits,
    counter_bits,
    counter_words: base.ceil_div(32 / counter_bits).round_up(2),
    sum_words,
    gaps: all_raised(packing, 0),
    blanks: all_raised(packing, last_digit),
    first_number: pack_raised(packing, ranking.first_number(), sum_words),
    last_number: pack_raised(packing, ranking.last_number(), sum_words),
    least_sum: pack_raised(packing, ranking.sum_of_all(base - 1), sum_words),
    multiples: List.filled_by(base, rank => multiples_table(ranking, rank, packing, sum_words)),
    rank_of: ranking.rank_of,
    packing,
    ranking: proof_only(ranking),
  }
}

// A word in which every digit is this one, raised.
fn all_raised(packing: Packing, digit: Size) -> Word {
  proved require is_short(packing) and digit < packing.base
  claim repeats(result, width(packing), digit + gap(packing))
  claim blank_digit(packing, result) == digit

  word = Word(packing.gaps() + packing.repeated(digit))

  word
}

fn pack_raised(packing: Packing, number: Integer, words: Size) -> List<Word> {
  proved require is_short(packing) and 0 <= number.value() < packing.range(words)
  claim result.size == words and are_raised(packing, result, number.value())

  plain = packing.pack(number, words)
  prove every index, word in plain {
    word + packing.gaps() < word_limit
      and is_raised(packing, u32(word + packing.gaps()), number.value(), index)
  } by {
    raised.packed_is_plain(packing, plain, number.value(), index)
    raised.plain_is_raised(packing, u32(word), u32(packing.gaps()), number.value(), index)
  }

  plain.map(word => Word(word + packing.gaps()))
}

// By word.
fn multiples_table(ranking: Ranking, rank: Size, packing: Packing, words: Size) -> List<Multiples> {
  spec gain = ranking.gain(rank)
  proved require is_short(packing) and ranking.ceiling() <= packing.range(words)
  proved require ranking.length <= max_length
  claim result.size == words and has_multiples(packing, result, gain, ranking.length)

  one = packing.pack(ranking.values[rank].sub(ranking.values[ranking.base() - 1]), words)
  var table = List<Multiples>.filled(words, [[0; block_size]; max_blocks])
  var multiple = List.filled(words, u64(0))
  proof packed.holds_zero(packing, multiple)

  for count in 1..ranking.length + 1 {
    invariant table.size == words and has_multiples(packing, table, gain, count - 1)

    spec earlier_multiple = multiple
    packing.add_all(edit multiple, one)
    proof {
      packed.holds_sum(packing, multiple, earlier_multiple, one, (count - 1) * gain, gain)
      multiple_is_plain(ranking, rank, packing, multiple, count)
    }

    for index, word in multiple {
      table[index][count / block_size][count % block_size] = u32(word)
    }
  }

  table
}

// By word.
pub inline fn Layout.multiples_of(self, rank: Size) -> [Multiples] {
  claim result.size == @sum_words and has_multiples(@packing, result, @ranking.gain(rank), @length)

  @multiples[rank]
}

// A counter that has just its guard bit stands for 0.
pub inline fn Layout.guard(self) -> u32 { u32(1) << (@counter_bits - 1) }

pub fn Layout.counter_of(self, rank: Size) -> Counter {
  claim result.word == (rank + 1) / @slots_per_word()
  claim result.shift == (rank + 1) % @slots_per_word() * @counter_bits

  per_word = 32 / @counter_bits
  Counter { word: (rank + 1) / per_word, shift: (rank + 1) % per_word * @counter_bits }
}

// The branch that has no counts yet.
pub fn Layout.root(self) -> Branch {
  claim every number: Digits {
    if @ranking.solves(number) {
      @leads_to(
        Kept { places: result.places, counters: result.counters, sum: result.sum },
        number,
        0,
      )
    }
  }

  var counters = @guards(@base - 1)
  spec guards = counters
  counters[0] += @guard() + u32(@length)
  places = u32(((@length * @digit_bits) << left_over_bits) + @length)
  prove every number: Digits {
    if @ranking.solves(number) {
      @leads_to(Kept { places, counters, sum: @least_sum }, number, 0)
    }
  } by {
    is_root(self, Kept { places, counters, sum: @least_sum }, guards, number)
  }

  Branch { places, counters, sum: @least_sum }
}

// The guard bits of the ranks before this one, by word.
pub fn Layout.guards(self, rank: Size) -> List<u32> {
  claim result.size == @counter_words
  claim every word, guards in result { @has_guards(guards, word, 1, rank) }

  var guards = List.filled(@counter_words, u32(0))
  for counted in 0..rank {
    invariant every word in 0..guards.size { @has_guards(guards[word], word, 1, counted) }

    counter = @counter_of(counted)
    prove every word in 0..guards.size {
      added = if word == counter.word { @guard() <<% counter.shift } else { 0 }
      @has_guards(guards[word] | added, word, 1, counted + 1)
    } by {
      guard_is_added(self, guards[word], word, counted + 1)
    }

    guards[counter.word] |= @guard() << counter.shift
  }

  guards
}

// A *tally* counts how much a few shared digits take from a pair of the counters' words. The first
// word's share is in the low half of each counter's bits, and the second's is in the high half.
//
// This is what each digit adds to one pair's tally, once this rank has a count. A digit with no
// count takes a free place too. The index is the raised digit, xored with the blank one.
pub fn Layout.tallies(self, rank: Size, pair: Size) -> Tallies {
  claim @has_marks(result, rank + 1, pair)

  digits = 1 << @digit_bits
  blank = u32(Int(@blanks) % digits)
  var table: Tallies = [[0; block_size]; max_base / block_size]
  for digit in 0..@base {
    invariant every done in 0..digit {
      @is_mark(mark_at(table, @index_of(done)), done, rank + 1, pair)
    }

    index = u32(digit + digits - @base) ^ blank
    prove index == @index_of(digit)
    prove every done in 0..digit { @index_of(done) != index } by {
      indexes_differ(self, done, digit)
    }

    table[index / block_size][index % block_size] = @mark(digit, rank, pair)
  }

  table
}

fn Layout.mark(self, digit: Size, rank: Size, pair: Size) -> u32 {
  claim @is_mark(result, digit, rank + 1, pair)

  digit_rank = @rank_of[digit]
  var own: u32 = 0
  if digit_rank < @base - 1 {
    Counter { word, shift } = @counter_of(digit_rank)
    if word / 2 == pair { own = u32(1) << (shift + word % 2 * @half_bits()) }
  }

  free = u32(Int(pair == 0 and digit_rank > rank))
  proof is_marked(self, own, free, digit, rank + 1, pair)
  own + free
}

pub inline fn Layout.half_bits(self) -> Int { @counter_bits / 2 }

// The low half of every counter in a word.
pub fn Layout.low_halves(self) -> u32 {
  claim @are_low_halves(result)

  // A word in which every counter is 1.
  ones: u32 = match @counter_bits {
    5 => 0x210_8421
    6 => 0x104_1041
    7 => 0x20_4081
    else => 0x101_0101
  }

  ones * ((u32(1) << @half_bits()) - 1)
}

// The digits of a raised sum that has the puzzle's length.
pub fn Layout.digits(self, sum: [Word]) -> Digits {
  claim every number: Digits {
    if @is_solved(sum, number) { result == number }
  }

  plain = sum.map(word => u64(word - @gaps))
  var digits: Digits = []
  for at in 0..@length {
    invariant digits.size == at and every number: Digits {
      if @is_solved(sum, number) { digits == number[..at] }
    }

    place = @packing.place(@length - 1 - at)
    digit = @packing.digit(plain, place)
    prove every number: Digits {
      if @is_solved(sum, number) { digit == number[at] }
    } by {
      position = @length - 1 - at
      raised.lowered_digit(
        @packing,
        sum[place.word],
        @gaps,
        @ranking.sum(number),
        place.word,
        position % @packing.digits_per_word,
      )
      sum_has_digit(@ranking, number, position)
    }

    digits.push(digit)
  }

  digits
}

// The words are a solution's own sum.
pub spec fn Layout.is_solved(self, sum: [Word], number: [Size]) -> Bool {
  @ranking.solves(number)
    and @ranking.sum(number) >= 0
    and are_raised(@packing, sum, @ranking.sum(number))
}
