// How a sweep keeps a branch in a few 32-bit words, and the tables that it changes them by.
//
// A branch's words are its places, then its counters, and then its lower sum.
// - The *places* word says how many places are left over, and how much of the sum is unread.
// - There's a *counter* for each rank but the last: its count, or 0 if it has none yet, less its
//   shared digits. Before those comes the counter of *free* places, which are left over and aren't
//   owed to a shared digit. Each has a guard bit above it, which is clear once it's below 0.
// - The sum is packed with the lowest word first. Its digits are *raised* by the packing's gap, so
//   that a binary addition carries just when a digit reaches the base.
import big { Integer }
import ./packed { Packing }
import ./puzzle { Digits, Length, Puzzle }
import ./ranking { Ranking }
import ./rows { Word, block_size }

// A puzzle that's beyond any of these has no layout, and is left to the walkers.
const max_base = 64
pub const max_length = 127
pub const max_sum_words = 24
pub const max_counter_words = 16

// The places word has the places left over in its low bits, and the unread bits above them.
pub const left_over_bits = 8

// Bases up to 16 have 7 narrow digits to a word, and the others have 5 wide ones.
pub const narrow = 4
pub const wide = 6

// How many digits a tally can count. It has half of a counter's bits, or more.
pub inline fn most_tallied(digit_bits: Int) -> Int {
  if digit_bits == narrow { 7 } else { 3 }
}

pub inline fn word_bits(digit_bits: Int) -> Int { 31 / digit_bits * digit_bits }

// One branch's words.
pub data Branch { places: u32, counters: List<u32>, sum: List<Word> }

// Where a counter is kept, among the counters' words.
pub data Counter { word: Int where 0 <= it < max_counter_words, shift: Int where 0 <= it <= 25 }

pub const max_blocks = max_length / block_size + 1

// One word of what a sum gains, as each count of places goes from the last rank to another.
pub type Multiples = [[Word; block_size]; max_blocks]

// What each digit adds to a tally. See `Layout.tallies`.
pub type Mark = u32 where it < 1 << 29
pub type Tallies = [[Mark; block_size]; max_base / block_size]

pub type Layout {
  pub readonly length: Length,
  pub readonly base: Size,
  pub readonly digit_bits: Int where it == narrow or it == wide,
  pub readonly counter_bits: Int where 5 <= it <= 8,
  pub readonly counter_words: Int where 2 <= it <= max_counter_words,  // They come in pairs.
  pub readonly sum_words: Int where 1 <= it <= max_sum_words,
  pub readonly gaps: Word,  // A word in which every digit is a raised 0.

  // A word in which every digit is the last rank's, raised. That digit has no counter.
  pub readonly blanks: Word,

  // The first and last numbers of this length, raised.
  pub readonly first_number: List<Word>,
  pub readonly last_number: List<Word>,
  least_sum: List<Word>,

  multiples: List<Multiples>,  // By rank, and then by word.
  rank_of: List<Size>,
  packing: Packing,
}

pub fn Layout.of(puzzle: Puzzle) -> Layout? {
  (base, length) = (puzzle.base(), puzzle.length)
  if base > max_base or length > max_length { return none }

  ranking = Ranking(puzzle)
  digit_bits = if base <= 1 << narrow { narrow } else { wide }
  packing = Packing.shaped(base, digit_bits, word_bits(digit_bits) / digit_bits)
  sum_words = packing.words_for(ranking.sum_digits)
  if sum_words > max_sum_words { return none }

  // A counter has room for the length and its guard bit, and for two tallies.
  counter_bits = max(u64(length).bit_width() + 1, if digit_bits == narrow { 6 } else { 5 })
  last_digit = ranking.rank_of.find(base - 1) else panic("every rank has a digit")
  Layout {
    length,
    base,
    digit_bits,
    counter_bits,
    counter_words: base.ceil_div(32 / counter_bits).round_up(2),
    sum_words,
    gaps: u32(packing.gaps()),
    blanks: u32(packing.gaps() + packing.repeated(last_digit)),
    first_number: raised(packing, ranking.first_number(), sum_words),
    last_number: raised(packing, ranking.last_number(), sum_words),
    least_sum: raised(packing, ranking.sum_of_all(base - 1), sum_words),
    multiples: multiples_table(ranking, packing, sum_words),
    rank_of: ranking.rank_of,
    packing,
  }
}

fn raised(packing: Packing, number: Integer, words: Size) -> List<Word> {
  packing.pack(number, words).map(word => Word(word + packing.gaps()))
}

fn multiples_table(ranking: Ranking, packing: Packing, words: Size) -> List<Multiples> {
  least = ranking.values[ranking.base() - 1]
  var table = List<Multiples>.filled(ranking.base() * words, [[0; block_size]; max_blocks])
  for rank, value in ranking.values {
    one = packing.pack(value.sub(least), words)
    var multiple = List.filled(words, u64(0))
    for count in 1..=ranking.length {
      var carry: u64 = 0
      for word in 0..words {
        multiple[word] = packing.add(multiple[word], one[word], edit carry)
        edit block = table[rank * words + word][count / block_size]
        block[count % block_size] = u32(multiple[word])
      }
    }
  }

  table
}

// By word.
pub inline fn Layout.multiples_of(self, rank: Size) -> [Multiples] {
  @multiples[rank * @sum_words..(rank + 1) * @sum_words]
}

// A counter that has just its guard bit stands for 0.
pub inline fn Layout.guard(self) -> u32 { u32(1) << (@counter_bits - 1) }

pub fn Layout.counter_of(self, rank: Size) -> Counter {
  per_word = 32 / @counter_bits
  Counter { word: (rank + 1) / per_word, shift: (rank + 1) % per_word * @counter_bits }
}

// The branch that has no counts yet.
pub fn Layout.root(self) -> Branch {
  var counters = @guards(@base - 1)
  counters[0] += @guard() + u32(@length)
  places = u32(((@length * @digit_bits) << left_over_bits) + @length)
  Branch { places, counters, sum: @least_sum }
}

// The guard bits of the ranks before this one, by word.
pub fn Layout.guards(self, rank: Size) -> List<u32> {
  var guards = List.filled(@counter_words, u32(0))
  for counted in 0..rank {
    counter = @counter_of(counted)
    guards[counter.word] |= @guard() << counter.shift
  }

  guards
}

// A *tally* counts how much a few shared digits take from a pair of the counters' words. The first
// word's share is in the low half of each counter's bits, and the second's is in the high half.
//
// This is what each digit adds to one pair's tally, once this rank has a count. A digit with no
// count takes a free place too. The index is the raised digit, xored with the blank one.
pub fn Layout.tallies(self, rank: Size, pair: Size) -> Tallies {
  digits = 1 << @digit_bits
  blank = Int(@blanks) % digits
  var table: Tallies = [[0; block_size]; max_base / block_size]
  for digit, digit_rank in @rank_of {
    var own = 0
    if digit_rank < @base - 1 {
      Counter { word, shift } = @counter_of(digit_rank)
      if word / 2 == pair { own = 1 << (shift + word % 2 * @half_bits()) }
    }

    free = Int(pair == 0 and digit_rank > rank)
    index = (digit + digits - @base) ^ blank
    table[index / block_size][index % block_size] = u32(own + free)
  }

  table
}

pub inline fn Layout.half_bits(self) -> Int { @counter_bits / 2 }

// The low half of every counter in a word.
pub fn Layout.low_halves(self) -> u32 {
  var halves: u32 = 0
  for at in 0..32 / @counter_bits {
    halves |= ((u32(1) << @half_bits()) - 1) << (at * @counter_bits)
  }

  halves
}

// The digits of a raised sum that has the puzzle's length.
pub fn Layout.digits(self, sum: [Word]) -> Digits {
  plain = sum.map(word => u64(word - @gaps))
  List.filled_by(@length, at => @packing.digit(plain, @packing.place(@length - 1 - at)))
}
