// Chooses one rank's count for a batch of branches, and examines the children 16 at a time. Each
// gets the verdict that a walker would give it, for the reasons in walker.stet.
import hint
import cpu/simd512
import ./batch { Batch, Children }
import ./layout { Counter, Layout, blocks_up_to, left_over_bits, narrow, wide, word_bits }
import ./puzzle { Digits }
import ./rows { Row, Words, block_size, lanes, lanes_where, load, look_up, pick, row }

pub type Level {
  rank: Size,
  counter: Counter,
  guards: List<u32>,                  // By word of the counters.
  readings: List<[u32; block_size]>,  // The same, with a table for each.
}

// The words of the 16 children that are being examined.
pub type Workspace {
  counters: [Row; layout.max_counter_words] = [[0; lanes]; layout.max_counter_words],
  lower: [Row; layout.max_sum_words] = [[0; lanes]; layout.max_sum_words],

  // The upper sum is only wanted for where it starts to differ from the lower. So this has the two
  // xored, and is only right down to the first digit that differs.
  unshared: [Row; layout.max_sum_words] = [[0; lanes]; layout.max_sum_words],
}

pub fn Level.new(shape: Layout, rank: Size) -> Level {
  var readings = List<[u32; block_size]>()
  for word in 0..shape.counter_words { readings.append(shape.readings(rank, word)) }
  Level { rank, counter: shape.counter_of(rank), guards: shape.guards(rank), readings }
}

// Examines the children of `parents` until they run out or `undecided` is full. Returns the steps.
pub simd fn Level.expand(
  self,
  shape: Layout,
  edit parents: Batch,
  edit undecided: Batch,
  edit found: List<Digits>,
) -> Size {
  simd512.enable()
  var work = Workspace {}
  if shape.digit_bits == narrow {
    @expand_with(shape, narrow, 7, edit work, edit parents, edit undecided, edit found)
  } else {
    @expand_with(shape, wide, 3, edit work, edit parents, edit undecided, edit found)
  }
}

inline fn Level.expand_with(
  self,
  shape: Layout,
  digit_bits: Int,
  digits_read: Int,
  edit work: Workspace,
  edit parents: Batch,
  edit undecided: Batch,
  edit found: List<Digits>,
) -> Size {
  // Once a digit is shared, no count changes it, so only the `live` words of the sum are added to.
  is_near_edge = parents.most_unread == shape.length * digit_bits
  top_word = (parents.most_unread - 1) / word_bits(digit_bits)
  live = if is_near_edge { shape.sum_words } else { top_word + 1 }
  lowest_word = (parents.least_unread - 1) / word_bits(digit_bits)
  blocks = blocks_up_to(parents.most_left_over)
  sum_start = shape.sum_start()

  var steps: Size = 0
  while parents.has_children() and not undecided.is_full() {
    children = parents.children()
    places = inherited(parents, children, 0)
    count = @choose(shape, parents, children, edit work)
    left_over = row(k => places[k] % (1 << left_over_bits) - count[k])
    var unread = row(k => places[k] >> left_over_bits)

    if blocks == 1 {
      @add_up(shape, digit_bits, live, 1, parents, children, count, left_over, edit work)
    } else {
      @add_up(shape, digit_bits, live, blocks, parents, children, count, left_over, edit work)
    }

    var alive = children.are_real, blind = row(_ => 0)
    steps += alive.count_ones()
    if is_near_edge {
      edges = @compare_with_edges(shape, digit_bits, left_over, work)
      blind = row(k => if (edges.across >> k) & 1 == 1 { 0xffff_ffff } else { 0 })

      // A walker stops at the first child that's too small, and the one with no count comes last.
      steps -= (alive & edges.too_small & lanes_where(k => count[k] > 0)).count_ones()
      alive &= ~(edges.too_small | edges.too_large)
    }

    var low_word = lowest_word
    loop {
      window = work.window(digit_bits, low_word, top_word, unread)
      shared = row(k => u32((window.unshared[k] | blind[k]).leading_zeros()))
      digits = row(k => min(shared[k] / u32(digit_bits), u32(digits_read)))
      bits = row(k => digits[k] * u32(digit_bits))
      blanks = shape.blanks << (32 - word_bits(digit_bits))
      read = row(k => shifted_down(window.lower[k] ^ blanks, 32 - bits[k]))
      alive &= @use_places(digit_bits, digits_read, read, digits, edit work)
      unread = row(k => unread[k] - bits[k])
      if alive & lanes_where(k => shared[k] >= (digits_read + 1) * digit_bits) == 0 { break }
      low_word = max(low_word - 1, 0)
    }

    solved = alive & lanes_where(k => unread[k] == 0)
    if solved != 0 {
      hint.cold_path()
      for k in 0..lanes {
        if (solved >> k) & 1 == 0 { continue }
        parent = parents.parent + children.parents[k]
        sum = List.filled_by(shape.sum_words, word => {
          if word < live { work.lower[word][k] } else { parents.columns[sum_start + word][parent] }
        })

        found.push(shape.digits(sum))
      }
    }

    new_places = row(k => (unread[k] <<% left_over_bits) | left_over[k])
    undecided.push_lanes(alive & ~solved, (word, order) => {
      if word == 0 {
        pick(new_places, order)
      } else if word < sum_start {
        pick(work.counters[word - 1], order)
      } else if word < sum_start + live {
        pick(work.lower[word - sum_start], order)
      } else {
        pick(inherited(parents, children, word), order)
      }
    })

    parents.advance()
  }

  steps
}

// One word of each child's parent.
inline fn inherited(parents: Batch, children: Children, word: Size) -> Row {
  pick(load(parents.columns[word], parents.parent), children.parents)
}

// Gives this rank the places that it's owed and the free ones that it takes. Returns that count.
inline fn Level.choose(
  self,
  shape: Layout,
  parents: Batch,
  children: Children,
  edit work: Workspace,
) -> Row {
  for word in 0..shape.counter_words {
    work.counters[word] = inherited(parents, children, 1 + word)
  }

  Counter { word, shift } = @counter
  (guard, before) = (shape.guard(), work.counters[word])
  count = row(k => guard - ((before[k] >> shift) & (2 * guard - 1)) + children.taken[k])
  work.counters[word] = row(k => before[k] + (count[k] << shift))
  with_free = work.counters[0]
  work.counters[0] = row(k => with_free[k] - children.taken[k])
  count
}

// Works out both bounds, from the parents' lower sums.
inline fn Level.add_up(
  self,
  shape: Layout,
  digit_bits: Int,
  live: Size,
  blocks: Size,
  parents: Batch,
  children: Children,
  count: Row,
  left_over: Row,
  edit work: Workspace,
) {
  top = word_bits(digit_bits)
  var lower_carry = row(_ => 0), upper_carry = row(_ => 0)
  for word in 0..live {
    before = inherited(parents, children, shape.sum_start() + word)
    gain = look_up(shape.multiples_of(@rank, word, blocks), count)
    lower = add(shape, digit_bits, before, gain, edit lower_carry)
    spread = look_up(shape.multiples_of(@rank + 1, word, blocks), left_over)
    upper = row(k => lower[k] + spread[k] + upper_carry[k])
    upper_carry = row(k => upper[k] >> top)
    work.lower[word] = lower
    work.unshared[word] = row(k => lower[k] ^ upper[k])
  }
}

// Adds plain digits to raised ones. A digit that carries comes out plain, and is raised again.
inline fn add(shape: Layout, digit_bits: Int, raised: Row, plain: Words, edit carry: Row) -> Row {
  top = word_bits(digit_bits)
  all = (u32(1) << top) - 1
  carry_bits = (all / ((u32(1) << digit_bits) - 1)) << digit_bits
  sum = row(k => (raised[k] & all) + plain[k] + carry[k])
  carries = row(k => (raised[k] ^ plain[k] ^ sum[k]) & carry_bits)
  carry = row(k => sum[k] >> top)
  row(k => (sum[k] & all) + ((carries[k] - (carries[k] >> digit_bits)) & shape.gaps))
}

// The lanes whose bounds aren't both numbers of the right length.
data Edges { too_small: u16, too_large: u16, across: u16 }

inline fn Level.compare_with_edges(
  self,
  shape: Layout,
  digit_bits: Int,
  left_over: Row,
  work: Workspace,
) -> Edges {
  var lower_is = Outside {}, upper_is = Outside {}, carry = row(_ => 0)
  for word in 0..shape.sum_words {
    spread = look_up(shape.multiples_of(@rank + 1, word, blocks_up_to(shape.length)), left_over)
    lower_is.compare(shape, word, work.lower[word])
    upper_is.compare(shape, word, add(shape, digit_bits, work.lower[word], spread, edit carry))
  }

  Edges {
    too_small: upper_is.below,
    too_large: lower_is.above,
    across: lower_is.below | upper_is.above,
  }
}

// The lanes whose words so far are below the first number's, or above the last number's.
type Outside { below: u16 = 0, above: u16 = 0 }

inline fn Outside.compare(edit self, shape: Layout, word: Size, sum: Row) {
  (first, last) = (shape.first_number[word], shape.last_number[word])
  @below = lanes_where(k => sum[k] < first) | (@below & lanes_where(k => sum[k] == first))
  @above = lanes_where(k => sum[k] > last) | (@above & lanes_where(k => sum[k] == last))
}

// The highest 32 of each lane's unread bits.
data Window { lower: Row, unshared: Row }

// Each lane's highest unread digit is in one of the words from `low_word` to `top_word`.
inline fn Workspace.window(
  self,
  digit_bits: Int,
  low_word: Size,
  top_word: Size,
  unread: Row,
) -> Window {
  size = u32(word_bits(digit_bits))

  // Nothing is shared below the lowest word.
  var below = Window {
    lower: row(_ => 0),
    unshared: row(_ => (u32(1) << word_bits(digit_bits)) - 1),
  }

  if low_word > 0 { below = @word(low_word - 1) }
  var high = @word(low_word), bits = row(k => unread[k] - u32(low_word) * size)
  for word in low_word + 1..=top_word {
    next = @word(word)
    below.lower = row(k => if bits[k] > size { high.lower[k] } else { below.lower[k] })
    below.unshared = row(k => if bits[k] > size { high.unshared[k] } else { below.unshared[k] })
    high.lower = row(k => if bits[k] > size { next.lower[k] } else { high.lower[k] })
    high.unshared = row(k => if bits[k] > size { next.unshared[k] } else { high.unshared[k] })
    bits = row(k => if bits[k] > size { bits[k] - size } else { bits[k] })
  }

  Window {
    lower: row(k => joined(high.lower[k], below.lower[k], bits[k], size)),
    unshared: row(k => joined(high.unshared[k], below.unshared[k], bits[k], size)),
  }
}

inline fn Workspace.word(self, at: Size) -> Window {
  Window { lower: @lower[at], unshared: @unshared[at] }
}

// The low `bits` of `high`, followed by as much as fits of a word of `size` bits.
inline fn joined(high: u32, below: u32, bits: u32, size: u32) -> u32 {
  shifted_up(high, 32 - bits) | shifted_down(below <<% Int(32 - size), bits)
}

inline fn shifted_up(word: u32, bits: u32) -> u32 {
  if bits < 32 { word <<% Int(bits) } else { 0 }
}

inline fn shifted_down(word: u32, bits: u32) -> u32 {
  if bits < 32 { word >> Int(bits) } else { 0 }
}

// Gives each digit that was read a place, and returns the lanes in which there was one for each.
// The counters of a word are added to together, modulo 2^32.
inline fn Level.use_places(
  self,
  digit_bits: Int,
  digits_read: Int,
  read: Row,
  digits: Row,
  edit work: Workspace,
) -> u16 {
  blocks = blocks_up_to((1 << digit_bits) - 1)
  with_free = work.counters[0]
  work.counters[0] = row(k => with_free[k] -% digits[k])

  var overdrawn = row(_ => 0)
  for word, guards in @guards {
    table = @readings[word * blocks..word * blocks + blocks]
    var counters = work.counters[word]
    for at in 0..digits_read {
      digit = row(k => (read[k] >> (at * digit_bits)) % (u32(1) << digit_bits))
      change = look_up(table, digit)
      counters = row(k => counters[k] +% change[k])
    }

    work.counters[word] = counters
    overdrawn = row(k => overdrawn[k] | (guards & ~counters[k]))
  }

  lanes_where(k => overdrawn[k] == 0)
}
