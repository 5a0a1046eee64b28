// Chooses one rank's count for a batch of branches, and examines the children 16 at a time. Each
// gets the verdict that a walker would give it, for the reasons in walker.stet.
part proofs/stage

import big { Integer }
import masks { Lane16 }
import ./batch { Batch }
import ./brackets { Most }
import ./choices
import ./fields { field }
import ./layout { Counter, Kept, Layout, left_over_bits }
import ./numbers { digit_at }
import ./puzzle { Digits }
import ./raised { gap, is_raised, is_word_of }
import ./ranking
import ./reader { Reader, Span }
import ./rows { greatest, has_lane, lanes, row, row_of }
import ./wave { Children, Count, has_bracket, may_start, wave_rows }
import ./word { Word, in_bits, in_digits, word_bits, word_of }

// What a sweep needs in order to choose one rank's count.
pub type Stage { pub readonly rank: Size, counter: Counter, reader: Reader }

pub spec fn Stage.is_for(self, shape: Layout, rank: Int) -> Bool {
  @rank == rank
    and @counter.word == (rank + 1) / shape.slots_per_word()
    and @counter.shift == (rank + 1) % shape.slots_per_word() * shape.counter_bits
    and @reader.is_for(shape)
    and @reader.rank == rank
}

pub fn Stage.new(shape: Layout, rank: Size) -> Stage {
  proved require rank < shape.base - 1
  claim result.is_for(shape, rank)

  Stage { rank, counter: shape.counter_of(rank), reader: Reader(shape, rank) }
}

// Examines the children of `parents` until they run out, `undecided` is full, or it has taken
// `max_steps`. Returns the steps.
pub fn Stage.expand(
  self,
  shape: Layout,
  edit scratch: [Children],
  edit parents: Batch,
  edit undecided: Batch,
  edit found: List<Digits>,
  max_steps: Int,
) -> Size {
  proved require @can_expand(shape, parents, undecided) and max_steps > 0
  claim result <= max_steps
  claim @can_expand(shape, parents, undecided)

  // No solution is dropped.
  claim every number: Digits {
    if @covers(shape, old parents, old undecided, old found, number) {
      @covers(shape, parents, undecided, found, number)
    }
  }

  bits = word_bits(shape.digit_bits)
  span = Span { low: (parents.least_unread - 1) / bits, top: (parents.most_unread - 1) / bits }

  // A branch that has shared a digit lies within the edges, and only its *live* words can change.
  is_near_edge = parents.most_unread >= shape.length * shape.digit_bits
  live = if is_near_edge { shape.sum_words } else { span.top + 1 }

  var steps: Size = 0
  while parents.has_children() and not undecided.is_full() and steps < max_steps {
    (children, most) = @choose(shape, max_steps - steps, edit parents, edit scratch)
    edit wave = scratch[..children.ceil_div(lanes)]
    steps += children - @examine(shape, parents, most, span, live, is_near_edge, edit wave)
    @keep(shape, wave, parents, live, edit undecided, edit found)
  }

  steps
}

pub spec fn Stage.can_expand(self, shape: Layout, parents: Batch, undecided: Batch) -> Bool {
  @is_for(shape, @rank)
    and parents.fits(shape)
    and (parents.has_children() or parents.size == 0)
    and undecided.fits(shape)
    and not undecided.has_children()
}

pub spec fn Stage.covers(
  self,
  shape: Layout,
  parents: Batch,
  undecided: Batch,
  found: [Digits],
  number: Digits,
) -> Bool {
  parents.covers(shape, number, @rank)
    or undecided.covers(shape, number, @rank + 1)
    or found.has(number)
}

// The choices of digit counts in the children that the first `size` parents have yet to hand out.
pub spec fn Stage.choices_ahead(self, shape: Layout, parents: Batch, size: Int) -> Int {
  decreases size
  claim result >= 0

  if not (0 < size <= parents.size
      and parents.fits(shape)
      and @counter.word < parents.counters.size) {
    return 0
  }

  at = size - 1
  owed = (0 -% (parents.counters[@counter.word][at] >> @counter.shift)) & (shape.guard() - 1)
  unowed = parents.places[at] % (1 << left_over_bits) - owed
  (first, last) = parents.children_ahead(shape, at)
  @choices_ahead(shape, parents, at)
    + choices.ways_between(unowed - last, unowed - first, shape.base - @rank - 1)
}

// Counts the choices that this rank's batch has yet to settle.
pub fn Stage.choices_left(self, shape: Layout, parents: Batch, table: choices.Table) -> Integer {
  proved require @is_for(shape, @rank) and parents.fits(shape)
  claim result.value() == @choices_ahead(shape, parents, parents.size)
  claim (result.value() == 0) == (parents.size == 0)

  var total = Integer.from_int(0)
  for at in 0..parents.size {
    invariant total.value() == @choices_ahead(shape, parents, at)
    invariant at <= parents.next_parent() or total.value() > 0

    (first, last) = parents.children_ahead(shape, at)
    if first > last { continue }

    // A child leaves over the places that this rank isn't owed, less the free ones that it takes.
    owed = (0 -% (parents.counters[@counter.word][at] >> @counter.shift)) & (shape.guard() - 1)
    unowed: Int = parents.places[at] % (1 << left_over_bits) - owed
    total = total.add(table.between(unowed - last, unowed - first, shape.base - @rank - 1))
  }

  total
}

// Gives each child its verdict. Returns how many of them a walker wouldn't have examined.
inline fn Stage.examine(
  self,
  shape: Layout,
  parents: Batch,
  most: Most,
  span: Span,
  live: Size,
  is_near_edge: Bool,
  edit wave: [Children],
) -> Size {
  proved require @is_for(shape, @rank)
    and parents.fits(shape)
    and is_planned(shape, parents, span, live, is_near_edge)
  claim every number: Digits {
    if has_chosen(shape, @rank, parents, most, old wave, number) {
      has_judged(shape, @rank, parents, live, wave, number)
    }
  }

  brackets.add_up(shape, @rank, parents.sums[..live], most, edit wave)
  spec added = wave
  skipped = if is_near_edge { brackets.compare_with_edges(shape, @rank, edit wave) } else { 0 }
  spec compared = wave
  @reader.read(shape, parents.counters, span, edit wave)
  prove every number: Digits {
    every at in 0..wave.size {
      every k in 0..lanes {
        if is_chosen(shape, @rank, parents, most, (old wave)[at], k, number) {
          is_judged(shape, @rank, parents, live, wave[at], k, number)
        }
      }
    }
  } by {
    passes = Passes {
      chosen: (old wave)[at],
      added: added[at],
      compared: compared[at],
      read: wave[at],
    }

    child_survives(self, shape, parents, most, span, live, is_near_edge, passes, k, number)
  }

  skipped
}

// Adds the undecided children to their batch, and the solutions to `found`.
inline fn Stage.keep(
  self,
  shape: Layout,
  wave: [Children],
  parents: Batch,
  live: Size,
  edit undecided: Batch,
  edit found: List<Digits>,
) {
  proved require parents.fits(shape) and undecided.fits(shape) and not undecided.has_children()
  claim undecided.fits(shape) and not undecided.has_children()
  claim every number: Digits {
    if has_judged(shape, @rank, parents, live, wave, number)
        or (old undecided).covers(shape, number, @rank + 1)
        or (old found).has(number) {
      undecided.covers(shape, number, @rank + 1) or found.has(number)
    }
  }

  has_solution = undecided.keep(wave, parents, live)

  if has_solution { found.append(solutions(shape, wave, parents, live)) }
}

// Starts a wave with up to `max_children` of the next children, and returns how many it has. Each
// gives this rank the places that it's owed, and the free ones that it takes.
simd fn Stage.choose(
  self,
  shape: Layout,
  max_children: Int,
  edit parents: Batch,
  edit wave: [Children],
) -> (Size, Most) {
  proved require @is_for(shape, @rank) and parents.fits(shape) and parents.has_children()
  proved require max_children > 0
  claim parents.goes_on_from(old parents) and 0 < result.0 <= min(max_children, wave_rows * lanes)
  claim result.0.ceil_div(lanes) <= wave.size and every number: Digits {
    if (old parents).covers(shape, number, @rank) {
      parents.covers(shape, number, @rank)
        or has_chosen(shape, @rank, parents, result.1, wave[..result.0.ceil_div(lanes)], number)
    }
  }

  Counter { word, shift } = @counter
  guard = shape.guard()
  spec first = parents.next_child
  size = min(min(parents.children_left(), max_children), wave_rows * lanes)
  stop = parents.next_child + size
  var most_count = row(_ => 0), most_left_over = row(_ => 0)
  edit used = wave[..size.ceil_div(lanes)]
  for at, edit children in used {
    invariant parents.goes_on_from(old parents)
      and parents.next_child == min(first + at * lanes, stop)
    invariant every done in 0..at { is_row(old parents, stop, used[done], done) }

    parents.next_children(stop, edit children)
  }

  for at, edit children in used {
    invariant every other in 0..used.size { is_row(old parents, stop, used[other], other) }
    invariant every done in 0..at {
      every k in 0..lanes {
        @is_counted(shape, parents, used[done], k)
          and used[done].count[k] <= most_count[k]
          and used[done].left_over[k] <= most_left_over[k]
      }
    }

    (places, counters) =
      (children.inherit(parents.places), children.inherit(parents.counters[word]))

    // This rank's counter is minus what it's owed, modulo its guard bit.
    count = row_of<Count>(0, k => (children.taken[k] -% (counters[k] >> shift)) & (guard - 1))
    left_over = row(k => places[k] % (1 << left_over_bits) - count[k])
    children.count = count
    children.left_over = left_over
    children.unread = row(k => places[k] >> left_over_bits)
    most_count = row(k => max(most_count[k], count[k]))
    most_left_over = row(k => max(most_left_over[k], left_over[k]))
  }

  most = Most { count: greatest(most_count), left_over: greatest(most_left_over) }
  prove every number: Digits {
    if (old parents).covers(shape, number, @rank) {
      parents.covers(shape, number, @rank) or has_chosen(shape, @rank, parents, most, used, number)
    }
  } by {
    child_is_chosen(self, shape, old parents, parents, most, used, number)
  }

  (size, most)
}

// The children that have found a place for every one of their digits.
fn solutions(shape: Layout, wave: [Children], parents: Batch, live: Size) -> List<Digits> {
  proved require parents.fits(shape)
  claim every children in wave { is_listed(shape, parents, live, children, lanes, result) }

  var found = List<Digits>()
  for at, children in wave {
    for k in 0..lanes {
      invariant every done in 0..at { is_listed(shape, parents, live, wave[done], lanes, found) }
      invariant is_listed(shape, parents, live, children, k, found)

      if (children.alive >> k) & 1 == 0 or children.unread[k] > 0 { continue }

      parent = children.first_parent + children.parents[k] % lanes
      sum = List<Word>.filled_by(shape.sum_words, word => if word < live {
        children.bracket[word].lower[k]
      } else {
        parents.sums[word][parent]
      })

      prove sum == parents.child(children, k, live).sum

      found.push(shape.digits(sum))
    }
  }

  found
}
