// Chooses one rank's count for a batch of branches, and examines the children 16 at a time. Each
// gets the verdict that a walker would give it, for the reasons in walker.stet.
import ./batch { Batch }
import ./bounds { Most }
import ./layout { Counter, Layout, left_over_bits, word_bits }
import ./puzzle { Digits }
import ./reader { Reader, Span }
import ./rows { greatest, lanes, row, row_of }
import ./wave { Children, Count, wave_rows }

pub type Level { rank: Size, counter: Counter, reader: Reader }

pub fn Level.new(shape: Layout, rank: Size) -> Level {
  Level { rank, counter: shape.counter_of(rank), reader: Reader(shape, rank) }
}

// Examines the children of `parents` until they run out or `undecided` is full. Returns the steps.
pub fn Level.expand(
  self,
  shape: Layout,
  edit scratch: [Children],
  edit parents: Batch,
  edit undecided: Batch,
  edit found: List<Digits>,
) -> Size {
  bits = word_bits(shape.digit_bits)
  span = Span { low: (parents.least_unread - 1) / bits, top: (parents.most_unread - 1) / bits }

  // A branch that has shared a digit lies within the edges, and only its *live* words can change.
  is_near_edge = parents.most_unread == shape.length * shape.digit_bits
  live = if is_near_edge { shape.sum_words } else { span.top + 1 }

  var steps: Size = 0
  while parents.has_children() and not undecided.is_full() {
    (children, most) = @choose(shape, edit parents, edit scratch)
    edit wave = scratch[..children.ceil_div(lanes)]
    steps += children
    bounds.add_up(shape, @rank, parents.sums[..live], most, edit wave)
    if is_near_edge { steps -= bounds.compare_with_edges(shape, @rank, edit wave) }
    @reader.read(shape, parents.counters, span, edit wave)
    has_solution = undecided.keep(wave, parents, live)
    if has_solution { found.append(solutions(shape, wave, parents, live)) }
  }

  steps
}

// Starts a wave with the next children, and returns how many it has. Each gives this rank the
// places that it's owed, and the free ones that it takes.
simd fn Level.choose(
  self,
  shape: Layout,
  edit parents: Batch,
  edit wave: [Children],
) -> (Size, Most) {
  Counter { word, shift } = @counter
  guard = shape.guard()
  size = min(parents.children_left(), wave_rows * lanes)
  var most_count = row(_ => 0), most_left_over = row(_ => 0)
  edit used = wave[..size.ceil_div(lanes)]
  for edit children in used { parents.next_children(edit children) }
  for edit children in used {
    (places, counters) =
      (children.inherit(parents.places), children.inherit(parents.counters[word]))

    // This rank's counter is minus what it's owed, modulo its guard bit.
    count = row_of<Count>(0, k => (children.taken[k] -% (counters[k] >> shift)) & (guard - 1))
    left_over = row(k => places[k] % (1 << left_over_bits) - count[k])
    children.count = count
    children.left_over = left_over
    children.unread = row(k => places[k] >> left_over_bits)
    most_count = row(k => max(most_count[k], count[k]))
    most_left_over = row(k => max(most_left_over[k], left_over[k]))
  }

  (size, Most { count: greatest(most_count), left_over: greatest(most_left_over) })
}

// The children that have found a place for every one of their digits.
fn solutions(shape: Layout, wave: [Children], parents: Batch, live: Size) -> List<Digits> {
  var found = List<Digits>()
  for children in wave {
    for k in 0..lanes {
      if (children.alive >> k) & 1 == 0 or children.unread[k] > 0 { continue }

      var sum = parents.sums.map(column => column[children.first_parent + children.parents[k]])
      for word in 0..live { sum[word] = children.bounds[word].lower[k] }
      found.push(shape.digits(sum))
    }
  }

  found
}
