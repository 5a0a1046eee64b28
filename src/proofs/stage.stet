// Why the child that a solution is in comes through every pass of a wave.
part of stage

spec fn is_planned(
  shape: Layout,
  parents: Batch,
  span: Span,
  live: Int,
  is_near_edge: Bool,
) -> Bool {
  span.low == word_of(parents.least_unread, shape.digit_bits)
    and span.top == word_of(parents.most_unread, shape.digit_bits)
    and is_near_edge == (parents.most_unread >= in_bits(shape.length, shape.digit_bits))
    and live == if is_near_edge { shape.sum_words } else { span.top + 1 }
}

// It's this row of the children that the batch has left before `stop`.
spec fn is_row(parents: Batch, stop: Int, children: Children, index: Int) -> Bool {
  first = parents.next_child + index * lanes
  parents.is_listed(children, first, min(first + lanes, stop))
}

spec fn Stage.is_counted(
  self,
  shape: Layout,
  parents: Batch,
  children: Children,
  k: Lane16,
) -> Bool {
  places = parents.places[children.parent(k)]
  @counter.word < parents.counters.size
    and children.count[k]
      == (
        children.taken[k] -% (parents.counters[@counter.word][children.parent(k)] >> @counter.shift)
      ) & (shape.guard() - 1)
    and children.left_over[k] == places % (1 << left_over_bits) - children.count[k]
    and children.unread[k] == places / (1 << left_over_bits)
}

// Lane `k` has the child that the number is in, and it's about to be examined.
spec fn is_chosen(
  shape: Layout,
  rank: Int,
  parents: Batch,
  most: Most,
  children: Children,
  k: Lane16,
  number: [Size],
) -> Bool {
  opaque
  parent = parents.branch(children.parent(k))
  shape.leads_to(parent, number, rank)
    and children.has_count(shape, k, number, rank)
    and children.taken[k] == shape.taken(number, rank, shape.unread(parent))
    and children.unread[k] == in_bits(shape.unread(parent), shape.digit_bits)
    and parents.least_unread <= children.unread[k] <= parents.most_unread
    and children.count[k] <= most.count
    and children.left_over[k] <= most.left_over
}

spec fn has_chosen(
  shape: Layout,
  rank: Int,
  parents: Batch,
  most: Most,
  wave: [Children],
  number: [Size],
) -> Bool {
  any at in 0..wave.size {
    any k in 0..lanes { is_chosen(shape, rank, parents, most, wave[at], k, number) }
  }
}

// It has been examined, and is either the number itself or its next branch.
spec fn is_judged(
  shape: Layout,
  rank: Int,
  parents: Batch,
  live: Int,
  children: Children,
  k: Lane16,
  number: [Size],
) -> Bool {
  child = parents.child(children, k, live)
  (children.is_undecided(k) and shape.leads_to(child, number, rank + 1))
    or (children.is_solved(k) and shape.is_solved(child.sum, number))
}

spec fn has_judged(
  shape: Layout,
  rank: Int,
  parents: Batch,
  live: Int,
  wave: [Children],
  number: [Size],
) -> Bool {
  any at in 0..wave.size {
    any k in 0..lanes { is_judged(shape, rank, parents, live, wave[at], k, number) }
  }
}

// `found` has the solutions in the first `count` lanes.
spec fn is_listed(
  shape: Layout,
  parents: Batch,
  live: Int,
  children: Children,
  count: Int,
  found: [Digits],
) -> Bool {
  every k in 0..min(count, lanes) {
    every number: Digits {
      if children.is_solved(k) and shape.is_solved(parents.child(children, k, live).sum, number) {
        found.has(number)
      }
    }
  }
}

proof fn count_is_own(
  stage: Stage,
  shape: Layout,
  parents: Batch,
  most: Most,
  children: Children,
  k: Lane16,
  number: [Size],
) {
  spec parent = parents.branch(children.parent(k))
  spec unread = shape.unread(parent)

  require stage.is_for(shape, stage.rank),
    shape.leads_to(parent, number, stage.rank),
    has_lane(children.alive, k)
  require children.taken[k] == shape.taken(number, stage.rank, unread),
    stage.is_counted(shape, parents, children, k)
  require parents.least_unread <= children.unread[k] <= parents.most_unread
  require children.count[k] <= most.count, children.left_over[k] <= most.left_over

  claim is_chosen(shape, stage.rank, parents, most, children, k, number)

  counters = parents.counters[stage.counter.word][children.parent(k)]
  at = (stage.rank + 1) % shape.slots_per_word()
  unfold shape.leads_to(parent, number, stage.rank)
  unfold parents.branch(children.parent(k))
  prove parent.counters[stage.counter.word] == counters
  prove shape.has_counters(counters, stage.counter.word, number, stage.rank, unread)
  unfold shape.has_counters(counters, stage.counter.word, number, stage.rank, unread)
  layout.read_digits_fit(shape, number, unread, stage.rank)
  prove shape.slot(stage.counter.word, at) == stage.rank + 1
  prove field(counters, shape.counter_bits, at)
    == shape.guard() + shape.spare(number, stage.rank, unread, stage.rank + 1)
  fields.less_counter(
    children.taken[k],
    counters,
    shape.counter_bits,
    at,
    shape.ranking.uses(number, stage.rank),
  )
  prove children.count[k] == shape.ranking.uses(number, stage.rank)
  unfold is_chosen(shape, stage.rank, parents, most, children, k, number)
}

proof fn child_is_chosen(
  stage: Stage,
  shape: Layout,
  before: Batch,
  after: Batch,
  most: Most,
  wave: [Children],
  number: [Size],
) {
  require stage.is_for(shape, stage.rank),
    before.has_children(),
    before.covers(shape, number, stage.rank)
  require after.goes_on_from(before),
    after.next_child <= min(before.next_child + wave.size * lanes, before.end_child)
  require every index, children in wave {
    is_row(before, after.next_child, children, index) and every k in 0..lanes {
      stage.is_counted(shape, after, children, k)
        and children.count[k] <= most.count
        and children.left_over[k] <= most.left_over
    }
  }

  claim after.covers(shape, number, stage.rank)
    or has_chosen(shape, stage.rank, after, most, wave, number)

  batch.same_branches(before, after)
  prove every at in 0..before.size {
    child = before.child_of(shape, at, number, stage.rank)
    if before.is_parent(shape, at, number, stage.rank)
        and before.next_child <= child < before.end_child {
      after.covers(shape, number, stage.rank)
        or has_chosen(shape, stage.rank, after, most, wave, number)
    }
  } by {
    child = before.child_of(shape, at, number, stage.rank)
    if child >= after.next_child {
      prove after.is_parent(shape, at, number, stage.rank)
    } else {
      (index, k) = ((child - before.next_child) / lanes, (child - before.next_child) % lanes)
      prove is_row(before, after.next_child, wave[index], index)
        and child == before.next_child + index * lanes + k
      count_is_own(stage, shape, after, most, wave[index], k, number)
    }
  }
}

// One row, after each pass.
spec data Passes { chosen: Children, added: Children, compared: Children, read: Children }

// The words that aren't live are the parent's, since the digits that it shared can't change.
proof fn word_is_inherited(
  shape: Layout,
  word: u32,
  index: Int,
  number: [Size],
  rank: Int,
  unread: Int,
) {
  spec first = index * shape.packing.digits_per_word

  require shape.ranking.solves(number),
    0 <= rank < shape.base - 1,
    0 <= unread < shape.length,
    unread <= first
  require shape.ranking.may_read(number, rank, unread),
    is_raised(shape.packing, word, shape.ranking.lower(number, rank), index)

  claim is_raised(shape.packing, word, shape.ranking.lower(number, rank + 1), index)

  ranking.child_may_read(shape.ranking, number, rank, unread)
  unfold is_word_of(
    shape.packing,
    word,
    shape.ranking.lower(number, rank),
    index,
    gap(shape.packing),
  )
  prove every at in 0..shape.packing.digits_per_word {
    digit_at(shape.ranking.lower(number, rank), shape.base, first + at)
      == digit_at(shape.ranking.lower(number, rank + 1), shape.base, first + at)
  } by {
    ranking.keeps_digit(shape.ranking, number, rank + 1, unread, first + at)
  }
}

// Once every digit is shared, the lower sum is the solution's own.
proof fn sum_is_solved(shape: Layout, sum: [Word], number: [Size], depth: Int) {
  spec lower = shape.ranking.lower(number, depth)

  require shape.ranking.solves(number),
    0 <= depth < shape.base,
    shape.ranking.agrees(number, depth, 0)
  require layout.are_raised(shape.packing, sum, lower)

  claim shape.is_solved(sum, number)

  ranking.sums_meet(shape.ranking, number, depth)
}

proof fn child_is_kept(
  shape: Layout,
  rank: Int,
  parents: Batch,
  live: Int,
  children: Children,
  k: Lane16,
  number: [Size],
) {
  spec parent = parents.branch(children.parent(k))

  require parents.fits(shape),
    shape.leads_to(parent, number, rank),
    children.has_count(shape, k, number, rank)
  require reader.has_read(shape, children, k, number, rank + 1),
    has_bracket(shape, children.bracket, k, number, rank + 1, live)
  require live >= shape.sum_words
    or shape.unread(parent) <= min(live * shape.packing.digits_per_word, shape.length - 1)

  claim is_judged(shape, rank, parents, live, children, k, number)

  child = parents.child(children, k, live)
  unread = in_digits(children.unread[k], shape.digit_bits)
  unfold parents.child(children, k, live)
  prove every index, word in child.sum {
    is_raised(shape.packing, word, shape.ranking.lower(number, rank + 1), index)
  } by {
    if index < live {} else {
      word_is_inherited(shape, word, index, number, rank, shape.unread(parent))
    }
  }

  if unread == 0 {
    sum_is_solved(shape, child.sum, number, rank + 1)
  } else {
    prove children.left_over[k] < 128 and children.unread[k] < 1024
    prove child.places == (children.unread[k] << left_over_bits) + children.left_over[k]
    prove shape.leads_to(child, number, rank + 1)
  }
}

proof fn child_survives(
  stage: Stage,
  shape: Layout,
  parents: Batch,
  most: Most,
  span: Span,
  live: Size,
  is_near_edge: Bool,
  passes: Passes,
  k: Lane16,
  number: [Size],
) {
  spec rank = stage.rank

  require stage.is_for(shape, rank),
    parents.fits(shape),
    is_planned(shape, parents, span, live, is_near_edge),
    live <= shape.sum_words
  require is_chosen(shape, rank, parents, most, passes.chosen, k, number)
  require brackets.is_added_up(shape, rank, parents.sums[..live], most, passes.chosen, passes.added)
  require if is_near_edge {
    brackets.is_compared(shape, rank, passes.added, passes.compared)
  } else {
    identical(passes.added, passes.compared)
  }

  require stage.reader.is_read(shape, parents.counters, span, passes.compared, passes.read)

  claim is_judged(shape, rank, parents, live, passes.read, k, number)

  at = passes.chosen.parent(k)
  unread = shape.unread(parents.branch(at))
  unfold is_chosen(shape, rank, parents, most, passes.chosen, k, number)
  unfold shape.leads_to(parents.branch(at), number, rank)
  prove parents.branch(at).sum == parents.sums.map(column => column[at])
      and parents.branch(at).counters == parents.counters.map(column => column[at]) by {
    unfold parents.branch(at)
  }

  prove brackets.can_add_up(shape, rank, parents.sums[..live], most, passes.chosen, k, number)
  unfold brackets.is_added_up(shape, rank, parents.sums[..live], most, passes.chosen, passes.added)
  prove has_bracket(shape, passes.added.bracket, k, number, rank + 1, live)
  ranking.child_may_read(shape.ranking, number, rank, unread)
  if is_near_edge {
    prove brackets.can_compare(shape, rank, passes.added, k, number)
    unfold brackets.is_compared(shape, rank, passes.added, passes.compared)
  }

  prove passes.compared.has_count(shape, k, number, rank) and passes.compared.parent(k) == at
  prove has_bracket(shape, passes.compared.bracket, k, number, rank + 1, live)
  prove may_start(shape, passes.compared.bracket, k, number, rank + 1, unread)
  prove unread <= live * shape.packing.digits_per_word
    and in_digits(passes.compared.unread[k], shape.digit_bits) == unread
  reader.bracket_is_readable(shape, passes.compared.bracket, k, number, rank + 1, live, unread)
  prove reader.is_in_span(passes.compared.unread[k], shape.digit_bits, span.low, span.top)
  prove reader.inherits(shape, parents.counters, passes.compared, k, number, rank, unread)
  prove stage.reader.can_read(shape, parents.counters, span, passes.compared, k, number) by {
    unfold stage.reader.can_read(shape, parents.counters, span, passes.compared, k, number)
  }

  unfold stage.reader.is_read(shape, parents.counters, span, passes.compared, passes.read)
  child_is_kept(shape, rank, parents, live, passes.read, k, number)
}
