// Why a walker loses no solution. Its tallies are right for every branch, and its bracket and
// digits are right for each solution that it has yet to reach.
part of walker

spec fn Walker.count(self, rank: Int) -> Int {
  if 0 <= rank < @levels.size { @levels[rank].count } else { 0 }
}

// `spare` has what the digits from position `unread` up leave of each count.
spec fn Walker.has_spare(self, plan: Plan, unread: Int) -> Bool {
  0 <= unread <= @digits.size and every rank in 0..@spare.size {
    @spare[rank] == @count(rank) - plan.ranking.uses(@digits[unread..], rank)
  }
}

spec fn Walker.is_tallied(self, plan: Plan) -> Bool {
  @digits.size == plan.length
    and @spare.size == plan.rank_of.size
    and @levels.size < plan.rank_of.size
    and @brackets.size == 2 * plan.words * (plan.rank_of.size - 1)
    and @has_spare(plan, @unread)
    and (every rank, level in @levels {
      @unread <= level.unread <= plan.length
        and level.least_count <= level.count
        and level.owed <= level.left_over
        and level.owed == plan.ranking.left(@digits[level.unread..], rank + 1)
    })
    and every later in 0..@levels.size {
      every rank in 0..later { @levels[later].unread <= @levels[rank].unread }
    }
}

// The digits from position `unread` up are the number's own, and its branch at this depth has them.
spec fn has_read(ranked: Ranking, digits: [Size], number: [Size], depth: Int, unread: Int) -> Bool {
  digits.size == number.size
    and 0 <= unread
    and ranked.may_read(number, depth, unread)
    and every at in unread..digits.size { digits[at] == number[number.size - 1 - at] }
}

// The number is a solution, and the first `depth` levels have its counts.
spec fn Walker.has_counts(self, plan: Plan, number: [Size], depth: Int) -> Bool {
  plan.ranking.solves(number)
    and 0 <= depth <= @levels.size
    and every rank in 0..depth { @levels[rank].count == plan.ranking.uses(number, rank) }
}

// The bracket of the child of the number's branch that leaves this many places over.
spec fn child_sums(ranked: Ranking, number: [Size], rank: Int, left_over: Int) -> Sums {
  upper = ranked.upper(number, rank)
  Sums { lower: upper, upper }.plus(given_up(ranked, rank, left_over))
}

// This level chooses among the children of the number's branch, and doesn't stop before its count.
spec fn Walker.is_on_path(self, plan: Plan, number: [Size], rank: Int) -> Bool {
  opaque
  if not (0 <= rank < @levels.size) { return false }
  level = @levels[rank]
  sums = child_sums(plan.ranking, number, rank, level.left_over)
  @has_counts(plan, number, rank)
    and level.count + level.left_over == plan.ranking.left(number, rank)
    and level.least_count <= plan.ranking.uses(number, rank)
    and are_held(plan.packing, pair_at(@brackets, plan.words, rank), sums)
    and has_read(plan.ranking, @digits, number, rank, level.unread)
}

// The number is in a branch that this level will try later.
spec fn Walker.comes_later(self, plan: Plan, number: [Size], rank: Int) -> Bool {
  0 <= rank < @levels.size
    and @is_on_path(plan, number, rank)
    and @levels[rank].least_count <= plan.ranking.uses(number, rank) < @levels[rank].count
}

spec fn Walker.is_later(self, plan: Plan, number: [Size]) -> Bool {
  any rank in 0..@levels.size { @comes_later(plan, number, rank) }
}

// The number is in the branch that's examined next.
spec fn Walker.is_at(self, plan: Plan, number: [Size]) -> Bool {
  rank = @levels.size - 1
  rank >= 0 and @is_on_path(plan, number, rank) and plan.ranking.uses(number, rank) == @count(rank)
}

// The upper sum of the branch that the walk is about to go down into.
spec fn Walker.parents_upper(self, plan: Plan) -> [u64] {
  end = 2 * plan.words * @levels.size
  if 0 <= end - plan.words <= end <= @brackets.size and @levels.size > 0 {
    @brackets[end - plan.words..end]
  } else {
    plan.greatest_sum
  }
}

// The number is in that branch, which leaves this many places over.
spec fn Walker.is_above(self, plan: Plan, number: [Size], places: Int) -> Bool {
  depth = @levels.size
  @has_counts(plan, number, depth)
    and places == plan.ranking.left(number, depth)
    and plan.packing.holds(@parents_upper(plan), plan.ranking.upper(number, depth))
    and has_read(plan.ranking, @digits, number, depth, @unread)
}

spec fn Walker.has_only_read(self, before: Walker) -> Bool {
  @levels == before.levels
    and @brackets == before.brackets
    and @found == before.found
    and @digits.size == before.digits.size
    and 0 <= @unread <= before.unread
    and every at in before.unread..@digits.size { @digits[at] == before.digits[at] }
}

// Nothing that the first `depth` levels rely on has changed.
spec fn Walker.keeps_levels(self, before: Walker, plan: Plan, depth: Int) -> Bool {
  end = 2 * plan.words * depth
  0 <= depth <= min(@levels.size, before.levels.size)
    and (every rank in 0..depth { @levels[rank] == before.levels[rank] })
    and @brackets.size == before.brackets.size
    and (end > @brackets.size or @brackets[..end] == before.brackets[..end])
    and @digits.size == before.digits.size
    and (depth == 0 or every at in max(before.levels[depth - 1].unread, 0)..@digits.size {
      @digits[at] == before.digits[at]
    })
}

proof fn stays_later(
  before: Walker,
  after: Walker,
  plan: Plan,
  depth: Int,
  number: [Size],
  rank: Int,
) {
  require before.is_tallied(plan), after.keeps_levels(before, plan, depth)
  require rank < depth, before.comes_later(plan, number, rank)
  claim after.comes_later(plan, number, rank)

  prove pair_at(after.brackets, plan.words, rank) == pair_at(before.brackets, plan.words, rank)
}

proof fn all_stay_later(before: Walker, after: Walker, plan: Plan, depth: Int) {
  require before.is_tallied(plan), after.keeps_levels(before, plan, depth)
  claim every number: Digits {
    every rank in 0..depth {
      if before.comes_later(plan, number, rank) { after.comes_later(plan, number, rank) }
    }
  } by {
    if before.comes_later(plan, number, rank) {
      stays_later(before, after, plan, depth, number, rank)
    }
  }
}

spec fn is_exactly(plan: Plan, words: [u64], sum: Int) -> Bool {
  plan.packing.is_packed(words)
    and plan.packing.value(words) == sum
    and plan.packing.holds(words, sum)
}

proof fn is_exact(plan: Plan, words: [u64], sum: Int) {
  require words.size == plan.words,
    plan.packing.holds(words, sum),
    0 <= sum < plan.ranking.ceiling()
  claim is_exactly(plan, words, sum)

  packed.held_exactly(plan.packing, words, sum)
}

proof fn edges_are_exact(plan: Plan) {
  claim is_exactly(plan, plan.first_number, plan.ranking.first())
  claim is_exactly(plan, plan.last_number, plan.ranking.last())

  ranking.sums_fit(plan.ranking, 0)
  is_exact(plan, plan.first_number, plan.ranking.first())
}

// These sums are the bracket of the number's branch, and it overlaps the numbers of its length.
spec fn is_bracket(plan: Plan, lower: [u64], upper: [u64], number: [Size], depth: Int) -> Bool {
  is_exactly(plan, lower, plan.ranking.lower(number, depth))
    and is_exactly(plan, upper, plan.ranking.upper(number, depth))
    and plan.ranking.lower(number, depth)
      <= min(plan.ranking.upper(number, depth), plan.ranking.last())
    and plan.ranking.upper(number, depth) >= plan.ranking.first()
}

spec fn is_long_enough(plan: Plan, upper: [u64]) -> Bool {
  plan.packing.is_packed(upper) and plan.packing.value(upper) >= plan.ranking.first()
}

proof fn branch_is_exact(walker: Walker, plan: Plan, number: [Size], lower: [u64], upper: [u64]) {
  spec depth = walker.levels.size

  require walker.is_ready(plan), walker.is_at(plan, number), lower.size == plan.words
  require upper.size == plan.words, pair_at(walker.brackets, plan.words, depth - 1) == lower + upper

  claim is_bracket(plan, lower, upper, number, depth)
  claim has_read(plan.ranking, walker.digits, number, depth, walker.unread)
  claim walker.has_counts(plan, number, depth)
  claim walker.levels[depth - 1].left_over == plan.ranking.left(number, depth)

  unfold walker.is_on_path(plan, number, depth - 1)
  ranking.left_splits(plan.ranking, number, depth - 1)
  ranking.fits_its_length(plan.ranking, number, depth)
  ranking.child_may_read(plan.ranking, number, depth - 1, walker.unread)
  is_exact(plan, lower, plan.ranking.lower(number, depth))
}

// A smaller count has a smaller upper sum, so if that one reaches the first number, so does this.
proof fn later_is_smaller(walker: Walker, plan: Plan, number: [Size], upper: [u64]) {
  spec rank = walker.levels.size - 1

  require walker.is_ready(plan), walker.comes_later(plan, number, rank)
  require pair_at(walker.brackets, plan.words, rank).size == 2 * plan.words
  require upper == pair_at(walker.brackets, plan.words, rank)[plan.words..]

  claim is_long_enough(plan, upper)

  ranked = plan.ranking
  left_over = walker.levels[rank].left_over
  step = ranked.gain(rank) - ranked.gain(rank + 1)
  ranking.left_splits(ranked, number, rank)
  ranking.fits_its_length(ranked, number, rank)
  ranking.fits_its_length(ranked, number, rank + 1)
  numbers.scaled(left_over, ranked.left(number, rank + 1), step)
  is_exact(plan, upper, child_sums(ranked, number, rank, left_over).upper)
}

proof fn first_is_tallied(ranked: Ranking, digits: [Size], at: Int) {
  require 0 <= at < digits.size
  claim every rank: Int {
    ranked.uses(digits[at..], rank)
      == ranked.uses(digits[at + 1..], rank) + Int(ranked.rank(digits[at]) == rank)
  }

  claim every rank: Int {
    ranked.left(digits[at..], rank)
      == ranked.left(digits[at + 1..], rank) + Int(ranked.rank(digits[at]) >= rank)
  }
}

// The walker keeps its digits with the units first, which doesn't change how many there are.
proof fn tallies_match(ranked: Ranking, digits: [Size], number: [Size], unread: Int, rank: Size) {
  spec read = number[..number.size - unread]

  require digits.size == number.size, 0 <= unread <= digits.size
  require every at in unread..digits.size { digits[at] == number[number.size - 1 - at] }
  decreases digits.size - unread

  claim ranked.uses(digits[unread..], rank) == ranked.uses(read, rank)
  claim ranked.left(digits[unread..], rank) == ranked.left(read, rank)

  if unread < digits.size { tallies_match(ranked, digits, number, unread + 1, rank) }
}

// The number's next digit is one more than those that have been read.
proof fn has_a_place(
  ranked: Ranking,
  digits: [Size],
  number: [Size],
  unread: Int,
  rank: Size,
  depth: Size,
) {
  spec read = number.size - unread

  require digits.size == number.size, 0 < unread <= digits.size, ranked.rank(number[read]) == rank
  require every at in unread..digits.size { digits[at] == number[number.size - 1 - at] }

  claim ranked.uses(digits[unread..], rank) < ranked.uses(number, rank)
  claim if rank >= depth {
    ranked.left(digits[unread..], depth) < ranked.left(number, depth)
  }

  tallies_match(ranked, digits, number, unread, rank)
  tallies_match(ranked, digits, number, unread, depth)
}

proof fn digit_is_tallied(before: Walker, after: Walker, plan: Plan, digit: Size) {
  spec rank = plan.ranking.rank(digit)

  require before.is_tallied(plan), after.has_only_read(before), after.unread == before.unread - 1
  require after.digits[after.unread] == digit, digit < plan.rank_of.size
  require after.spare == before.spare.with_item_at(rank, before.spare[rank] - 1)

  claim after.is_tallied(plan)
  claim plan.ranking.left(after.digits[after.unread..], after.levels.size)
    == plan.ranking.left(before.digits[before.unread..], after.levels.size)
      + Int(rank >= after.levels.size)

  first_is_tallied(plan.ranking, after.digits, after.unread)
  prove every at in before.unread..plan.length + 1 { after.digits[at..] == before.digits[at..] }
}

// A new level's counts leave out none that the shared digits allow.
proof fn goes_down(before: Walker, after: Walker, plan: Plan, number: [Size], places: Int) {
  spec rank = before.levels.size
  spec upper = before.parents_upper(plan)

  require before.is_tallied(plan),
    before.is_above(plan, number, places),
    after.digits == before.digits
  require after.levels.size == rank + 1, after.keeps_levels(before, plan, rank)
  require after.levels[rank].least_count == plan.ranking.uses(before.digits[before.unread..], rank)
  require after.levels[rank].left_over
    == plan.ranking.left(before.digits[before.unread..], rank + 1)
  require after.levels[rank].count == places - after.levels[rank].left_over
  require after.levels[rank].unread == before.unread
  require every sums: Sums {
    if are_held(plan.packing, upper + upper, sums) {
      are_held(
        plan.packing,
        pair_at(after.brackets, plan.words, rank),
        sums.plus(given_up(plan.ranking, rank, after.levels[rank].left_over)),
      )
    }
  }

  claim after.is_at(plan, number) or after.comes_later(plan, number, rank)

  read = number.size - before.unread
  tallies_match(plan.ranking, before.digits, number, before.unread, rank)
  tallies_match(plan.ranking, before.digits, number, before.unread, rank + 1)
  prove number == number[..read] + number[read..]
  ranking.left_splits(plan.ranking, number, rank)
  prove after.is_on_path(plan, number, rank)
}

// Lowering the last count by 1 doesn't pass the number's.
proof fn moves_on(before: Walker, after: Walker, plan: Plan, number: [Size]) {
  spec rank = before.levels.size - 1

  require before.comes_later(plan, number, rank), after.digits == before.digits
  require after.levels.size == rank + 1, after.keeps_levels(before, plan, rank)
  require after.levels[rank].count == before.levels[rank].count - 1
  require after.levels[rank].left_over == before.levels[rank].left_over + 1
  require after.levels[rank].least_count == before.levels[rank].least_count
  require after.levels[rank].unread == before.levels[rank].unread
  require every sums: Sums {
    if are_held(plan.packing, pair_at(before.brackets, plan.words, rank), sums) {
      are_held(
        plan.packing,
        pair_at(after.brackets, plan.words, rank),
        sums.plus(given_up(plan.ranking, rank, 1)),
      )
    }
  }

  claim after.is_at(plan, number) or after.comes_later(plan, number, rank)

  sums = child_sums(plan.ranking, number, rank, before.levels[rank].left_over)
  prove sums.plus(given_up(plan.ranking, rank, 1))
    == child_sums(plan.ranking, number, rank, after.levels[rank].left_over)
}
