// A depth-first walk through the choices of digit counts, one branch at each step.
//
// Every sum in a branch lies in its bracket. So the leading digits that the bracket's sums share
// are the leading digits of any solution there, and each of them uses up one place: one of its own
// if its count has been chosen, and otherwise one of those left over. If there's no place for one,
// the branch has no solution. If all the digits are shared and all have a place, they fill the
// places exactly, so they are a solution, and the branch's only one.
//
// A branch's bracket lies within its parent's, so it only reads on from where the parent stopped.
part proofs/walker

import big { Integer }
import ./choices
import ./numbers
import ./outcome { Steps }
import ./packed
import ./plan { Plan, Sums, are_held, given_up, pair_at, pair_is_held }
import ./puzzle { Digits }
import ./ranking { Ranking }
import ./rounds { Worker }

// The choice of one rank's count. Counts are tried from the largest down.
type Level {
  count: Int,
  least_count: Int,  // The last count that this walker has to try.
  left_over: Int,    // The places that this count leaves for the later ranks.
  owed: Int,         // How many of those the parent's shared digits use up.
  unread: Int,       // How many of the last digits the parent's sums didn't share.
}

type Verdict = too_small | too_large | contradicted | undecided(owed: Int) | solved

// Between steps, it stands at the next branch to examine, and has read its parent's shared digits.
pub type Walker {
  levels: List<Level>,  // One for each rank that has a count.
  brackets: List<u64>,  // The bracket of each level, one after another.
  digits: List<Size>,   // The shared digits, which are those from position `unread` up.
  unread: Int,
  spare: List<Int>,  // By rank: its count, or 0 if it has none yet, less its shared digits.
  pub readonly found: List<Digits> = [],
}

// It stands between two steps of this plan's search, and its tallies are right.
pub spec fn Walker.is_ready(self, plan: Plan) -> Bool {
  @is_tallied(plan) and if @levels.last() is some(last) { @unread == last.unread }
}

// It has found this number, or it's a solution in a branch that the walk has yet to reach.
pub spec fn Walker.covers(self, plan: Plan, number: Digits) -> Bool {
  @found.has(number) or @is_at(plan, number) or @is_later(plan, number)
}

pub Walker is Worker {
  Tables = Plan

  spec fn can_go_on(self, plan: Plan) -> Bool { @is_ready(plan) }
  spec fn answers_for(self, plan: Plan, number: Digits) -> Bool { @covers(plan, number) }
  fn take_turn(edit self, plan: Plan, max_steps: Steps) -> Steps { @walk(plan, max_steps) }
}

pub fn Walker.new(plan: Plan) -> Walker {
  claim result.is_ready(plan)
  claim every number: Digits {
    if plan.ranking.solves(number) { result.covers(plan, number) }
  }

  ranks = plan.rank_of.size
  var walker = Walker {
    levels: [],
    brackets: List.filled(2 * plan.words * (ranks - 1), u64(0)),
    digits: List<Size>.filled(plan.length, 0),
    unread: plan.length,
    spare: List.filled(ranks, 0),
  }

  prove every number: Digits {
    if plan.ranking.solves(number) { walker.is_above(plan, number, plan.length) }
  }

  walker.descend(plan, plan.length, 0)
  walker
}

pub fn Walker.is_finished(self) -> Bool { @levels.is_empty() }

// The choices of digit counts in the branches that the first `depth` levels have yet to try. The
// last level's branch hasn't been examined. What's left of the others' is counted below them.
pub spec fn Walker.choices_ahead(self, plan: Plan, depth: Int) -> Int {
  decreases depth
  claim result >= 0

  if not (0 < depth <= @levels.size) { return 0 }
  level = @levels[depth - 1]
  fewest = if depth == @levels.size { level.left_over } else { level.left_over + 1 }
  most = level.left_over + level.count - level.least_count
  @choices_ahead(plan, depth - 1) + choices.ways_between(fewest, most, plan.rank_of.size - depth)
}

// Counts the choices that the walk has yet to settle. In a large base, nearly every level has no
// count left to try, and those cost nothing.
pub fn Walker.choices_left(self, plan: Plan) -> Integer {
  proved require @is_ready(plan)
  claim result.value() == @choices_ahead(plan, @levels.size)
  claim result.value() >= 0 and (result.value() == 0) == @is_finished()

  var total = Integer.from_int(0)
  for rank, level in @levels {
    fewest = if rank == @levels.size - 1 { level.left_over } else { level.left_over + 1 }
    most = level.left_over + level.count - level.least_count
    total = total.add(choices.count_between(fewest, most, plan.rank_of.size - rank - 1))
  }

  total
}

// Walks until it's finished or has taken `max_steps`, and returns how many steps it took.
pub fn Walker.walk(edit self, plan: Plan, max_steps: Int) -> Int {
  require max_steps >= 0
  proved require @is_ready(plan)
  claim 0 <= result <= max_steps and @is_ready(plan)

  // No step loses a solution.
  claim every number: Digits {
    if (old self).covers(plan, number) { @covers(plan, number) }
  }

  var steps = 0
  while steps < max_steps and not @is_finished() {
    @step(plan)
    steps += 1
  }

  steps
}

// Hands the untried branches nearest the root to a new walker, if there are any. Between them, the
// two take just the steps that this one would have. That's why the last level is never handed over:
// its branch may yet turn out too small, which settles the rest of the level too.
pub fn Walker.split(edit self, plan: Plan) -> Walker? {
  proved require @is_ready(plan)
  claim @is_ready(plan) and if result is some(other) { other.is_ready(plan) }
  claim every number: Digits {
    if (old self).covers(plan, number) {
      @covers(plan, number) or (result is some(other) and other.covers(plan, number))
    }
  }

  rank = try @levels.find_where(level => level.count > level.least_count)
  if rank == @levels.size - 1 { return none }

  var other = Walker { ..self, found: [] }
  while other.levels.size > rank + 1 {
    invariant other.is_tallied(plan) and other.levels.size >= rank + 1

    other.ascend(plan)
  }

  proof all_stay_later(self, other, plan, rank + 1)
  other.next_branch(plan)
  @levels[rank].least_count = @levels[rank].count
  prove every number: Digits {
    every depth in rank + 1..@levels.size {
      if (old self).is_on_path(plan, number, depth) { @is_on_path(plan, number, depth) }
    }
  }

  other
}

inline fn Walker.step(edit self, plan: Plan) {
  proved require @is_ready(plan) and not @is_finished()
  claim @is_ready(plan)

  // A branch is dropped only when it has no solution that hasn't been found.
  claim every number: Digits {
    if (old self).covers(plan, number) { @covers(plan, number) }
  }

  rank = @levels.size - 1
  verdict = @examine(plan, rank)
  proof all_stay_later(old self, self, plan, rank + 1)
  spec examined = self
  match verdict {
    // A bracket's sums meet once every rank but the last has a count, so this never runs out of
    // ranks.
    :undecided(owed) => {
      @descend(plan, @levels[rank].left_over, owed)
      proof all_stay_later(examined, self, plan, rank + 1)
      return
    }
    :solved => @found.push(@digits.reversed())
    :too_small => @ascend(plan)  // Smaller counts only have smaller sums.
    :too_large | :contradicted => {}
  }

  proof all_stay_later(examined, self, plan, @levels.size)
  @next_branch(plan)
}

inline fn Walker.examine(edit self, plan: Plan, rank: Int) -> Verdict {
  proved require @is_ready(plan) and rank == @levels.size - 1 and rank >= 0
  claim @is_tallied(plan) and @has_only_read(old self)
  claim if result is :undecided(owed) {
    owed == plan.ranking.left(@digits[@unread..], rank + 1) and owed <= @levels[rank].left_over
  }

  claim every number: Digits {
    if (old self).comes_later(plan, number, rank) { result is not :too_small }
  }

  // If the branch has a solution, it's that one that is found, or else the walk goes on down.
  claim every number: Digits {
    if (old self).is_at(plan, number) {
      match result {
        :solved => @digits.reversed() == number
        :undecided(_) => @is_above(plan, number, @levels[rank].left_over)
        else => false
      }
    }
  }

  start = 2 * plan.words * rank
  lower = @brackets[start..start + plan.words]
  upper = @brackets[start + plan.words..start + 2 * plan.words]
  left_over = @levels[rank].left_over
  var owed = @levels[rank].owed
  prove every number: Digits {
    if @comes_later(plan, number, rank) { is_long_enough(plan, upper) }
  } by {
    later_is_smaller(self, plan, number, upper)
  }

  prove every number: Digits {
    if @is_at(plan, number) {
      is_bracket(plan, lower, upper, number, rank + 1)
        and has_read(plan.ranking, @digits, number, rank + 1, @unread)
        and @has_counts(plan, number, rank + 1)
        and left_over == plan.ranking.left(number, rank + 1)
    }
  } by {
    branch_is_exact(self, plan, number, lower, upper)
  }

  proof edges_are_exact(plan)

  // Digits are only read once both sums are numbers of the right length.
  if @unread == plan.length {
    if packed.is_less(upper, plan.first_number) { return :too_small }
    if packed.is_less(plan.last_number, lower) { return :too_large }
    if packed.is_less(lower, plan.first_number) { return :undecided(owed) }
    if packed.is_less(plan.last_number, upper) { return :undecided(owed) }
    prove every number: Digits {
      if @is_at(plan, number) { plan.ranking.agrees(number, rank + 1, @unread) }
    } by {
      ranking.agrees_within_edges(plan.ranking, number, rank + 1)
    }
  }

  while @unread > 0 {
    invariant @is_tallied(plan) and @has_only_read(old self)
    invariant owed == plan.ranking.left(@digits[@unread..], rank + 1) and owed <= left_over
    invariant every number: Digits {
      if (old self).is_at(plan, number) {
        plan.ranking.agrees(number, rank + 1, @unread)
          and has_read(plan.ranking, @digits, number, rank + 1, @unread)
      }
    }

    place = plan.places[@unread - 1]
    digit = plan.packing.digit(lower, place)
    if digit != plan.packing.digit(upper, place) { return :undecided(owed) }

    digit_rank = plan.rank_of[digit]
    has_count = digit_rank <= rank
    prove every number: Digits {
      if (old self).is_at(plan, number) {
        plan.ranking.agrees(number, rank + 1, @unread - 1)
          and digit == number[plan.length - @unread]
          and if has_count { @spare[digit_rank] > 0 } else { owed < left_over }
      }
    } by {
      ranking.shares_own_digit(plan.ranking, number, rank + 1, @unread)
      has_a_place(plan.ranking, @digits, number, @unread, digit_rank, rank + 1)
    }

    owed += Int(not has_count)

    // has_count can't be predicted, so & and | keep it from becoming a jump.
    if (has_count & (@spare[digit_rank] == 0)) | (owed > left_over) { return :contradicted }

    spec before = self
    @spare[digit_rank] -= 1
    @unread -= 1
    @digits[@unread] = digit
    proof digit_is_tallied(before, self, plan, digit)
  }

  :solved
}

// Gives the next rank all of these places, apart from those that are owed to later ranks.
inline fn Walker.descend(edit self, plan: Plan, places: Int, owed: Int) {
  proved require @is_tallied(plan)
  proved require owed == plan.ranking.left(@digits[@unread..], @levels.size) and owed <= places
  claim @is_ready(plan) and @found == old @found
  claim @levels.size == old @levels.size + 1 and @keeps_levels(old self, plan, old @levels.size)
  claim every number: Digits {
    if (old self).is_above(plan, number, places) { @is_at(plan, number) or @is_later(plan, number) }
  } by {
    if (old self).is_above(plan, number, places) { goes_down(old self, self, plan, number, places) }
  }

  rank = @levels.size
  proof ranking.left_splits(plan.ranking, @digits[@unread..], rank)
  least_count = -@spare[rank]  // It occurs this often among the shared digits.
  left_over = owed - least_count
  count = places - left_over
  @levels.push(Level { count, least_count, left_over, owed: left_over, unread: @unread })
  @spare[rank] += count

  // If it kept every place, both of its sums would be the parent's upper sum.
  start = 2 * plan.words * rank
  spec parents = (old self).parents_upper(plan)
  for word in 0..plan.words {
    invariant @brackets.size == (old @brackets).size
      and @brackets[..start] == (old @brackets)[..start]
    invariant word == 0 or start + plan.words + word <= @brackets.size
    invariant every at in 0..word {
      @brackets[start + at] == parents[at] and @brackets[start + plan.words + at] == parents[at]
    }

    upper = if rank == 0 { plan.greatest_sum[word] } else { @brackets[start - plan.words + word] }
    @brackets[start + word] = upper
    @brackets[start + plan.words + word] = upper
  }

  prove pair_at(@brackets, plan.words, rank) == parents + parents
  @give_up(plan, rank, left_over)
}

// Takes back the last count that was chosen.
inline fn Walker.ascend(edit self, plan: Plan) {
  proved require @is_tallied(plan)
  claim @is_tallied(plan) and @levels == (old @levels)[..old @levels.size - 1]
  claim @brackets == old @brackets and @digits == old @digits and @found == old @found

  level = @levels.pop() else panic("a finished walk has no level to leave")
  @spare[@levels.size] -= level.count
}

// Lowers the last count that can still be lowered. If none can, the walk is finished.
inline fn Walker.next_branch(edit self, plan: Plan) {
  proved require @is_tallied(plan)
  claim @is_ready(plan) and @found == old @found
  claim every number: Digits {
    if (old self).is_later(plan, number) { @is_at(plan, number) or @is_later(plan, number) }
  }

  while @levels.last() is some(last) and last.count == last.least_count {
    invariant every number: Digits {
      if (old self).is_later(plan, number) { @is_later(plan, number) }
    }

    spec before = self
    @ascend(plan)
    proof all_stay_later(before, self, plan, @levels.size)
  }

  if @is_finished() { return }

  rank = @levels.size - 1
  spec before = self
  @take_back_digits(plan, @levels[rank].unread)
  edit level = @levels[rank]
  level.count -= 1
  level.left_over += 1
  @spare[rank] -= 1
  @give_up(plan, rank, 1)
  proof all_stay_later(before, self, plan, rank)
  prove every number: Digits {
    if before.comes_later(plan, number, rank) { @is_at(plan, number) or @is_later(plan, number) }
  } by {
    moves_on(before, self, plan, number)
  }
}

// Frees the places of the shared digits below position `unread`.
inline fn Walker.take_back_digits(edit self, plan: Plan, unread: Int) {
  proved require @is_tallied(plan) and @unread <= unread <= plan.length
  claim identical(self, Walker { ..old self, spare: @spare, unread })
  claim @spare.size == plan.rank_of.size and @has_spare(plan, unread)

  for at, digit in @digits[@unread..unread] {
    invariant @spare.size == plan.rank_of.size and @has_spare(plan, @unread + at)

    @spare[plan.rank_of[digit]] += 1
  }

  @unread = unread
}

inline fn Walker.give_up(edit self, plan: Plan, rank: Int, places: Int) {
  spec start = 2 * plan.words * rank
  proved require 0 <= rank < plan.rank_of.size - 1
  claim identical(self, Walker { ..old self, brackets: @brackets })
  claim @brackets.size == (old @brackets).size
    and start <= @brackets.size
    and @brackets[..start] == (old @brackets)[..start]
  claim every sums: Sums {
    if are_held(plan.packing, pair_at(old @brackets, plan.words, rank), sums) {
      are_held(
        plan.packing,
        pair_at(@brackets, plan.words, rank),
        sums.plus(given_up(plan.ranking, rank, places)),
      )
    }
  }

  first = 2 * plan.words * rank
  plan.give_up(edit @brackets[first..first + 2 * plan.words], rank, places)
}
