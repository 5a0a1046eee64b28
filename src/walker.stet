// A depth-first walk through the choices of digit counts, one branch at each step.
//
// Every sum in a branch lies between its bounds. So the leading digits that the two bounds share
// are the leading digits of any solution there, and each of them uses up one place: one of its own
// if its count has been chosen, and otherwise one of those left over. If there's no place for one,
// the branch has no solution. If all the digits are shared and all have a place, they fill the
// places exactly, so they are a solution, and the branch's only one.
//
// A branch's bounds lie within its parent's, so it only reads on from where the parent stopped.
import big { Integer }
import ./choices
import ./packed
import ./plan { Plan }
import ./puzzle { Digits }

// The choice of one rank's count. Counts are tried from the largest down.
type Level {
  count: Int,
  least_count: Int,  // The last count that this walker has to try.
  left_over: Int,    // The places that this count leaves for the later ranks.
  owed: Int,         // How many of those the parent's shared digits use up.
  unread: Int,       // How many of the last digits the parent's bounds didn't share.
}

type Verdict = too_small | too_large | contradicted | undecided(owed: Int) | solved

// Between steps, it stands at the next branch to examine, and has read its parent's shared digits.
pub type Walker {
  levels: List<Level>,  // One for each rank that has a count.
  bounds: List<u64>,    // The bounds of each level, one after another.
  digits: List<Size>,   // The shared digits, which are those from position `unread` up.
  unread: Int,
  spare: List<Int>,  // By rank: its count, or 0 if it has none yet, less its shared digits.
  pub readonly found: List<Digits> = [],
}

pub fn Walker.new(plan: Plan) -> Walker {
  ranks = plan.rank_of.size
  var walker = Walker {
    levels: [],
    bounds: List.filled(2 * plan.words * (ranks - 1), u64(0)),
    digits: List<Size>.filled(plan.length, 0),
    unread: plan.length,
    spare: List.filled(ranks, 0),
  }

  walker.descend(plan, plan.length, 0)
  walker
}

pub fn Walker.is_finished(self) -> Bool { @levels.is_empty() }

// Counts the choices that the walk has yet to settle.
pub fn Walker.choices_left(self, plan: Plan) -> Integer {
  var total = Integer.from_int(0)
  for rank, level in @levels {
    // The last level's branch hasn't been examined. What's left of the others' is counted below
    // them.
    fewest = if rank == @levels.size - 1 { level.left_over } else { level.left_over + 1 }
    most = level.left_over + level.count - level.least_count

    // Leaving at most n places to the later ranks is sharing n among them and one more.
    digits = plan.rank_of.size - rank
    total = total.add(choices.count(most, digits)).sub(choices.count(fewest - 1, digits))
  }

  total
}

// Walks until it's finished or has taken `max_steps`, and returns how many steps it took.
pub fn Walker.walk(edit self, plan: Plan, max_steps: Int) -> Int {
  require max_steps >= 0
  claim 0 <= result <= max_steps

  var steps = 0
  while steps < max_steps and not @is_finished() {
    @step(plan)
    steps += 1
  }

  steps
}

// Hands the untried branches nearest the root to a new walker, if there are any. Between them, the
// two take just the steps that this one would have. That's why the last level is never handed over:
// its branch may yet turn out too small, which settles the rest of the level too.
pub fn Walker.split(edit self, plan: Plan) -> Walker? {
  rank = try @levels.find_where(level => level.count > level.least_count)
  if rank == @levels.size - 1 { return none }

  var other = Walker { ..self, found: [] }
  while other.levels.size > rank + 1 { other.ascend() }
  other.next_branch(plan)
  @levels[rank].least_count = @levels[rank].count
  other
}

inline fn Walker.step(edit self, plan: Plan) {
  rank = @levels.size - 1
  match @examine(plan, rank) {
    // The bounds meet once every rank but the last has a count, so this never runs out of ranks.
    :undecided(owed) => return @descend(plan, @levels[rank].left_over, owed)
    :solved => @found.push(@digits.reversed())
    :too_small => @ascend()  // Smaller counts only have smaller sums.
    :too_large | :contradicted => {}
  }

  @next_branch(plan)
}

inline fn Walker.examine(edit self, plan: Plan, rank: Int) -> Verdict {
  start = 2 * plan.words * rank
  lower = @bounds[start..start + plan.words]
  upper = @bounds[start + plan.words..start + 2 * plan.words]
  left_over = @levels[rank].left_over
  var owed = @levels[rank].owed

  // Digits are only read once both bounds are numbers of the right length.
  if @unread == plan.length {
    if packed.is_less(upper, plan.first_number) { return :too_small }
    if packed.is_less(plan.last_number, lower) { return :too_large }
    if packed.is_less(lower, plan.first_number) { return :undecided(owed) }
    if packed.is_less(plan.last_number, upper) { return :undecided(owed) }
  }

  while @unread > 0 {
    place = plan.places[@unread - 1]
    digit = plan.packing.digit(lower, place)
    if digit != plan.packing.digit(upper, place) { return :undecided(owed) }

    digit_rank = plan.rank_of[digit]
    has_count = digit_rank <= rank
    owed += Int(not has_count)

    // has_count can't be predicted, so & and | keep it from becoming a jump.
    if (has_count & (@spare[digit_rank] == 0)) | (owed > left_over) { return :contradicted }

    @spare[digit_rank] -= 1
    @unread -= 1
    @digits[@unread] = digit
  }

  :solved
}

// Gives the next rank all of these places, apart from those that are owed to later ranks.
inline fn Walker.descend(edit self, plan: Plan, places: Int, owed: Int) {
  rank = @levels.size
  least_count = -@spare[rank]  // It occurs this often among the shared digits.
  left_over = owed - least_count
  count = places - left_over
  @levels.push(Level { count, least_count, left_over, owed: left_over, unread: @unread })
  @spare[rank] += count

  // If it kept every place, both of its bounds would be the parent's upper sum.
  start = 2 * plan.words * rank
  for word in 0..plan.words {
    upper = if rank == 0 { plan.greatest_sum[word] } else { @bounds[start - plan.words + word] }
    @bounds[start + word] = upper
    @bounds[start + plan.words + word] = upper
  }

  @give_up(plan, rank, left_over)
}

// Takes back the last count that was chosen.
inline fn Walker.ascend(edit self) {
  level = @levels.pop() else panic("a finished walk has no level to leave")
  @spare[@levels.size] -= level.count
}

// Lowers the last count that can still be lowered. If none can, the walk is finished.
inline fn Walker.next_branch(edit self, plan: Plan) {
  while @levels.last() is some(last) and last.count == last.least_count { @ascend() }
  if @is_finished() { return }

  rank = @levels.size - 1
  edit level = @levels[rank]
  for digit in @digits[@unread..level.unread] { @spare[plan.rank_of[digit]] += 1 }
  @unread = level.unread

  level.count -= 1
  level.left_over += 1
  @spare[rank] -= 1
  @give_up(plan, rank, 1)
}

inline fn Walker.give_up(edit self, plan: Plan, rank: Int, places: Int) {
  start = 2 * plan.words * rank
  plan.give_up(edit @bounds[start..start + 2 * plan.words], rank, places)
}
