// The branches that a solution lies in, in exact arithmetic. It has one at each *depth*, which is
// how many ranks have a count. The proofs of both searches follow a solution down through them.
part of ranking

pub spec fn Ranking.solves(self, number: [Size]) -> Bool { @puzzle.is_solution(number) }

pub spec fn Ranking.rank(self, digit: Size) -> Int { @rank_of.get(digit) else 0 }

spec fn Ranking.worth(self, rank: Int) -> Int {
  if 0 <= rank < @values.size { @values[rank].value() } else { 0 }
}

// What a sum gains as one place goes from the last rank to this one.
pub spec fn Ranking.gain(self, rank: Int) -> Int { @worth(rank) - @worth(@values.size - 1) }

// How many of these digits have the rank, and how many have that or a later one.
pub spec fn Ranking.uses(self, digits: [Size], rank: Int) -> Int {
  digits.count(digit => @rank(digit) == rank)
}

pub spec fn Ranking.left(self, digits: [Size], rank: Int) -> Int {
  digits.count(digit => @rank(digit) >= rank)
}

// The least sum of all, and the sums that equal the first and the last number of this length.
pub spec fn Ranking.least(self) -> Int { @origin.value() + @length * @worth(@values.size - 1) }

pub spec fn Ranking.first(self) -> Int {
  @origin.value() + if @length == 1 { 0 } else { power(@values.size, @length - 1) }
}

pub spec fn Ranking.last(self) -> Int { @origin.value() + power(@values.size, @length) - 1 }

// Every sum is below this.
pub spec fn Ranking.ceiling(self) -> Int { power(@values.size, @sum_digits) }

// A solution's sum, with its extra 1.
pub spec fn Ranking.sum(self, number: [Size]) -> Int {
  @origin.value() + spelled(number, @values.size)
}

// The bracket of the number's branch at this depth.
pub spec fn Ranking.lower(self, number: [Size], depth: Int) -> Int {
  decreases depth

  if depth <= 0 { return @least() }
  @lower(number, depth - 1) + @uses(number, depth - 1) * @gain(depth - 1)
}

pub spec fn Ranking.upper(self, number: [Size], depth: Int) -> Int {
  @lower(number, depth) + @left(number, depth) * @gain(depth)
}

// The bracket's sums are the same above their last `unread` digits.
pub spec fn Ranking.agrees(self, number: [Size], depth: Int, unread: Int) -> Bool {
  opaque
  0 <= unread <= @length
    and @lower(number, depth) / power(@values.size, unread)
      == @upper(number, depth) / power(@values.size, unread)
}

// A search may have read all but the last `unread` digits of this branch.
pub spec fn Ranking.may_read(self, number: [Size], depth: Int, unread: Int) -> Bool {
  unread == @length or (0 <= unread < @length and @agrees(number, depth, unread))
}

// A solution's branch is never too small or too large for the length.
pub proof fn fits_its_length(ranking: Ranking, number: [Size], depth: Int) {
  require ranking.solves(number), 0 <= depth < ranking.values.size
  claim 0 <= ranking.lower(number, depth) <= ranking.upper(number, depth) < ranking.ceiling()
  claim ranking.lower(number, depth) <= ranking.last()
  claim ranking.upper(number, depth) >= ranking.first()

  lies_between(ranking, number, depth)
  has_its_length(ranking, number)
  narrows_from(ranking, number, 0, depth)
  sums_fit(ranking, 0)
  sums_fit(ranking, ranking.values.size - 1)
}

// Sums that are both numbers of the right length agree above its digits.
pub proof fn agrees_within_edges(ranking: Ranking, number: [Size], depth: Int) {
  spec lower = ranking.lower(number, depth)
  spec upper = ranking.upper(number, depth)

  require ranking.first() <= lower <= upper <= ranking.last()

  claim ranking.agrees(number, depth, ranking.length)

  big.exponents_add(ranking.values.size, ranking.length, ranking.sum_digits - 1 - ranking.length)
}

// The next digit that both of a bracket's sums have is the solution's own.
pub proof fn shares_own_digit(ranking: Ranking, number: [Size], depth: Int, unread: Int) {
  spec base = ranking.values.size
  spec lower = ranking.lower(number, depth)
  spec upper = ranking.upper(number, depth)

  require ranking.solves(number), 0 <= depth < base, 0 < unread <= ranking.length
  require ranking.agrees(number, depth, unread)
  require digit_at(lower, base, unread - 1) == digit_at(upper, base, unread - 1)

  claim ranking.agrees(number, depth, unread - 1)
  claim digit_at(lower, base, unread - 1) == number[ranking.length - unread]

  unit = power(base, unread - 1)
  sum = ranking.sum(number)
  unfold ranking.agrees(number, depth, unread)
  fits_its_length(ranking, number, depth)
  lies_between(ranking, number, depth)
  big.division_by_product(lower, unit, base)
  big.division_by_product(upper, unit, base)
  numbers.quotients_grow(lower, sum, unit)
  numbers.quotients_grow(sum, upper, unit)
  sum_has_digit(ranking, number, unread - 1)
}

pub proof fn sum_has_digit(ranking: Ranking, number: [Size], position: Int) {
  spec base = ranking.values.size

  require ranking.solves(number), 0 <= position < ranking.length

  claim digit_at(ranking.sum(number), base, position) == number[ranking.length - 1 - position]

  spelled_fits(number, base)
  numbers.low_digit(spelled(number, base), 1, base, ranking.sum_digits - 1, position)
  spelled_digit(number, base, position)
}

// What a branch's two sums share, its child's do too.
pub proof fn child_may_read(ranking: Ranking, number: [Size], depth: Int, unread: Int) {
  require ranking.solves(number), 0 <= depth < ranking.values.size - 1
  require ranking.may_read(number, depth, unread)
  claim ranking.may_read(number, depth + 1, unread)

  if unread < ranking.length {
    unit = power(ranking.values.size, unread)
    unfold ranking.agrees(number, depth, unread)
    unfold ranking.agrees(number, depth + 1, unread)
    fits_its_length(ranking, number, depth)
    narrows_from(ranking, number, depth, depth + 1)
    numbers.quotients_grow(ranking.lower(number, depth), ranking.lower(number, depth + 1), unit)
  }
}

pub proof fn left_splits(ranking: Ranking, digits: [Size], rank: Int) {
  claim ranking.left(digits, rank) == ranking.uses(digits, rank) + ranking.left(digits, rank + 1)
}

pub proof fn gains_fall(ranking: Ranking, rank: Int) {
  require 0 <= rank < ranking.values.size - 1
  claim ranking.gain(rank) >= ranking.gain(rank + 1) >= 0
}

pub proof fn sums_fit(ranking: Ranking, rank: Int) {
  require 0 <= rank < ranking.values.size
  claim 0 <= ranking.least() + ranking.length * ranking.gain(rank) < ranking.ceiling()
  claim 0 <= ranking.first() <= ranking.last() < ranking.ceiling()

  numbers.powers_grow(ranking.values.size, ranking.length, ranking.sum_digits - 1)
}

// Where a branch's two sums agree, every sum between them has the same digits.
pub proof fn keeps_digit(ranking: Ranking, number: [Size], depth: Int, unread: Int, position: Int) {
  spec base = ranking.values.size
  spec lower = ranking.lower(number, depth)

  require ranking.solves(number),
    0 <= depth < base,
    ranking.agrees(number, depth, unread),
    unread <= position

  claim digit_at(ranking.sum(number), base, position) == digit_at(lower, base, position)

  unit = power(base, unread)
  fits_its_length(ranking, number, depth)
  lies_between(ranking, number, depth)
  numbers.quotients_grow(lower, ranking.sum(number), unit)
  numbers.quotients_grow(ranking.sum(number), ranking.upper(number, depth), unit)
  numbers.digit_of_quotient(lower, base, unread, position - unread)
  numbers.digit_of_quotient(ranking.sum(number), base, unread, position - unread)
}

// If a bracket's sums share every digit, they're the solution's own sum.
pub proof fn sums_meet(ranking: Ranking, number: [Size], depth: Int) {
  require ranking.solves(number), 0 <= depth < ranking.values.size, ranking.agrees(number, depth, 0)
  claim ranking.lower(number, depth) == ranking.sum(number) and ranking.sum(number) >= 0

  lies_between(ranking, number, depth)
}
