// A puzzle as a search sees it, in exact arithmetic, before anything is packed.
//
// A search chooses a count for each digit in turn, from the most valuable to the least. A digit's
// place in that order is its *rank*. A branch has counts for the first few ranks, and some places
// left over. Its lower sum fills those with the last rank's digit, and its upper sum fills them
// with the next rank's. The two sums are its *bracket*.
part branches, proofs/branches

import big { Integer, power }
import ./numbers { digit_at }
import ./puzzle { Length, Puzzle, spelled, spelled_fits }

// Every sum has an extra 1, above all the digits that a sum can have. That keeps negative sums in
// order, below the others, and leaves the digits of the others as they are.
pub type Ranking {
  pub readonly length: Length,
  pub readonly rank_of: List<Size>,    // By digit.
  pub readonly values: List<Integer>,  // By rank.
  pub readonly sum_digits: Size,       // How many digits a sum has, with its extra 1.
  origin: Integer,                     // The extra 1.
  pub readonly puzzle: ProofOnly<Puzzle>,
}
  claim @length == @puzzle.length
  claim @rank_of.size == @values.size and @values.size == @puzzle.values.size
  claim every digit, rank in @rank_of {
    rank < @values.size and @values[rank] == @puzzle.values[digit]
  }
  claim every later in 0..@values.size {
    every rank in 0..later { @values[rank].value() >= @values[later].value() }
  }
  claim @sum_digits > @length and @origin.value() == power(@values.size, @sum_digits - 1)
  claim every value in @values { distance_from_zero(value, @length) < @origin.value() }

// How far from 0 a sum gets with this value in every place.
spec fn distance_from_zero(value: Integer, length: Int) -> Int {
  max(value.value(), -value.value()) * length
}

pub fn Ranking.new(puzzle: Puzzle) -> Ranking {
  claim result.puzzle == puzzle

  var ranked: List<Size> = List.filled_by(puzzle.base(), digit => digit)
  ranked.sort_with((a, b) => puzzle.values[a].compare(puzzle.values[b]) > 0)
  var rank_of = List<Size>.filled(ranked.size, 0)
  for rank, digit in ranked {
    invariant every earlier in ranked[..rank] {
      earlier < rank_of.size and ranked.get(rank_of[earlier]) == earlier
    }

    rank_of[digit] = rank
  }

  width = sum_width(puzzle)
  Ranking {
    length: puzzle.length,
    rank_of,
    values: ranked.map(digit => puzzle.values[digit]),
    sum_digits: width + 1,
    origin: Integer.from_int(puzzle.base()).pow(width),
    puzzle: proof_only(puzzle),
  }
}

pub fn Ranking.base(self) -> Size { @values.size }

// The sum with this rank's digit in every place.
pub fn Ranking.sum_of_all(self, rank: Size) -> Integer {
  claim result.value() == @least() + @length * @gain(rank)

  @origin.add(@values[rank].mul_int(@length))
}

// The sums that equal the first and the last number of this length.
pub fn Ranking.first_number(self) -> Integer {
  claim result.value() == @first()

  if @length == 1 { @origin } else { @origin.add(Integer.from_int(@base()).pow(@length - 1)) }
}

pub fn Ranking.last_number(self) -> Integer {
  claim result.value() == @last()

  @origin.add(Integer.from_int(@base()).pow(@length)).sub_int(1)
}

// Returns a number of digits that's enough for any sum, and for any number of the puzzle's length.
fn sum_width(puzzle: Puzzle) -> Size {
  claim result >= puzzle.length
  claim every value in puzzle.values {
    distance_from_zero(value, puzzle.length) < power(puzzle.base(), result)
  }

  var width: Size = puzzle.length, limit = Integer.from_int(puzzle.base()).pow(puzzle.length)
  for value in puzzle.values {
    invariant width >= puzzle.length and limit.value() == power(puzzle.base(), width)

    farthest = value.abs().mul_int(puzzle.length)
    spec before = limit.value()
    while farthest.compare(limit) >= 0 {
      invariant width >= puzzle.length and limit.value() == power(puzzle.base(), width)
      invariant limit.value() >= before

      limit = limit.mul_int(puzzle.base())
      width += 1
    }
  }

  width
}
