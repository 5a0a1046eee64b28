// All that a walker needs to know of a puzzle, packed once before it starts. A bracket's two sums
// are stored together, the lower first.
part proofs/plan

import ./numbers
import ./packed { Packing, Place }
import ./puzzle { Length, Puzzle }
import ./ranking { Ranking }

// How many places one addition can move. A table for every number of places would grow with the
// square of the length.
const max_stride = 32

pub type Plan {
  pub readonly length: Length,
  pub readonly packing: Packing,
  pub readonly words: Size,              // The size of each packed sum.
  pub readonly rank_of: List<Size>,      // By digit.
  pub readonly places: List<Place>,      // By position, with the units first.
  pub readonly first_number: List<u64>,  // The first and last numbers of this length.
  pub readonly last_number: List<u64>,
  pub readonly greatest_sum: List<u64>,  // The sum with the first rank's digit in every place.

  // For each rank but the last, what giving up 0 to max_stride places adds to the bracket.
  strides: List<u64>,
  pub readonly ranking: ProofOnly<Ranking>,
}
  claim @length == @ranking.length and @rank_of == @ranking.rank_of
  claim @packing.base == @rank_of.size and @ranking.ceiling() <= @packing.range(@words)
  claim @places.size == @length
  claim every position, place in @places { @packing.is_place(place, position) }
  claim @first_number.size == @words and @packing.holds(@first_number, @ranking.first())
  claim @last_number.size == @words and @packing.holds(@last_number, @ranking.last())
  claim @greatest_sum.size == @words
  claim @packing.holds(@greatest_sum, @ranking.least() + @length * @ranking.gain(0))
  claim has_strides(@strides, @ranking, @packing, @words, (@rank_of.size - 1) * (max_stride + 1))

// A branch's two sums, or what's added to them.
pub spec data Sums { lower: Int, upper: Int }

pub spec fn Sums.plus(self, other: Sums) -> Sums {
  Sums { lower: @lower + other.lower, upper: @upper + other.upper }
}

// What a bracket's sums gain, which is never more than 0, as a rank gives up this many places.
pub spec fn given_up(ranking: Ranking, rank: Int, places: Int) -> Sums {
  Sums {
    lower: -places * ranking.gain(rank),
    upper: -places * (ranking.gain(rank) - ranking.gain(rank + 1)),
  }
}

pub spec fn are_held(packing: Packing, bracket: [u64], sums: Sums) -> Bool {
  opaque
  bracket.size % 2 == 0
    and packing.holds(bracket[..bracket.size / 2], sums.lower)
    and packing.holds(bracket[bracket.size / 2..], sums.upper)
}

// One bracket, from a list of them.
pub spec fn pair_at(all: [u64], words: Int, index: Int) -> [u64] {
  start = 2 * words * index
  if 0 <= start <= start + 2 * words <= all.size { all[start..start + 2 * words] } else { [] }
}

pub fn Plan.new(puzzle: Puzzle) -> Plan {
  claim result.ranking.puzzle == puzzle

  ranking = Ranking(puzzle)
  packing = Packing(puzzle.base())
  words = packing.words_for(ranking.sum_digits)

  Plan {
    length: puzzle.length,
    packing,
    words,
    rank_of: ranking.rank_of,
    places: List.filled_by(puzzle.length, position => packing.place(position)),
    first_number: packing.pack(ranking.first_number(), words),
    last_number: packing.pack(ranking.last_number(), words),
    greatest_sum: packing.pack(ranking.sum_of_all(0), words),
    strides: stride_table(ranking, packing, words),
    ranking: proof_only(ranking),
  }
}

fn stride_table(ranking: Ranking, packing: Packing, words: Size) -> List<u64> {
  claim has_strides(result, ranking, packing, words, (ranking.base() - 1) * (max_stride + 1))

  values = ranking.values
  var strides = List<u64>()
  for rank in 0..values.size - 1 {
    lower = packing.pack(values[values.size - 1].sub(values[rank]), words)
    upper = packing.pack(values[rank + 1].sub(values[rank]), words)
    proof pair_is_held(packing, lower, upper, given_up(ranking, rank, 1))
    one_place = lower + upper
    var stride = List.filled(2 * words, u64(0))
    proof zeros_are_held(packing, stride)
    for places in 0..max_stride + 1 {
      proof stride_is_added(strides, stride, ranking, packing, words, rank, places)
      strides.extend(stride)
      add_to_bracket(packing, edit stride, one_place)
      prove are_held(
        packing,
        stride,
        given_up(ranking, rank, places).plus(given_up(ranking, rank, 1)),
      )
    }
  }

  strides
}

// Lowers a branch's bracket, as `rank` gives up this many of its places to the later ranks.
pub inline fn Plan.give_up(self, edit bracket: [u64], rank: Size, places: Size) {
  spec is_pair = (old bracket).size == 2 * @words and rank < @rank_of.size - 1
  claim every sums: Sums {
    if is_pair and are_held(@packing, old bracket, sums) {
      are_held(@packing, bracket, sums.plus(given_up(@ranking, rank, places)))
    }
  }

  var left = places
  loop {
    invariant every sums: Sums {
      if is_pair and are_held(@packing, old bracket, sums) {
        are_held(@packing, bracket, sums.plus(given_up(@ranking, rank, places - left)))
      }
    }

    stride = min(left, max_stride)
    start = (rank * (max_stride + 1) + stride) * bracket.size
    proof if is_pair { stride_is_found(self, rank, stride) }
    add_to_bracket(@packing, edit bracket, @strides[start..start + bracket.size])
    prove every sums: Sums {
      if is_pair and are_held(@packing, old bracket, sums) {
        are_held(@packing, bracket, sums.plus(given_up(@ranking, rank, places - left + stride)))
      }
    } by {
      before = sums.plus(given_up(@ranking, rank, places - left))
      prove are_held(@packing, bracket, before.plus(given_up(@ranking, rank, stride)))
    }

    if stride == left { break }
    left -= stride
  }
}

// The two sums don't wait for each other's carries, so the processor can add them side by side.
inline fn add_to_bracket(packing: Packing, edit bracket: [u64], change: [u64]) {
  require bracket.size == change.size
  claim every sums: Sums {
    every added: Sums {
      if are_held(packing, old bracket, sums) and are_held(packing, change, added) {
        are_held(packing, bracket, sums.plus(added))
      }
    }
  } by {
    sums_are_held(packing, bracket, old bracket, change, sums, added)
  }

  words = bracket.size / 2
  spec is_packed =
    bracket.size % 2 == 0 and packing.is_packed(bracket) and packing.is_packed(change)
  var lower_carry: u64 = 0, upper_carry: u64 = 0
  for word in 0..words {
    invariant every at in word..words {
      bracket[at] == (old bracket)[at] and bracket[words + at] == (old bracket)[words + at]
    }

    invariant if is_packed {
      lower_carry <= 1
        and upper_carry <= 1
        and packing.is_sum(
          bracket[..words],
          (old bracket)[..words],
          change[..words],
          word,
          lower_carry,
        )
        and packing.is_sum(
          bracket[words..],
          (old bracket)[words..],
          change[words..],
          word,
          upper_carry,
        )
    }

    spec (before, lower_in, upper_in) = (bracket, lower_carry, upper_carry)
    bracket[word] = packing.add(bracket[word], change[word], edit lower_carry)
    bracket[words + word] =
      packing.add(bracket[words + word], change[words + word], edit upper_carry)
    proof if is_packed {
      packed.sum_goes_on(
        packing,
        before[..words],
        bracket[..words],
        (old bracket)[..words],
        change[..words],
        word,
        lower_in,
        lower_carry,
      )
      packed.sum_goes_on(
        packing,
        before[words..],
        bracket[words..],
        (old bracket)[words..],
        change[words..],
        word,
        upper_in,
        upper_carry,
      )
    }
  }
}
