// All that a walker needs to know of a puzzle, packed once before it starts. A branch's two bounds
// are stored together, the lower first.
import big { Integer }
import ./packed { Packing, Place }
import ./puzzle { Length, Puzzle }
import ./ranking { Ranking }

// How many places one addition can move. A table for every number of places would grow with the
// square of the length.
const max_stride = 32

pub type Plan {
  pub readonly length: Length,
  pub readonly packing: Packing,
  pub readonly words: Size,              // The size of each packed sum.
  pub readonly rank_of: List<Size>,      // By digit.
  pub readonly places: List<Place>,      // By position, with the units first.
  pub readonly first_number: List<u64>,  // The first and last numbers of this length.
  pub readonly last_number: List<u64>,
  pub readonly greatest_sum: List<u64>,  // The sum with the first rank's digit in every place.

  // For each rank but the last, what giving up 0 to max_stride places adds to the bounds.
  strides: List<u64>,
}

pub fn Plan.new(puzzle: Puzzle) -> Plan {
  ranking = Ranking(puzzle)
  packing = Packing(puzzle.base())
  words = packing.words_for(ranking.sum_digits)

  Plan {
    length: puzzle.length,
    packing,
    words,
    rank_of: ranking.rank_of,
    places: List.filled_by(puzzle.length, position => packing.place(position)),
    first_number: packing.pack(ranking.first_number(), words),
    last_number: packing.pack(ranking.last_number(), words),
    greatest_sum: packing.pack(ranking.sum_of_all(0), words),
    strides: stride_table(ranking.values, packing, words),
  }
}

// The values are in order of rank.
fn stride_table(values: [Integer], packing: Packing, words: Size) -> List<u64> {
  var strides = List<u64>()
  for rank in 0..values.size - 1 {
    one_place = packing.pack(values[values.size - 1].sub(values[rank]), words)
      + packing.pack(values[rank + 1].sub(values[rank]), words)
    var stride = List.filled(2 * words, u64(0))
    for _ in 0..=max_stride {
      strides.extend(stride)
      add_to_bounds(packing, edit stride, one_place)
    }
  }

  strides
}

// Lowers a branch's bounds, as `rank` gives up this many of its places to the later ranks.
pub inline fn Plan.give_up(self, edit bounds: [u64], rank: Size, places: Size) {
  var left = places
  loop {
    stride = min(left, max_stride)
    start = (rank * (max_stride + 1) + stride) * bounds.size
    add_to_bounds(@packing, edit bounds, @strides[start..start + bounds.size])
    if stride == left { break }
    left -= stride
  }
}

// The two sums don't wait for each other's carries, so the processor can add them side by side.
inline fn add_to_bounds(packing: Packing, edit bounds: [u64], change: [u64]) {
  require bounds.size == change.size

  words = bounds.size / 2
  var lower_carry: u64 = 0, upper_carry: u64 = 0
  for word in 0..words {
    bounds[word] = packing.add(bounds[word], change[word], edit lower_carry)
    bounds[words + word] = packing.add(bounds[words + word], change[words + word], edit upper_carry)
  }
}
