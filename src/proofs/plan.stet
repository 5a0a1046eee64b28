// Why a plan's table of strides is right.
part of plan

// The table has its first `count` strides, and nothing else.
spec fn has_strides(
  strides: [u64],
  ranking: Ranking,
  packing: Packing,
  words: Int,
  count: Int,
) -> Bool {
  opaque
  strides.size == 2 * words * count and every index in 0..count {
    are_held(
      packing,
      pair_at(strides, words, index),
      given_up(ranking, index / (max_stride + 1), index % (max_stride + 1)),
    )
  }
}

proof fn stride_is_added(
  strides: [u64],
  stride: [u64],
  ranking: Ranking,
  packing: Packing,
  words: Size,
  rank: Int,
  places: Int,
) {
  spec count = rank * (max_stride + 1) + places

  require rank >= 0, 0 <= places <= max_stride, has_strides(strides, ranking, packing, words, count)
  require stride.size == 2 * words, are_held(packing, stride, given_up(ranking, rank, places))

  claim has_strides(strides + stride, ranking, packing, words, count + 1)

  prove every index in 0..count {
    pair_at(strides + stride, words, index) == pair_at(strides, words, index)
  }
}

proof fn stride_is_found(plan: Plan, rank: Int, places: Int) {
  spec start = (rank * (max_stride + 1) + places) * (2 * plan.words)

  require 0 <= rank < plan.rank_of.size - 1, 0 <= places <= max_stride

  claim start + 2 * plan.words <= plan.strides.size
  claim are_held(
    plan.packing,
    plan.strides[start..start + 2 * plan.words],
    given_up(plan.ranking, rank, places),
  )

  index = rank * (max_stride + 1) + places
  prove are_held(
    plan.packing,
    pair_at(plan.strides, plan.words, index),
    given_up(plan.ranking, rank, places),
  )
}

pub proof fn pair_is_held(packing: Packing, lower: [u64], upper: [u64], sums: Sums) {
  require lower.size == upper.size,
    packing.holds(lower, sums.lower),
    packing.holds(upper, sums.upper)
  claim are_held(packing, lower + upper, sums)
}

proof fn zeros_are_held(packing: Packing, bracket: [u64]) {
  require bracket.size % 2 == 0, every word in bracket { word == 0 }
  claim are_held(packing, bracket, Sums { lower: 0, upper: 0 })

  packed.holds_zero(packing, bracket[..bracket.size / 2])
}

proof fn sums_are_held(
  packing: Packing,
  after: [u64],
  before: [u64],
  change: [u64],
  sums: Sums,
  added: Sums,
) {
  spec words = after.size / 2

  require before.size == after.size, change.size == after.size
  require if after.size % 2 == 0 and packing.is_packed(before) and packing.is_packed(change) {
    (any carry in 0..2 {
      packing.is_sum(after[..words], before[..words], change[..words], words, carry)
    })
      and (any carry in 0..2 {
        packing.is_sum(after[words..], before[words..], change[words..], words, carry)
      })
  }

  claim if are_held(packing, before, sums) and are_held(packing, change, added) {
    are_held(packing, after, sums.plus(added))
  }

  if are_held(packing, before, sums) and are_held(packing, change, added) {
    packed.holds_sum(
      packing,
      after[..words],
      before[..words],
      change[..words],
      sums.lower,
      added.lower,
    )
    packed.holds_sum(
      packing,
      after[words..],
      before[words..],
      change[words..],
      sums.upper,
      added.upper,
    )
  }
}
