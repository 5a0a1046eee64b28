// Products of whole numbers in a row, for factorials and for counting choices.
import big { Integer }

// Any more factors than this are multiplied in halves.
const few_factors = 32

pub spec fn product_of(first: Int, last: Int) -> Int {
  decreases last - first + 1
  claim if first >= 1 { result >= 1 }

  if last < first { 1 } else { product_of(first, last - 1) * last }
}

// Two long numbers are multiplied far sooner than one of them could be by all the other's factors.
pub fn product(first: Int, last: Int) -> Integer {
  claim result.value() == product_of(first, last)

  if last - first >= few_factors {
    middle = (first + last) / 2
    proof product_splits(first, middle, last)
    return product(first, middle).mul(product(middle + 1, last))
  }

  var total = Integer.from_int(1)
  for factor in first..last + 1 { total = total.mul_int(factor) }

  total
}

pub proof fn product_splits(first: Int, middle: Int, last: Int) {
  require first - 1 <= middle <= last
  decreases last - middle
  claim product_of(first, last) == product_of(first, middle) * product_of(middle + 1, last)

  if middle < last { product_splits(first, middle, last - 1) }
}

expect product(1, 0).to_int() == 1
expect product(4, 6).to_int() == 120

test "a long product is the one that multiplying by each factor gives" {
  first = each(1, 7, Size.largest())
  var total = Integer.from_int(1)
  for last in first..first + 5 * few_factors {
    total = total.mul_int(last)
    expect product(first, last) == total
  }
}
