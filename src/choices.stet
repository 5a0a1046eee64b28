// Counts choices of digit counts, which are what a search with no pruning would try one by one.
import big { Integer }
import ./products { product, product_of, product_splits }

// The ways to share out `places` among this many different digits: the first gets either none, or
// at least one. There's no way to share out fewer than none.
pub spec fn ways(places: Int, digits: Int) -> Int {
  decreases max(places + 1, 0) + max(digits, 0)
  claim if places < 0 { result == 0 } else { result >= 1 }

  if places < 0 { return 0 }
  if digits <= 1 { 1 } else { ways(places, digits - 1) + ways(places - 1, digits) }
}

// The ways to share out any number of places from `fewest` to `most`.
pub spec fn ways_between(fewest: Int, most: Int, digits: Int) -> Int {
  decreases most - fewest + 1
  claim result >= 0 and if 0 <= fewest <= most { result >= 1 }

  if most < fewest { 0 } else { ways_between(fewest, most - 1, digits) + ways(most, digits) }
}

// Works out `ways` as places + digits - 1 choose places.
pub fn count(places: Int, digits: Int) -> Integer {
  require digits >= 1
  claim result.value() == ways(places, digits)

  if places < 0 { return Integer.from_int(0) }

  (fewer, more) = (min(places, digits - 1), max(places, digits - 1))
  proof {
    is_a_ratio(fewer, more + 1)
    is_symmetric(places, digits)
  }

  division = product(more + 1, more + fewer).div_rem_floor(product(1, fewer))
  division?.quotient else panic("the factors start at 1")
}

// Works out `ways_between` from two counts, however far apart its ends are.
pub fn count_between(fewest: Int, most: Int, digits: Int) -> Integer {
  require digits >= 1, fewest <= most + 1
  claim result.value() == ways_between(fewest, most, digits)

  if most < fewest { return Integer.from_int(0) }

  proof ways_add_up(fewest, most, digits)
  count(most, digits + 1).sub(count(fewest - 1, digits + 1))
}

// Has `ways` worked out in advance, for a search that has many branches to count.
pub type Table { rows: List<List<Integer>> }  // By digits, and then by places, from -1 up.
  claim every digits, row in @rows { is_row(row, digits) }

spec fn is_row(row: [Integer], digits: Int) -> Bool {
  every at, entry in row { entry.value() == ways(at - 1, digits) }
}

pub fn Table.new(most_places: Size, most_digits: Size) -> Table {
  var rows = List<List<Integer>>()
  for digits in 0..most_digits + 1 {
    invariant rows.size == digits and every done, row in rows { is_row(row, done) }

    var row: List<Integer> = [Integer.from_int(0)]
    for at in 1..most_places + 2 {
      invariant row.size == at and is_row(row, digits)

      row.push(
        if digits <= 1 { Integer.from_int(1) } else { rows[digits - 1][at].add(row[at - 1]) }
      )
    }

    rows.push(row)
  }

  Table { rows }
}

pub fn Table.between(self, fewest: Size, most: Size, digits: Int) -> Integer {
  require fewest <= most, digits >= 1
  claim result.value() == ways_between(fewest, most, digits)

  proof ways_add_up(fewest, most, digits)
  row = @rows[digits + 1]
  row[most + 1].sub(row[fewest])
}

// Sharing out at most n places is sharing n among one more digit.
pub proof fn ways_add_up(fewest: Int, most: Int, digits: Int) {
  require digits >= 1, fewest <= most + 1
  decreases most - fewest + 1
  claim ways_between(fewest, most, digits) == ways(most, digits + 1) - ways(fewest - 1, digits + 1)

  if fewest <= most { ways_add_up(fewest, most - 1, digits) }
}

proof fn one_more_place(places: Int, digits: Int) {
  require places >= -1, digits >= 1
  decreases places + digits
  claim (places + 1) * ways(places + 1, digits) == digits * ways(places, digits + 1)

  if places >= 0 {
    one_more_place(places - 1, digits)
    if digits > 1 { one_more_place(places, digits - 1) }
  }
}

proof fn is_a_ratio(places: Int, digits: Int) {
  require places >= 0, digits >= 1
  decreases places
  claim ways(places, digits) * product_of(1, places) == product_of(digits, digits + places - 1)

  if places > 0 {
    is_a_ratio(places - 1, digits + 1)
    one_more_place(places - 1, digits)
    product_splits(digits, digits, digits + places - 1)
  } else {
    is_symmetric(0, digits)
  }
}

proof fn is_symmetric(places: Int, digits: Int) {
  require places >= 0, digits >= 1
  decreases places + digits
  claim ways(places, digits) == ways(digits - 1, places + 1)

  if places > 0 { is_symmetric(places - 1, digits) }
  if digits > 1 { is_symmetric(places, digits - 1) }
}

expect count(3, 10).to_int() == 220
expect count(0, 10).to_int() == 1
expect count(7, 1).to_int() == 1
expect count(-1, 3).to_int() == 0
expect count_between(2, 3, 10).to_int() == 55 + 220
expect count_between(4, 3, 10).to_int() == 0
expect "{count(50, 51)}" == "100891344545564193334812497256"

test "a table has what counting gives" {
  (places, digits) = (each(0, 1, 9, 90), each(1, 2, 6, 70))
  counted = Table(90, 71)
  expect counted.between(places, places, digits) == count(places, digits)
  expect counted.between(0, places, digits) == count(places, digits + 1)
}
