// Counts choices of digit counts, which are what a search with no pruning would try one by one.
import big { Integer }

// The ways to share out `places` among this many different digits: places + digits - 1 choose
// places. There's no way to share out fewer than none.
pub fn count(places: Int, digits: Int) -> Integer {
  require digits >= 1

  if places < 0 { return Integer.from_int(0) }

  var ways = Integer.from_int(1)
  for factor in 1..=min(places, digits - 1) {
    division = ways.mul_int(places + digits - factor).div_rem_floor(Integer.from_int(factor))
    ways = division?.quotient else panic("the factors start at 1")
  }

  ways
}

expect count(3, 10).to_int() == 220
expect count(0, 10).to_int() == 1
expect count(7, 1).to_int() == 1
expect count(-1, 3).to_int() == 0
expect "{count(50, 51)}" == "100891344545564193334812497256"
