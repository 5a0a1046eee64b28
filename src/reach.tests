import ./helpers { parsed }
import ./model

fn bound_of(text: Str, base: Base) -> Length { bound(parsed(text), base) }

test "the bounds of well-known families" {
  expect bound_of("d^n", 10) == 61
  expect bound_of("d^n", 13) == 88
  expect bound_of("n^d", 10) == 12
  expect bound_of("d!", 10) == 8
  expect bound_of("d^d", 10) == 11
}

test "a sum that just equals the first number of its length is within reach" {
  expect bound_of("250,250,-99999,0,0,0,0,0,0,0", 10) == 5
  expect bound_of("249,249,-99999,0,0,0,0,0,0,0", 10) == 4
  expect bound_of("d^n", 2) == 3
  expect bound_of("0^d", 2) == 3
}

test "length 1 is within reach even if no value is positive" {
  expect bound_of(each("0,-5", "0,0", "-7,-5"), 2) == 2
}

test "a list or a formula with d has a bound, and no other formula is asked for one" {
  expect parsed(each("1,1", "d!", "d^n", "n^d", "d^d", "d^0", "1^d")).depends_on_digit()
  expect not parsed(each("2^n", "n^2", "n^n", "2^3")).depends_on_digit()
}

test "a formula's bound is the one that trying every length and digit gives" {
  values = parsed(each("d^n", "n^d", "d^d", "d!", "d^0", "d^1", "d^7", "0^d", "1^d", "2^d", "99^d"))
  base = each(2..14)
  expect bound(values, base) == model.bound(120, length => values.puzzle(base, length))
}

test "the bound of a formula that adds to d or n is the one that trying every length gives" {
  values = parsed(
    each("d^(n+1)", "d^(n+3)", "(n+2)^d", "(n+9)^(d+2)", "(d+3)^d", "(d+1)^4", "0^(d+1)", "2^(d+5)")
  )
  base = each(2..14)
  expect not values.keeps_pace()
  expect bound(values, base) == model.bound(220, length => values.puzzle(base, length))
}

test "the bound of a formula with (n-1) is the one that trying every length gives" {
  values = parsed(each("d^(n-1)", "(n-1)^d", "(n-1)^(d+1)", "(n-1)^(d+9)"))
  base = each(2..14)
  expect bound(values, base) == model.bound(120, length => values.puzzle(base, length))
}

test "a list's bound is the one that trying every length gives" (
  lowest: [Int; 2],
  others: List<Int>,
) {
  listed = lowest + others
  expect bound(:listed(listed.map(value => Integer.from_int(value))), listed.size)
    == model.bound(80, length => model.listed(listed, length))
}

test "under a formula, a length is past the bound just when it's that or more" {
  values =
    parsed(each("d^n", "n^d", "d!", "0^d", "d^30", "d^(n+9)", "d^(n-1)", "(n-1)^d", "(n+9)^(d+2)"))
  base = each(2, 3, 4, 10)
  first = model.bound(400, length => values.puzzle(base, length))
  for length in 1..first + 9 {
    expect is_past_bound(values, base, length) == (length >= first)
  }

  expect is_past_bound(values, base, Size.largest())
}

test "under a list, a length is past the bound just when it's that or more" (
  lowest: [Int; 2],
  others: List<Int>,
  length: Length,
) {
  listed = lowest + others
  values: Values = :listed(listed.map(value => Integer.from_int(value)))
  first = model.bound(80, tried => model.listed(listed, tried))
  for tried in [length, first - 1, first] {
    expect is_past_bound(values, listed.size, tried) == (tried >= first)
  }
}

test "a short length is told from the bound without finding it" {
  expect not is_past_bound(parsed(each("d^n", "d^(n-1)")), Size.largest(), each(1, 3, 1000))
}

test "a formula that keeps pace has no bound" {
  values = parsed(each("(d+1)^n", "(d+1)^(n+1)", "(d+1)^(n-1)", "(d+20)^n"))
  base = each(2..14)
  expect values.keeps_pace() and model.bound(160, length => values.puzzle(base, length)) == 161
}

test "sums that fall short at length 2 may catch up" {
  // Two digits add up to 2, but three to as much as 1,536.
  expect parsed("(n-1)^d").puzzle(10, 2).falls_short()
  expect bound_of("(n-1)^d", 10) == 12
}
