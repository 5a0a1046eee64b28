// The values of the digits 0 to 4, in numbers of this length.
fn worth(text: Str, length: Length = 3) -> Text? {
  values = try Values.parse(text)
  values.puzzle(5, length).values.map(value => "{value}").join(" ")
}

test "each kind of formula gives its values" {
  expect worth("d^n") == "0 1 8 27 64"
  expect worth("d ^ 2") == "0 1 4 9 16"
  expect worth("10^d") == "1 10 100 1000 10000"
  expect worth("n^d") == "1 3 9 27 81"
  expect worth("d^d") == "1 1 4 27 256"
  expect worth("d!") == "1 1 2 6 24"
}

test "a factorial is the same alone as among all the digits' values" {
  for digit, value in Values.factorial.puzzle(200, 1).values {
    expect Values.factorial.value_of(digit, 1) == value
  }
}

test "either side of a power may add to d or n" {
  expect worth("d^(n+1)") == "0 1 16 81 256"
  expect worth("(d+1)^n") == "1 8 27 64 125"
  expect worth("2^(d+10)") == "1024 2048 4096 8192 16384"
  expect worth("( n + 2 ) ^ (d+1)") == "5 25 125 625 3125"
  expect worth("(d+007)^1") == "7 8 9 10 11"
  expect Values.parse("(d+0)^(n+0)") == Values.parse("d^n")
}

test "either side of a power may be one less than the length" {
  expect worth("d^(n-1)") == "0 1 4 9 16"
  expect worth("( n - 1 )^d") == "1 2 4 8 16"
  expect worth("(n-1)^(n-1)") == "4 4 4 4 4"
}

test "at length 1, (n-1) is 0, and 0^0 is still 1" {
  expect worth("d^(n-1)", length: 1) == "1 1 1 1 1"
  expect worth("(n-1)^d", length: 1) == "1 0 0 0 0"
}

test "any number that a formula may have can be added" (added: Size) {
  expect Values.parse("(d+{added})^(n+{added})") == :power(:digit(added), :length(added))
}

test "a sum may be larger than any number in a formula" {
  most = Size.largest()
  expect worth("(d+{most})^1") == [0, 1, 2, 3, 4].map(digit => "{most + digit}").join(" ")
  expect worth("1^({each("d", "n")}+{most})") == "1 1 1 1 1"
  expect worth("0^({each("d", "n")}+{most})") == "0 0 0 0 0"
  expect Values.parse("1^(n+{most + 1})") is none
}

test "a side of a power can't be any sum but (d+K), (n+K) or (n-1)" {
  side = each(
    "(d-1)",
    "(n-2)",
    "(n-0)",
    "(n-01)",
    "(n-1+1)",
    "(1-n)",
    "n-1",
    "(1+d)",
    "(d+n)",
    "(1+2)",
    "(d)",
    "(2)",
    "()",
    "(",
    "(d+)",
    "(+1)",
    "(x+1)",
    "n+1",
    "(n+1",
    "n+1)",
    "((n+1))",
    "(n+1+1)",
    "(n++1)",
    "(n+-0)",
    "(n+-1)",
    "(n+1 0)",
    "(n+1.5)",
  )
  expect Values.parse(each("{side}^2", "d^{side}")) is none
  expect Values.parse(each("(d+1)!", "(d+1)", "(d^n+1)")) is none
}

test "a list has whole numbers of any sign and size" {
  expect worth("7, -2,+3,0,7") == "7 -2 3 0 7"
  expect worth("0,0,0,0,{"9".repeat(6000)}") == "0 0 0 0 {"9".repeat(6000)}"
}

test "values that are neither a formula nor a list are refused" {
  expect Values.parse(
    each("", "d", "d^", "^2", "d^-1", "d^2^3", "x^2", "n!", "1,,2", "1,2,", "1.5,2")
  ) is none
}

test "a list only suits the base that it has values for" {
  expect Values.parse("1,2,3")?.suits(3) == true
  expect Values.parse("1,2,3")?.suits(each(2, 4)) == false
}

test "any list reads back" (first: Int, rest: List<Int>) {
  listed = ([first] + rest).map(value => Integer.from_int(value).mul_int(value).mul_int(value))
  expect Values.parse(listed.map(value => "{value}").join(each(",", " , "))) == :listed(listed)
}

// The claims leave these spellings out.
test "a + or leading zeros don't change a value" (number: Size) {
  zeros = "0".repeat(each(0, 1, 30))
  value = Integer.from_int(number)
  expect Values.parse("{zeros}{number},+{zeros}{number},-{zeros}{number}")
    == :listed([value, value, value.neg()])
}
