test "a length is read, and so is a rising range" {
  expect Lengths.parse("7") == Lengths { first: 7, last: 7 }
  expect Lengths.parse("1..39") == Lengths { first: 1, last: 39 }
  expect Lengths.parse(each("", "0", "-3", "5..4", "0..4", "3..", "..3", "1..2..3", "x")) is none
}

test "all is read alone, or as the end of a range" {
  expect Lengths.parse(each("all", "1..all")) == Lengths { first: 1, last: none }
  expect Lengths.parse("39..all") == Lengths { first: 39, last: none }
  expect Lengths.parse(each("0..all", "all..5", "all..all", "all..", "..all", "1..2..all")) is none
}
