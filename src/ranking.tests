import ./model

test "digits are ranked by falling value" {
  ranking = Ranking(model.listed([5, -1, 9, 5], 3))
  expect ranking.rank_of == [1, 3, 0, 2]
  expect ranking.values.map(value => "{value}") == ["9", "5", "5", "-1"]
}

test "every sum has an extra 1, above the digits that it can have" {
  ranking = Ranking(model.powers(10, 3))
  expect ranking.sum_digits == 5 and ranking.sum_of_all(0).to_int() == 12_187
  expect ranking.first_number().to_int() == 10_100 and ranking.last_number().to_int() == 10_999
}
