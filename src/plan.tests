import ./model

fn bracket_after(plan: Plan, places: Size) -> List<u64> {
  var bracket = plan.greatest_sum + plan.greatest_sum
  plan.give_up(edit bracket, 0, places)
  bracket
}

test "one 9 and two other digits have cubes that add up to between 729 and 1753" {
  expect bracket_after(Plan(model.powers(10, 3)), 2) == [0x1_0729, 0x1_1753]
}

test "more places can be given up than the table has strides" {
  plan = Plan(model.listed([1, 2, 3, 4, 5, 6, 7, 8, 10, 1000], 100))
  bracket = bracket_after(plan, 70)
  expect (bracket[0], bracket[plan.words]) == (0x30070, 0x30700)
}

test "a negative sum is below the first number" {
  plan = Plan(model.listed([-1000, 3], 1))
  expect packed.is_less(bracket_after(plan, 1)[plan.words..], plan.first_number)
}
