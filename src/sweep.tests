import ./model

test "any number of sweepers take the same steps, and find the same numbers" {
  asked = model.powers(10, 11)
  alone = run(asked, Int.max_value(), 1) else panic("it has a layout")
  shared = run(asked, alone.steps, each(2, 7), each(1, 1000)) else panic("it's within its limit")
  expect alone.found.size == 8
  expect shared.steps == alone.steps and shared.found.sorted() == alone.found.sorted()
}

test "a sweep that needs more steps than its limit gives nothing" {
  asked = model.powers(10, 7)
  whole = run(asked, Int.max_value(), 1) else panic("it has a layout")
  expect run(asked, each(0, 1, whole.steps / 2, whole.steps - 1), each(1, 4), 100) is none
}
