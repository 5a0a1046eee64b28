import ./helpers { walked }
import ./model

test "many walkers at once take the same steps as one, and find the same numbers" {
  (base, length) = each((10, 7), (5, 14), (3, 2), (16, 4))
  asked = model.powers(base, length)
  alone = walked(asked, Int.max_value(), turn_size: Int.max_value())
  expect walked(asked, alone.steps, turn_size: each(1, 2, 7, 100)) == alone
}

test "many walkers at once keep to one limit, and don't hide what they left" {
  asked = model.powers(10, 4)
  whole = walked(asked, Int.max_value())
  turn_size = each(1, 5)
  for limit in 0..whole.steps {
    part = walked(asked, limit, turn_size)
    expect part.steps == limit and not part.is_complete()
    expect part.choices_left.compare(Integer.from_int(whole.numbers.size - part.numbers.size)) >= 0
  }
}
