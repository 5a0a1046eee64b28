test "a row is stored and loaded at any position" {
  var column = List.filled(20, u32(99))
  store(edit column, 3, row(k => u32(k)))
  expect load(column, 4) == row(k => if k == 15 { 99 } else { u32(k + 1) })
}

test "a lookup reaches every block of a table" (indexes: [u8; lanes]) {
  var table = [[0; block_size]; 8]
  for at in 0..256 { table[at / block_size][at % block_size] = 1000 - at }
  found = look_up(table, 8, row(k => indexes[k]))
  for k in 0..lanes { expect found[k] == 1000 - Int(indexes[k]) }
}

test "each lane's running total is the sum up to that lane" (items: [u8; lanes]) {
  totals = running_totals(row(k => items[k]))
  for k in 0..lanes { expect totals[k] == items[..k + 1].sum(item => Int(item)) }
}

test "each target finds the last lane that isn't above it" (steps: [u8; lanes], targets: [u8; 16]) {
  rising = running_totals(row(k => steps[k] % 32))
  found = last_at_most(rising, row(k => targets[k]))
  for k in 0..lanes {
    expect found[k] == (rising.find_last_where(item => item <= targets[k]) else 0)
  }
}

test "the chosen lanes move to the front, in order" (bits: u16) {
  for chosen in [bits, ~bits, bits.reverse_bits()] {
    expected = List.filled_by(lanes, k => u32(k)).filter(k => (chosen >> Int(k)) & 1 == 1)
    expect pick(row(k => u32(k)), positions_of(chosen))[..expected.size] == expected
  }
}
