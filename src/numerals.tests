test "digits are letters up to base 36, and decimals between colons above it" {
  expect numeral([1, 0, 35], 36) == "10z"
  expect numeral([1, 0, 35], 37) == "1:0:35"
}
