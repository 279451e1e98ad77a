test "a percentage is a size, but not a length" {
  expect is_plain_size("50%") and not is_length("50%") and not has_length("calc(50% * 2)")
  length = each("0", "4px", "-.5rem")
  expect is_plain_size(length) and is_length(length)
}
