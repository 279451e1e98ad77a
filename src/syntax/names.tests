test "names are what CSS allows without escapes" {
  expect is_name(each("gap", "Gray_900", "2xl", "-x", "größe"))
  expect not is_name(each("", "a b", "a.b", "a:b", "a;", "a\"]", "a)", "a\n"))
}
