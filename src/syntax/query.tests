test "a query in the sheet's own form is kept as it is" {
  text = each("(prefers-color-scheme: dark)", "(max-width: 37.5em)", "(-X-2: Y)", "(1: .)")
  expect parse(text) == text
}

test "the only space that's kept is one after the colon" {
  text = each("(pointer:coarse)", " ( pointer :coarse ) ", "\n(\tpointer  :  coarse\r\n)\t")
  expect parse(text) == "(pointer: coarse)"
}

test "a query has just one feature and one value, in one pair of parentheses" {
  text = each(
    "",
    " ",
    "(",
    "()",
    "(:)",
    "(: b)",
    "(a: b",
    "a: b)",
    "((a: b))",
    "(a: b: c)",
    "(a b: c)",
    "(a: b c)",
    "(größe: b)",
    "not (a: b)",
    "(a: b), (c: d)",
  )
  expect parse(text) is none
}

test "a feature has only letters, digits and hyphens, and a value may also have dots" {
  byte = u8(each(0..128))
  is_allowed = byte is 'a'..='z' | 'A'..='Z' | '0'..='9' | '-'
  expect (parse("(a{Char(byte)}b: c)") is not none) == is_allowed
  expect (parse("(a: b{Char(byte)}c)") is not none) == (is_allowed or byte == '.')
  expect parse("(a: b){Char(byte)}c") is none and parse("c{Char(byte)}(a: b)") is none
}
