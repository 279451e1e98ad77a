// Finds where one value ends and the next begins.
import ../terms { is_term }

pub const term_ends = ascii_set(" \t\r\n,*/)")

// Whether the text is one word or one call. The planner relies on that, and colors.parse doesn't
// claim it.
pub fn is_one_term(text: [u8]) -> Bool {
  claim result == is_term(text)

  var depth = 0
  for byte in text {
    if depth <= 0 and term_ends.has(byte) { return false }
    if byte == '(' { depth += 1 }
    if byte == ')' { depth -= 1 }
  }

  depth == 0 and not text.is_empty()
}
