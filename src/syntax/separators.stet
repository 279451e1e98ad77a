// Finds where one value ends and the next begins.
//
// A *term* is a word or a whole call, such as `4px` or `calc(1px + 2px)`. The three sets below have
// the same separators, and differ only in their parentheses. `+` and `-` aren't in any, since they
// may be part of a number or a name.
import ../terms { is_term }

fn is_separator(byte: u8) -> Bool { byte is ' ' | '\t' | '\r' | '\n' | ',' | '*' | '/' }

// A term may come first in the parentheses around it. After a `)` it would touch a call.
pub const before_term = ascii_set_where(byte => is_separator(byte) or byte == '(')

// A term may come last in the parentheses around it. A `(` would go on with it, as a call.
pub const after_term = ascii_set_where(byte => is_separator(byte) or byte == ')')

// A word ends at either parenthesis, since a call's name is a word too.
pub const after_word = ascii_set_where(byte => is_separator(byte) or byte is '(' | ')')

// Whether the text is one word or one call. The planner relies on that, and colors.parse doesn't
// claim it.
pub fn is_one_term(text: [u8]) -> Bool {
  claim result == is_term(text)

  var depth = 0
  for byte in text {
    if depth <= 0 and after_term.has(byte) { return false }
    if byte == '(' { depth += 1 }
    if byte == ')' { depth -= 1 }
  }

  depth == 0 and not text.is_empty()
}
