// Names and values are copied into the sheet as they're written, so anything that could end a
// declaration or hide a reference is refused.
import ./names { is_name_byte }

const value_punctuation = ascii_set(" \t\r\n#%.,+-*/()")

// Whether the text stays inside the declaration that it's written in.
pub spec fn is_inert(text: [u8]) -> Bool {
  has_no_delimiter(text) and not text.contains("/*") and parentheses_pair_up(text)
}

// Whether the text lacks every character that could end a declaration, a block, a string or a
// <style> element, or start a bracket, an escape or an !important.
spec fn has_no_delimiter(text: [u8]) -> Bool {
  every byte in text {
    byte is not (';' | '{' | '}' | '[' | ']' | '"' | '\'' | '<' | '\\' | '!')
  }
}

spec fn open_parentheses(text: [u8]) -> Int { text.count_of('(') - text.count_of(')') }

spec fn parentheses_pair_up(text: [u8]) -> Bool {
  open_parentheses(text) == 0 and every end in 0..=text.size { open_parentheses(text[..end]) >= 0 }
}

// A `--` could be a reference that goes stale without our knowing.
pub fn is_self_contained(text: Str) -> Bool {
  text.bytes.all(byte => byte.is_letter() or byte.is_digit() or value_punctuation.has(byte))
    and not text.contains("--")
    and is_harmless(text)
}

// A comment or an open parenthesis would swallow the next declaration, and a URL could be fetched.
// A form feed is one of the spaces that may be around the name in a reference.
pub fn is_harmless(text: Str) -> Bool {
  claim if result {
    is_inert(text.bytes) and not text.lower_ascii().contains("url(")
  }

  text.bytes.all(byte => is_name_byte(byte) or value_punctuation.has(byte) or byte == 0x0c)
    and not text.contains("/*")
    and not text.lower_ascii().contains("url(")
    and is_balanced(text)
}

pub fn is_balanced(text: Str) -> Bool {
  claim result == parentheses_pair_up(text.bytes)

  var depth = 0
  for at, byte in text.bytes {
    invariant depth == open_parentheses(text.bytes[..at])
    invariant every end in 0..=at { open_parentheses(text.bytes[..end]) >= 0 }

    if byte == '(' { depth += 1 }
    if byte == ')' { depth -= 1 }
    if depth < 0 { return false }
  }

  depth == 0
}
