// Recognizes a media query, such as `(prefers-color-scheme: dark)`.

// Whether the text is one pair of parentheses, with nothing inside that could close them, open
// anything else or start a comment, a string or an escape.
pub spec fn is_enclosed(text: [u8]) -> Bool {
  text.size >= 2
    and text[0] == '('
    and text[text.size - 1] == ')'
    and every at in 1..text.size - 1 {
      text[at] is 'a'..='z' | 'A'..='Z' | '0'..='9' | '-' | '.' | ':' | ' '
    }
}

// Returns the query as the sheet writes it, or none if the text isn't one feature and its value.
pub fn parse(text: Str) -> Text? {
  claim if result is some(query) { is_enclosed(query.bytes) }

  inside = try (try text.trim().strip_prefix("(")).strip_suffix(")")
  (before, after) = inside.cut(':')
  (feature, value) = (before.trim(), (try after).trim())
  if is_feature(feature) and is_value(value) { "({feature}: {value})" } else { none }
}

fn is_feature(text: Str) -> Bool { is_value(text) and not text.has('.') }

fn is_value(text: Str) -> Bool {
  not text.is_empty()
    and text.bytes.all(byte => byte.is_letter() or byte.is_digit() or byte is '-' | '.')
}
