// Recognizes a media query, such as `(prefers-color-scheme: dark)`.

// Returns the query as the sheet writes it, or none if the text isn't one feature and its value.
pub fn parse(text: Str) -> Text? {
  inside = try (try text.trim().strip_prefix("(")).strip_suffix(")")
  (before, after) = inside.cut(':')
  (feature, value) = (before.trim(), (try after).trim())
  if is_feature(feature) and is_value(value) { "({feature}: {value})" } else { none }
}

fn is_feature(text: Str) -> Bool { is_value(text) and not text.has('.') }

fn is_value(text: Str) -> Bool {
  not text.is_empty()
    and text.bytes.all(byte => byte.is_letter() or byte.is_digit() or byte is '-' | '.')
}
