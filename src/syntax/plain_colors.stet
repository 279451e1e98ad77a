// Recognizes a color that a browser doesn't have to work out. Each text has to be in lower case.
import colors
import ./separators { after_term }

// The colors that depend on the page or on the reader's palette, which colors.parse refuses. CSS's
// deprecated system colors are left out on purpose.
const contextual_colors: List<Text> = [
  "currentcolor",
  "accentcolor", "accentcolortext", "activetext", "buttonborder", "buttonface", "buttontext",
  "canvas", "canvastext", "field", "fieldtext", "graytext", "highlight", "highlighttext",
  "linktext", "mark", "marktext", "selecteditem", "selecteditemtext", "visitedtext",
]

pub fn is_plain_color(text: Str) -> Bool {
  contextual_colors.has(text) or (colors.parse(text) is not none and has_valid_channels(text))
}

// colors.parse accepts two kinds of channel that CSS doesn't.
fn has_valid_channels(color: Str) -> Bool {
  not lacks_percent_sign(color) and not has_unit_on_none(color)
}

// With commas, CSS needs percentages after a hue, and in all of rgb's channels or none of them.
fn lacks_percent_sign(color: Str) -> Bool {
  (first, some(rest)) = color.cut(',') else return false
  (second, some(others)) = rest.cut(',') else return false
  third = others.cut(',').0
  needs_signs = color.starts_with("hsl") or first.has('%')
  second.has('%') != needs_signs or third.has('%') != needs_signs
}

// `none` is a keyword and not a number, so nothing may be joined to it.
fn has_unit_on_none(color: Str) -> Bool {
  for at, byte in color.bytes {
    if color.bytes[..at].ends_with("none") and not after_term.has(byte) { return true }
  }

  false
}
