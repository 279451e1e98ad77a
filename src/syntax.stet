// Recognizes the names and values that a theme may hold. They're copied into the sheet as they're
// written, so anything that could end a declaration or hide a reference is refused.
import colors
import ./calls
import ./terms { finishes_term, is_term }

pub type Kind = color | size

// Stands for a reference in a formula's template. No value that a theme gives may have one.
pub const hole = '$'

const value_punctuation = ascii_set(" \t\r\n#%.,+-*/()")
pub const term_ends = ascii_set(" \t\r\n,*/)")
const letters = ascii_set_where(c => c is 'a'..='z')
const word_bytes = ascii_set_where(c => c is 'a'..='z' | '0'..='9' | '-')

const length_units: List<Text> = [
  "%", "px", "cm", "mm", "q", "in", "pt", "pc",
  "em", "rem", "ex", "rex", "ch", "rch", "cap", "rcap", "ic", "ric", "lh", "rlh",
  "vw", "vh", "vi", "vb", "vmin", "vmax", "svw", "svh", "svi", "svb", "svmin", "svmax",
  "lvw", "lvh", "lvi", "lvb", "lvmin", "lvmax", "dvw", "dvh", "dvi", "dvb", "dvmin", "dvmax",
  "cqw", "cqh", "cqi", "cqb", "cqmin", "cqmax",
]

// The colors that depend on the page or on the reader's palette, which colors.parse refuses. CSS's
// deprecated system colors are left out on purpose.
const contextual_colors: List<Text> = [
  "currentcolor",
  "accentcolor", "accentcolortext", "activetext", "buttonborder", "buttonface", "buttontext",
  "canvas", "canvastext", "field", "fieldtext", "graytext", "highlight", "highlighttext",
  "linktext", "mark", "marktext", "selecteditem", "selecteditemtext", "visitedtext",
]

// Whether the text stays inside the declaration that it's written in.
pub spec fn is_inert(text: [u8]) -> Bool {
  has_no_delimiter(text) and not text.contains("/*") and parentheses_pair_up(text)
}

// Whether the text lacks every character that could end a declaration, a block, a string or a
// <style> element, or start a bracket, an escape or an !important.
spec fn has_no_delimiter(text: [u8]) -> Bool {
  every byte in text {
    byte is not (';' | '{' | '}' | '[' | ']' | '"' | '\'' | '<' | '\\' | '!')
  }
}

spec fn open_parentheses(text: [u8]) -> Int { text.count_of('(') - text.count_of(')') }

spec fn parentheses_pair_up(text: [u8]) -> Bool {
  open_parentheses(text) == 0 and every end in 0..=text.size { open_parentheses(text[..end]) >= 0 }
}

// Whether CSS reads the text as one word, after `--` or between quotes: it has no space, no control
// character, and none of ASCII's punctuation but `-` and `_`.
pub spec fn is_word(text: [u8]) -> Bool {
  text.size > 0 and every byte in text {
    byte is not (0..=',' | '.' | '/' | ':'..='@' | '['..='^' | '`' | '{'..=0x7f)
  }
}

// Whether the text can follow the `--` of a custom property with no escapes.
pub fn is_name(text: Str) -> Bool {
  claim result == is_word(text.bytes)
  claim if result { is_inert(text.bytes) }

  not text.is_empty() and text.bytes.all(is_name_byte)
}

fn is_name_byte(byte: u8) -> Bool {
  byte.is_letter() or byte.is_digit() or byte is '-' | '_' | 0x80..=0xff
}

// Returns the name in `var(--name)`.
pub fn alias_target(text: Str) -> Str? {
  (function, arguments) = try split_call(text)
  name = try arguments.trim().strip_prefix("--")
  if function.equals_no_case_ascii("var") and is_name(name) { name } else { none }
}

// Returns the kind of a value that refers to no variable, or none if it isn't such a value.
pub fn literal_kind(text: Str) -> Kind? {
  claim if result is not none { is_inert(text.bytes) }
  claim if result is not none { not text.contains("--") }

  // Nothing is fetched, and CSS pairs the parentheses as is_inert does, which it wouldn't in a URL.
  claim if result is not none { not text.lower_ascii().contains("url(") }

  claim if result is not none { is_term(text.bytes) }

  if not is_self_contained(text) or not is_one_term(text.bytes) { return none }
  lower = text.lower_ascii()
  if is_plain_color(lower) { return :color }
  if is_length(lower) { :size } else { call_kind(lower) }
}

// Returns the kind of a call that has a hole for each of its references. A digit takes a hole's
// place in the checks that know nothing of holes.
pub fn template_kind(template: Str) -> Kind? {
  claim if result is not none { is_term(template.bytes) and template.ends_with(")") }

  if not is_self_contained(template.replace("$", "0")) { return none }
  if is_one_term(template.bytes) { call_kind(template.lower_ascii()) } else { none }
}

fn call_kind(lower: Str) -> Kind? {
  (function, arguments) = try split_call(lower)
  kind = try calculated_kind(function)
  if kind == :color and has_length(arguments.bytes) { return none }
  if not arguments.is_blank() and calls.values_fit(lower, kind) { kind } else { none }
}

// The browser works these out, and their grammar is left for it to judge.
table calculated_kind(function: Str) -> Kind? {
  "calc" or "min" or "max" or "clamp" or "round" or "env" => :size
  "color-mix" or "light-dark" => :color
  else                        => none
}

// A `--` could be a reference that goes stale without our knowing.
fn is_self_contained(text: Str) -> Bool {
  text.bytes.all(byte => byte.is_letter() or byte.is_digit() or value_punctuation.has(byte))
    and not text.contains("--")
    and is_harmless(text)
}

// A comment or an open parenthesis would swallow the next declaration, and a URL could be fetched.
// A form feed is one of the spaces that may be around the name in a reference.
pub fn is_harmless(text: Str) -> Bool {
  claim if result {
    is_inert(text.bytes) and not text.lower_ascii().contains("url(")
  }

  text.bytes.all(byte => is_name_byte(byte) or value_punctuation.has(byte) or byte == 0x0c)
    and not text.contains("/*")
    and not text.lower_ascii().contains("url(")
    and is_balanced(text)
}

fn is_balanced(text: Str) -> Bool {
  claim result == parentheses_pair_up(text.bytes)

  var depth = 0
  for at, byte in text.bytes {
    invariant depth == open_parentheses(text.bytes[..at])
    invariant every end in 0..=at { open_parentheses(text.bytes[..end]) >= 0 }

    if byte == '(' { depth += 1 }
    if byte == ')' { depth -= 1 }
    if depth < 0 { return false }
  }

  depth == 0
}

// Whether the text is one word or one call. The planner relies on that, and colors.parse doesn't
// claim it.
fn is_one_term(text: [u8]) -> Bool {
  claim result == is_term(text)

  var depth = 0
  for byte in text {
    if depth <= 0 and term_ends.has(byte) { return false }
    if byte == '(' { depth += 1 }
    if byte == ')' { depth -= 1 }
  }

  depth == 0 and not text.is_empty()
}

// Splits `function(arguments)`, if that one call is the whole text.
fn split_call(text: Str) -> (Str, Str)? {
  (function, rest) = text.cut('(')
  arguments = try (try rest).strip_suffix(")")
  if is_balanced(arguments) { (function, arguments) } else { none }
}

pub fn is_plain_color(text: Str) -> Bool {
  if contextual_colors.has(text) { return true }
  colors.parse(text) is not none and not lacks_percent_sign(text) and not has_unit_on_none(text)
}

// colors.parse reads `none` as a number, and so lets it have a unit.
fn has_unit_on_none(color: Str) -> Bool {
  for at, byte in color.bytes {
    if color.bytes[..at].ends_with("none") and not term_ends.has(byte) { return true }
  }

  false
}

// With commas, CSS needs percentages after a hue, and in all of rgb's channels or none of them.
// colors.parse doesn't check that.
fn lacks_percent_sign(color: Str) -> Bool {
  (first, some(rest)) = color.cut(',') else return false
  (second, some(others)) = rest.cut(',') else return false
  third = others.cut(',').0
  needs_signs = color.starts_with("hsl") or first.has('%')
  second.has('%') != needs_signs or third.has('%') != needs_signs
}

pub fn is_length(text: Str) -> Bool {
  if is_number(text) { return text.to_float() == 0.0 }
  length_units.any(unit => text.strip_suffix(unit) is some(number) and is_number(number))
}

// Whether any number in the text has a length's unit, even with no space around it, as in `1%+4px`.
// The digits in a name or a hex color aren't a number. The text has to be in lower case.
fn has_length(text: [u8]) -> Bool {
  var at = 0
  while text.get(at) is some(byte) {
    start = at + 1
    if byte.is_digit() {
      at = text.skip(start, letters)
      if length_units.any(unit => unit.bytes == text[start..at]) { return true }
    } else {
      at = if byte.is_letter() or byte == '#' { text.skip(start, word_bytes) } else { start }
    }
  }

  false
}

// Every size but a bare zero ends with a unit, a percent sign or a parenthesis.
pub fn lacks_unit(size: [u8]) -> Bool { size.last() is some('0'..='9') }

// This is stricter than to_float, since CSS has no "1." or "inf".
fn is_number(text: Str) -> Bool {
  (mantissa, exponent) = without_sign(text).cut('e')
  if exponent is some(power) and not is_digits(without_sign(power)) { return false }
  (whole, fraction) = mantissa.cut('.')
  places = fraction else return is_digits(whole)
  is_digits(places) and (whole.is_empty() or is_digits(whole))
}

fn without_sign(text: Str) -> Str { text.strip_prefix("-") else text.trim_prefix("+") }

fn is_digits(text: Str) -> Bool {
  not text.is_empty() and text.bytes.all(byte => byte.is_digit())
}
