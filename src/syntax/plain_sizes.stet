// Recognizes a size that a browser doesn't have to work out. Each text has to be in lower case.

const letters = ascii_set_where(c => c is 'a'..='z')
const word_bytes = ascii_set_where(c => c is 'a'..='z' | '0'..='9' | '-')

const length_units: List<Text> = [
  "px", "cm", "mm", "q", "in", "pt", "pc",
  "em", "rem", "ex", "rex", "ch", "rch", "cap", "rcap", "ic", "ric", "lh", "rlh",
  "vw", "vh", "vi", "vb", "vmin", "vmax", "svw", "svh", "svi", "svb", "svmin", "svmax",
  "lvw", "lvh", "lvi", "lvb", "lvmin", "lvmax", "dvw", "dvh", "dvi", "dvb", "dvmin", "dvmax",
  "cqw", "cqh", "cqi", "cqb", "cqmin", "cqmax",
]

pub fn is_plain_size(text: Str) -> Bool { is_percentage(text) or is_length(text) }

fn is_percentage(text: Str) -> Bool { text.strip_suffix("%") is some(number) and is_number(number) }

// As in CSS, a zero is a length even without a unit.
pub fn is_length(text: Str) -> Bool {
  if is_number(text) { return text.to_float() == 0.0 }
  length_units.any(unit => text.strip_suffix(unit) is some(number) and is_number(number))
}

// Whether any number in the text has a length's unit, even with no space around it, as in `1%+4px`.
// The digits in a name or a hex color aren't a number.
pub fn has_length(text: [u8]) -> Bool {
  var at = 0
  while text.get(at) is some(byte) {
    start = at + 1
    if byte.is_digit() {
      at = text.skip(start, letters)
      if length_units.any(unit => unit.bytes == text[start..at]) { return true }
    } else {
      at = if byte.is_letter() or byte == '#' { text.skip(start, word_bytes) } else { start }
    }
  }

  false
}

// Every size but a bare zero ends with a unit, a percent sign or a parenthesis.
pub fn lacks_unit(size: [u8]) -> Bool { size.last() is some('0'..='9') }

// This is stricter than to_float, since CSS has no "1." or "inf".
fn is_number(text: Str) -> Bool {
  (mantissa, exponent) = without_sign(text).cut('e')
  if exponent is some(power) and not is_digits(without_sign(power)) { return false }
  (whole, fraction) = mantissa.cut('.')
  places = fraction else return is_digits(whole)
  is_digits(places) and (whole.is_empty() or is_digits(whole))
}

fn without_sign(text: Str) -> Str { text.strip_prefix("-") else text.trim_prefix("+") }

fn is_digits(text: Str) -> Bool {
  not text.is_empty() and text.bytes.all(byte => byte.is_digit())
}
