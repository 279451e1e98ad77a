// Recognizes the name of a variable or a mode.
import ./safety { is_inert }

// Whether CSS reads the text as one word, after `--` or between quotes: it has no space, no control
// character, and none of ASCII's punctuation but `-` and `_`.
pub spec fn is_word(text: [u8]) -> Bool {
  text.size > 0 and every byte in text {
    byte is not (0..=',' | '.' | '/' | ':'..='@' | '['..='^' | '`' | '{'..=0x7f)
  }
}

// Whether the text can follow the `--` of a custom property with no escapes.
pub fn is_name(text: Str) -> Bool {
  claim result == is_word(text.bytes)
  claim if result { is_inert(text.bytes) }

  not text.is_empty() and text.bytes.all(is_name_byte)
}

pub fn is_name_byte(byte: u8) -> Bool {
  byte.is_letter() or byte.is_digit() or byte is '-' | '_' | 0x80..=0xff
}
