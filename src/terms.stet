// Why two values that differ do so along just one chain of references each. Only claims use this.
//
// A *term* is a word or a call, and every value is one. A *probe* finds a byte of a text by going
// into terms and past them. It passes a term whatever that holds, so it enters at most one of a
// formula's holes, and the texts in the others don't matter to it.
part proofs/terms

import ./meaning { filled }
import ./syntax/values { hole }

pub spec fn ends_term(byte: u8) -> Bool { byte is ' ' | '\t' | '\r' | '\n' | ',' | '*' | '/' | ')' }

pub spec fn depth_after(byte: u8, depth: Int) -> Int {
  if byte == '(' { depth + 1 } else if byte == ')' { depth - 1 } else { depth }
}

// Whether the text is all the rest of a term that has this many parentheses open.
pub spec fn finishes_term(text: [u8], depth: Int) -> Bool {
  if text.is_empty() { return depth == 0 }
  if depth <= 0 and ends_term(text[0]) { return false }
  finishes_term(text[1..], depth_after(text[0], depth))
}

pub spec fn is_term(text: [u8]) -> Bool { text.size > 0 and finishes_term(text, 0) }

// Whether no hole is joined to what follows it.
pub spec fn holes_end_terms(template: [u8]) -> Bool {
  every at in 1..template.size { template[at - 1] != hole or ends_term(template[at]) }
}

spec fn first_term(text: [u8], depth: Int) -> [u8] {
  claim result.size <= text.size and result == text[..result.size]

  if text.is_empty() or (depth <= 0 and ends_term(text[0])) { return [] }
  [text[0]] + first_term(text[1..], depth_after(text[0], depth))
}

spec fn past_term(text: [u8], depth: Int) -> [u8] {
  claim text == first_term(text, depth) + result

  if text.is_empty() or (depth <= 0 and ends_term(text[0])) { return text }
  past_term(text[1..], depth_after(text[0], depth))
}

// Drops the first byte, and all that comes after the term that it starts.
spec fn into_term(text: [u8]) -> [u8] {
  if text.is_empty() { return [] }
  if ends_term(text[0]) { text[1..] } else { first_term(text[1..], depth_after(text[0], 0)) }
}

pub type Step = into | past

pub spec fn byte_at(text: [u8], probe: [Step]) -> u8? {
  decreases probe.size

  if probe.is_empty() { return text.first() }
  byte_at(if probe[0] == :into { into_term(text) } else { past_term(text, 0) }, probe[1..])
}

// A probe that tells two texts apart, if they differ.
pub spec fn difference(a: [u8], b: [u8]) -> [Step] {
  decreases a.size
  claim a == b or byte_at(a, result) != byte_at(b, result)

  if a.is_empty() or a.first() != b.first() { return [] }
  if ends_term(a[0]) or into_term(a) != into_term(b) {
    return [Step.into] + difference(into_term(a), into_term(b))
  }

  [Step.past] + difference(past_term(a, 0), past_term(b, 0))
}

// Which of a template's holes a probe enters, and what's left of the probe there.
pub spec data HoleProbe { hole: Int, probe: List<Step> }

pub spec fn probe_in_hole(template: [u8], probe: [Step]) -> HoleProbe? {
  decreases probe.size
  claim if result is some(inside) { inside.hole >= 0 }

  if probe.first() == :past {
    later = try probe_in_hole(past_term(template, 0), probe[1..])
    return HoleProbe {
      hole: first_term(template, 0).count_of(hole) + later.hole,
      probe: later.probe,
    }
  }

  if template.first() == hole { return HoleProbe { hole: 0, probe } }
  if probe.is_empty() { none } else { probe_in_hole(into_term(template), probe[1..]) }
}

pub spec fn are_terms(texts: [List<u8>]) -> Bool {
  every text in texts { is_term(text) }
}

// What a probe finds in a filled template depends on just the text in the hole that it enters.
pub proof fn one_hole_matters(template: [u8], texts: [List<u8>], probe: [Step]) {
  require holes_end_terms(template), are_terms(texts)
  decreases probe.size
  claim byte_at(filled(template, texts), probe)
    == if probe_in_hole(template, probe) is some(inside) and inside.hole < texts.size {
      byte_at(texts[inside.hole], inside.probe)
    } else {
      byte_at(template, probe)
    }

  if template.is_empty() or texts.is_empty() { return }
  if probe.first() == :past {
    filling_keeps_terms(template, texts, 0)
    left = texts_after(first_term(template, 0), texts)
    one_hole_matters(past_term(template, 0), left, probe[1..])
  } else if template[0] == hole {
    rest = filled(template[1..], texts[1..])

    // So the hole's text is the whole of the first term.
    prove rest.is_empty() or ends_term(rest[0])
    term_is_passed(texts[0], 0, rest, 0)
    term_is_passed(texts[0], 0, [], 0)
  } else if probe.size > 0 {
    if not ends_term(template[0]) {
      filling_keeps_terms(template[1..], texts, depth_after(template[0], 0))
    }

    one_hole_matters(into_term(template), texts, probe[1..])
  }
}
