part of terms

proof fn term_is_passed(term: [u8], open: Int, rest: [u8], depth: Int) {
  require finishes_term(term, open), open >= 0, depth >= 0
  decreases term.size
  claim first_term(term + rest, open + depth) == term + first_term(rest, depth)
  claim past_term(term + rest, open + depth) == past_term(rest, depth)
  claim finishes_term(term + rest, open + depth) == finishes_term(rest, depth)

  if term.size > 0 {
    term_is_passed(term[1..], depth_after(term[0], open), rest, depth)
  }
}

// The texts that are left once the start of a template is filled.
spec fn texts_after(start: [u8], texts: [List<u8>]) -> [List<u8>] {
  texts[min(start.count_of(hole), texts.size)..]
}

pub proof fn filling_keeps_terms(template: [u8], texts: [List<u8>], depth: Int) {
  spec first = first_term(template, depth)

  require are_terms(texts), depth >= 0
  decreases template.size

  claim first_term(filled(template, texts), depth) == filled(first, texts)
  claim past_term(filled(template, texts), depth)
    == filled(past_term(template, depth), texts_after(first, texts))
  claim finishes_term(filled(template, texts), depth) == finishes_term(template, depth)

  if template.is_empty() or texts.is_empty() { return }
  if template[0] == hole {
    filling_keeps_terms(template[1..], texts[1..], depth)
    term_is_passed(texts[0], 0, filled(template[1..], texts[1..]), depth)
    prove first[1..] == first_term(template[1..], depth)
  } else if depth > 0 or not ends_term(template[0]) {
    filling_keeps_terms(template[1..], texts, depth_after(template[0], depth))
  }
}
