// Recognizes a formula, which is a call with references in it, such as `calc(var(--gap) * 2)`.
import ../terms { holes_end_terms, is_term }
import ./safety { is_harmless, is_inert }
import ./separators { after_term, before_term }
import ./values { Kind, alias_target, hole, template_kind }

pub type Formula {
  pub readonly kind: Kind,
  pub readonly written: Text,
  // The written text with a hole for each reference, as in `calc($ * 2)`.
  pub readonly template: Text,
  // The variable that fills each hole.
  pub readonly names: List<Text>,
}
  // The sheet has it as it's written.
  claim is_inert(@written.bytes) and not @written.lower_ascii().contains("url(")
  claim is_term(@template.bytes) and holes_end_terms(@template.bytes) and @template.ends_with(")")

pub fn Formula.parse(text: Str) -> Formula? {
  claim if result is some(formula) { formula.written == text }

  if not is_harmless(text) { return none }
  (template, names) = cut_out_references(text)
  if names.is_empty() or not holes_stand_apart(template.bytes) { return none }
  Formula { kind: try template_kind(template), written: text, template, names }
}

// A reference has no parenthesis inside it, so only the innermost calls are tried.
fn cut_out_references(text: Str) -> (Text, List<Text>) {
  var template = "", names = List<Text>(), copied = 0, opened: Int? = none
  for at, byte in text.bytes {
    if byte == '(' { opened = at }
    if byte != ')' { continue }
    start = (opened.take() else continue) - "var".size
    name = alias_target(text.slice(start, at + 1) else continue) else continue
    template.add(text[copied..start])
    template.push(hole)
    names.push(name)
    copied = at + 1
  }

  template.add(text[copied..])
  (template, names)
}

// A browser never joins a reference to its neighbor, as a lookup would in `-var(--gap)`.
fn holes_stand_apart(template: [u8]) -> Bool {
  claim if result { holes_end_terms(template) }

  for at, byte in template {
    if byte != hole { continue }
    before = template.get(at - 1) else return false
    after = template.get(at + 1) else return false
    if not before_term.has(before) or not after_term.has(after) { return false }
  }

  true
}
