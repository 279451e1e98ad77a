// What a loaded theme means. The claims are written in these terms, and none of this is built.
part proofs/meaning

import ./mode_set { is_subset }
import ./resolve { LoadedVariable, Rule, Value, VariableId }
import ./syntax/values { hole }

pub spec fn applies(rule: Rule, active: [Size]) -> Bool { is_subset(rule.modes.members, active) }

// The strongest of the rules that apply.
pub spec fn strongest(rules: [Rule], active: [Size]) -> Rule? {
  rules.first_where(rule => is_strongest(rule, rules, active))
}

pub spec fn is_strongest(rule: Rule, rules: [Rule], active: [Size]) -> Bool {
  applies(rule, active) and every other in rules {
    if applies(other, active) { other.modes <= rule.modes }
  }
}

pub spec fn rule_of(variables: [LoadedVariable], id: VariableId, active: [Size]) -> Rule? {
  if id < variables.size { strongest(variables[id].rules, active) } else { none }
}

// The literal, alias or formula that a variable is given where these modes are on.
pub spec fn definition(variables: [LoadedVariable], id: VariableId, active: [Size]) -> Value? {
  rule_of(variables, id, active)?.value
}

// The variables that a value refers to, from left to right.
pub spec fn targets_of(value: Value) -> [VariableId] {
  match value {
    :literal(_) => []
    :alias(target) => [target]
    :formula(_, targets) => targets
  }
}

pub spec fn targets_in(
  variables: [LoadedVariable],
  id: VariableId,
  active: [Size],
) -> [VariableId] {
  if definition(variables, id, active) is some(value) { targets_of(value) } else { [] }
}

// A value's text, with a hole for each of its targets.
pub spec fn template_of(value: Value) -> [u8] {
  match value {
    :literal(text) => text.bytes
    :alias(_) => [hole]
    :formula(formula, _) => formula.template.bytes
  }
}

// The template with these texts in its holes.
pub spec fn filled(template: [u8], texts: [List<u8>]) -> [u8] {
  if template.is_empty() or texts.is_empty() { return template }
  if template[0] == hole { return texts[0] + filled(template[1..], texts[1..]) }
  [template[0]] + filled(template[1..], texts)
}

// Whether each chain of references from the variable ends at a literal, within this many variables.
pub spec fn ends_within(
  variables: [LoadedVariable],
  id: VariableId,
  active: [Size],
  depth: Int,
) -> Bool {
  decreases max(depth, 0)

  depth > 0
    and definition(variables, id, active) is not none
    and every target in targets_in(variables, id, active) {
      ends_within(variables, target, active, depth - 1)
    }
}

pub spec fn text_within(
  variables: [LoadedVariable],
  id: VariableId,
  active: [Size],
  depth: Int,
) -> [u8] {
  decreases max(depth, 0)

  if depth <= 0 { return [] }
  value = definition(variables, id, active) else return []
  texts = targets_of(value).map(target => text_within(variables, target, active, depth - 1))
  filled(template_of(value), texts)
}

pub spec fn texts_within(
  variables: [LoadedVariable],
  targets: [VariableId],
  active: [Size],
  depth: Int,
) -> [List<u8>] {
  targets.map(target => text_within(variables, target, active, depth))
}

// A variable's intended value. It has none if its references run in a circle, since any other chain
// is no longer than the list of variables.
pub spec fn intended(variables: [LoadedVariable], id: VariableId, active: [Size]) -> [u8]? {
  if not ends_within(variables, id, active, variables.size) { return none }
  text_within(variables, id, active, variables.size)
}

// In any combination, an alias or a formula is made of the values that its targets have there.
pub proof fn references_follow(variables: [LoadedVariable], id: VariableId, active: [Size]) {
  require intended(variables, id, active) is not none
  claim every target in targets_in(variables, id, active) {
    intended(variables, target, active) is not none
  }

  claim definition(variables, id, active) is some(value)
    and intended(variables, id, active)
      == filled(template_of(value), intended_texts(variables, targets_of(value), active))

  targets = targets_in(variables, id, active)
  prove every target in targets {
    ends_within(variables, target, active, variables.size)
      and text_within(variables, target, active, variables.size)
        == text_within(variables, target, active, variables.size - 1)
  } by {
    depth_is_ignored(variables, target, active, variables.size - 1, variables.size)
  }
}

pub spec fn intended_texts(
  variables: [LoadedVariable],
  targets: [VariableId],
  active: [Size],
) -> [List<u8>] {
  texts_within(variables, targets, active, variables.size)
}

pub proof fn alias_follows(variables: [LoadedVariable], id: VariableId, active: [Size]) {
  require intended(variables, id, active) is not none
  claim definition(variables, id, active) is some(value) and match value {
    :literal(text) => intended(variables, id, active) == text.bytes
    :alias(target) => intended(variables, id, active) == intended(variables, target, active)
    :formula(_, _) => true
  }

  references_follow(variables, id, active)
}
