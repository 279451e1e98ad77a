// Ties a probe of a variable's value to the one chain that decides what it finds. Only proofs use
// this.
import ./causes { cause_in, chain_survives, covers_all, has_value, is_chain_from, is_covered }
import ./meaning {
  definition, ends_within, intended, targets_in, targets_of, template_of, text_within, texts_within,
}
import ./mode_set { ModeSet, are_compatible, is_subset }
import ./resolve { LoadedVariable, VariableId, are_complete, has_definition }
import ./terms { Step, are_terms, byte_at, difference, is_term, probe_in_hole }

// The variables whose holes the probe enters.
spec fn chain_of(
  variables: [LoadedVariable],
  id: VariableId,
  active: [Size],
  probe: [Step],
  depth: Int,
) -> [VariableId] {
  decreases max(depth, 0)
  claim is_chain_from(variables, id, active, result)

  if depth <= 0 { return [id] }
  value = definition(variables, id, active) else return [id]
  inside = probe_in_hole(template_of(value), probe) else return [id]
  target = targets_of(value).get(inside.hole) else return [id]
  [id] + chain_of(variables, target, active, inside.probe, depth - 1)
}

proof fn text_is_a_term(variables: [LoadedVariable], id: VariableId, active: [Size], depth: Int) {
  spec texts = texts_within(variables, targets_in(variables, id, active), active, depth - 1)

  require are_complete(variables), ends_within(variables, id, active, depth)
  decreases max(depth, 0)

  claim are_terms(texts) and is_term(text_within(variables, id, active, depth))

  has_definition(variables, id, active)
  prove every target in targets_in(variables, id, active) {
    is_term(text_within(variables, target, active, depth - 1))
  } by {
    text_is_a_term(variables, target, active, depth - 1)
  }

  if definition(variables, id, active) is some(value) {
    terms.filling_keeps_terms(template_of(value), texts, 0)
  }
}

proof fn only_the_chain_matters(
  variables: [LoadedVariable],
  id: VariableId,
  active: [Size],
  other: [Size],
  probe: [Step],
  depth: Int,
) {
  require are_complete(variables)
  require ends_within(variables, id, active, depth), ends_within(variables, id, other, depth)
  require every link in chain_of(variables, id, active, probe, depth) {
    definition(variables, link, other) == definition(variables, link, active)
  }

  decreases max(depth, 0)
  claim byte_at(text_within(variables, id, other, depth), probe)
    == byte_at(text_within(variables, id, active, depth), probe)

  has_definition(variables, id, active)
  text_is_a_term(variables, id, active, depth)
  text_is_a_term(variables, id, other, depth)
  prove definition(variables, id, other) == definition(variables, id, active)
  if definition(variables, id, active) is some(value) and value is not :literal(_) {
    (template, targets) = (template_of(value), targets_of(value))
    terms.one_hole_matters(template, texts_within(variables, targets, active, depth - 1), probe)
    terms.one_hole_matters(template, texts_within(variables, targets, other, depth - 1), probe)
    if probe_in_hole(template, probe) is some(inside) and inside.hole < targets.size {
      only_the_chain_matters(
        variables,
        targets[inside.hole],
        active,
        other,
        inside.probe,
        depth - 1,
      )
    }
  }
}

// The modes that decide what the probe finds in the variable's value.
pub spec fn cause_at(
  variables: [LoadedVariable],
  id: VariableId,
  active: [Size],
  probe: [Step],
) -> [Size] {
  claim is_subset(result, active)

  cause_in(variables, chain_of(variables, id, active, probe, variables.size), active)
}

// Whether the variable has the same definition in both, and the probe finds the same in its values.
pub spec fn agree_at(
  variables: [LoadedVariable],
  id: VariableId,
  one: [Size],
  other: [Size],
  probe: [Step],
) -> Bool {
  definition(variables, id, one) == definition(variables, id, other)
    and byte_at(text_within(variables, id, one, variables.size), probe)
      == byte_at(text_within(variables, id, other, variables.size), probe)
}

pub spec fn probe_between(
  variables: [LoadedVariable],
  id: VariableId,
  one: [Size],
  other: [Size],
) -> [Step] {
  difference(
    text_within(variables, id, one, variables.size),
    text_within(variables, id, other, variables.size),
  )
}

pub proof fn cause_is_known(
  variables: [LoadedVariable],
  id: VariableId,
  exclusive: [ModeSet],
  causes: Set<ModeSet>,
  active: [Size],
  probe: [Step],
) {
  require covers_all(variables, id, exclusive, causes), are_compatible(active, exclusive)
  claim any cause in causes { cause.has_just(cause_at(variables, id, active, probe)) }

  is_covered(
    variables,
    id,
    exclusive,
    causes,
    active,
    chain_of(variables, id, active, probe, variables.size),
  )
}

// Switching off modes that aren't in a probe's cause changes nothing that it finds.
pub proof fn only_the_cause_matters(
  variables: [LoadedVariable],
  id: VariableId,
  exclusive: [ModeSet],
  causes: Set<ModeSet>,
  active: [Size],
  fewer: [Size],
  probe: [Step],
) {
  require are_complete(variables), covers_all(variables, id, exclusive, causes)
  require are_compatible(active, exclusive)
  require is_subset(cause_at(variables, id, active, probe), fewer), is_subset(fewer, active)
  claim agree_at(variables, id, fewer, active, probe)
  claim intended(variables, id, fewer) is not none and intended(variables, id, active) is not none

  has_value(variables, id, exclusive, causes, active)
  has_value(variables, id, exclusive, causes, fewer)
  chain_survives(variables, chain_of(variables, id, active, probe, variables.size), active, fewer)
  only_the_chain_matters(variables, id, active, fewer, probe, variables.size)
}
