// Ties a probe of a token's value to the one chain that decides what it finds. Only proofs use
// this.
import ./causes { cause_in, chain_survives, covers_all, has_value, is_chain_from, is_covered }
import ./meaning {
  definition, ends_within, intended, targets_in, targets_of, template_of, text_within, texts_within,
}
import ./mode_set { ModeSet, are_compatible, is_subset, subset_is_compatible }
import ./resolve { Token, VariableId, are_complete, has_definition }
import ./terms { Step, are_terms, byte_at, difference, entry_of, is_term }

// The tokens whose holes the probe enters.
spec fn chain_of(
  tokens: [Token],
  id: VariableId,
  active: [Size],
  probe: [Step],
  depth: Int,
) -> [VariableId] {
  decreases max(depth, 0)
  claim is_chain_from(tokens, id, active, result)

  if depth <= 0 { return [id] }
  value = definition(tokens, id, active) else return [id]
  entry = entry_of(template_of(value), probe) else return [id]
  target = targets_of(value).get(entry.hole) else return [id]
  [id] + chain_of(tokens, target, active, entry.probe, depth - 1)
}

proof fn text_is_a_term(tokens: [Token], id: VariableId, active: [Size], depth: Int) {
  spec texts = texts_within(tokens, targets_in(tokens, id, active), active, depth - 1)

  require are_complete(tokens), ends_within(tokens, id, active, depth)
  decreases max(depth, 0)

  claim are_terms(texts) and is_term(text_within(tokens, id, active, depth))

  has_definition(tokens, id, active)
  prove every target in targets_in(tokens, id, active) {
    is_term(text_within(tokens, target, active, depth - 1))
  } by {
    text_is_a_term(tokens, target, active, depth - 1)
  }

  if definition(tokens, id, active) is some(value) {
    terms.filling_keeps_terms(template_of(value), texts, 0)
  }
}

proof fn only_the_chain_matters(
  tokens: [Token],
  id: VariableId,
  active: [Size],
  other: [Size],
  probe: [Step],
  depth: Int,
) {
  require are_complete(tokens)
  require ends_within(tokens, id, active, depth), ends_within(tokens, id, other, depth)
  require every link in chain_of(tokens, id, active, probe, depth) {
    definition(tokens, link, other) == definition(tokens, link, active)
  }

  decreases max(depth, 0)
  claim byte_at(text_within(tokens, id, other, depth), probe)
    == byte_at(text_within(tokens, id, active, depth), probe)

  has_definition(tokens, id, active)
  text_is_a_term(tokens, id, active, depth)
  text_is_a_term(tokens, id, other, depth)
  prove definition(tokens, id, other) == definition(tokens, id, active)
  if definition(tokens, id, active) is some(value) and value is not :literal(_) {
    (template, targets) = (template_of(value), targets_of(value))
    terms.one_hole_matters(template, texts_within(tokens, targets, active, depth - 1), probe)
    terms.one_hole_matters(template, texts_within(tokens, targets, other, depth - 1), probe)
    if entry_of(template, probe) is some(entry) and entry.hole < targets.size {
      only_the_chain_matters(tokens, targets[entry.hole], active, other, entry.probe, depth - 1)
    }
  }
}

// The modes that decide what the probe finds in the token's value.
pub spec fn cause_at(tokens: [Token], id: VariableId, active: [Size], probe: [Step]) -> [Size] {
  claim is_subset(result, active)

  cause_in(tokens, chain_of(tokens, id, active, probe, tokens.size), active)
}

// Whether the token has the same definition in both, and the probe finds the same in its values.
pub spec fn agree_at(
  tokens: [Token],
  id: VariableId,
  one: [Size],
  other: [Size],
  probe: [Step],
) -> Bool {
  definition(tokens, id, one) == definition(tokens, id, other)
    and byte_at(text_within(tokens, id, one, tokens.size), probe)
      == byte_at(text_within(tokens, id, other, tokens.size), probe)
}

pub spec fn probe_between(tokens: [Token], id: VariableId, one: [Size], other: [Size]) -> [Step] {
  difference(text_within(tokens, id, one, tokens.size), text_within(tokens, id, other, tokens.size))
}

pub proof fn cause_is_known(
  tokens: [Token],
  id: VariableId,
  exclusive: [ModeSet],
  causes: Set<ModeSet>,
  active: [Size],
  probe: [Step],
) {
  require covers_all(tokens, id, exclusive, causes), are_compatible(active, exclusive)
  claim any cause in causes { cause.has_just(cause_at(tokens, id, active, probe)) }

  is_covered(
    tokens,
    id,
    exclusive,
    causes,
    active,
    chain_of(tokens, id, active, probe, tokens.size),
  )
}

// Switching off modes that aren't in a probe's cause changes nothing that it finds.
pub proof fn only_the_cause_matters(
  tokens: [Token],
  id: VariableId,
  exclusive: [ModeSet],
  causes: Set<ModeSet>,
  active: [Size],
  fewer: [Size],
  probe: [Step],
) {
  require are_complete(tokens), covers_all(tokens, id, exclusive, causes)
  require are_compatible(active, exclusive)
  require is_subset(cause_at(tokens, id, active, probe), fewer), is_subset(fewer, active)
  claim agree_at(tokens, id, fewer, active, probe)
  claim intended(tokens, id, fewer) is not none and intended(tokens, id, active) is not none

  has_value(tokens, id, exclusive, causes, active)
  has_value(tokens, id, exclusive, causes, fewer)
  chain_survives(tokens, chain_of(tokens, id, active, probe, tokens.size), active, fewer)
  only_the_chain_matters(tokens, id, active, fewer, probe, tokens.size)
}
