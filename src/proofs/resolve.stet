part of resolve

import ../meaning {
  depth_is_ignored, ends_within, filled, intended_texts, references_follow, text_within,
}

pub proof fn circle_has_no_value(variables: [LoadedVariable], active: [Size], chain: [VariableId]) {
  require is_circle(variables, active, chain)
  claim chain[0] < variables.size and intended(variables, chain[0], active) is none

  circle_never_ends(variables, active, chain, 0, variables.size)
}

proof fn circle_never_ends(
  variables: [LoadedVariable],
  active: [Size],
  chain: [VariableId],
  at: Int,
  depth: Int,
) {
  require is_circle(variables, active, chain), 0 <= at < chain.size - 1
  decreases max(depth, 0)
  claim not ends_within(variables, chain[at], active, depth)

  if depth > 0 {
    circle_never_ends(
      variables,
      active,
      chain,
      if at + 2 < chain.size { at + 1 } else { 0 },
      depth - 1,
    )
  }
}

pub proof fn chain_is_short(
  variables: [LoadedVariable],
  active: [Size],
  chain: [VariableId],
  depth: Int,
) {
  require chain.size > 0,
    is_chain(variables, active, chain),
    ends_within(variables, chain[0], active, depth)
  decreases chain.size
  claim chain.size <= depth

  if chain.size > 1 { chain_is_short(variables, active, chain[1..], depth - 1) }
}

pub proof fn has_definition(variables: [LoadedVariable], id: VariableId, active: [Size]) {
  require are_complete(variables), id < variables.size
  claim definition(variables, id, active) is some(value) and is_well_formed(value)
  claim every target in targets_in(variables, id, active) { target < variables.size }

  causes.some_rule_is_strongest(variables[id].rules, active)
}

// A chain from a cleared variable only meets others, so it's no longer than their number.
spec fn are_cleared(
  variables: [LoadedVariable],
  active: [Size],
  cleared: Set<VariableId>,
  depth: Int,
) -> Bool {
  every id in cleared {
    id < variables.size and ends_within(variables, id, active, depth)
  }
}

proof fn stay_cleared(variables: [LoadedVariable], active: [Size], cleared: Set<VariableId>) {
  require are_cleared(variables, active, cleared, cleared.size)
  claim are_cleared(variables, active, cleared, cleared.size + 1)
  claim are_cleared(variables, active, cleared, variables.size)

  pigeonhole_in_range(cleared.keys(), id => Int(id), 0, variables.size)
  prove every id in cleared {
    ends_within(variables, id, active, cleared.size + 1)
      and ends_within(variables, id, active, variables.size)
  } by {
    depth_is_ignored(variables, id, active, cleared.size, cleared.size + 1)
    depth_is_ignored(variables, id, active, cleared.size, variables.size)
  }
}

spec fn have_values(variables: [LoadedVariable], active: [Size], targets: [VariableId]) -> Bool {
  every target in targets { intended(variables, target, active) is not none }
}

spec fn text_of(variables: [LoadedVariable], active: [Size], id: VariableId?) -> [u8] {
  if id is some(known) { text_within(variables, known, active, variables.size) } else { [] }
}

spec fn unwritten(variables: [LoadedVariable], active: [Size], pending: [Rest]) -> [u8] {
  rest = pending.last() else return []
  filled(rest.template.bytes, intended_texts(variables, rest.targets, active))
    + unwritten(variables, active, pending[..pending.size - 1])
}

// Each alias in a chain has the value of the literal or formula that ends it.
pub proof fn aliases_agree(
  variables: [LoadedVariable],
  start: VariableId,
  active: [Size],
  chain: [VariableId],
) {
  require is_whole_chain(variables, start, active, chain),
    intended(variables, start, active) is not none
  decreases chain.size
  claim intended(variables, start, active) == intended(variables, chain[chain.size - 1], active)

  if chain.size > 1 {
    meaning.alias_follows(variables, start, active)
    aliases_agree(variables, chain[1], active, chain[1..])
  }
}

pub proof fn kind_is_kept(
  variables: [LoadedVariable],
  id: VariableId,
  active: [Size],
  text: Str,
  depth: Int,
) {
  require kinds_agree(variables), id < variables.size, ends_within(variables, id, active, depth)
  require intended(variables, id, active) == text.bytes
  decreases max(depth, 0)
  claim is_of_kind(variables, active, text, variables[id].kind)

  meaning.alias_follows(variables, id, active)
  if definition(variables, id, active) is some(value) {
    if value is :alias(target) { kind_is_kept(variables, target, active, text, depth - 1) }
  }
}
