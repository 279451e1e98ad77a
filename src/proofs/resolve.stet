part of resolve

import ../meaning {
  depth_is_ignored, ends_within, filled, intended_texts, references_follow, text_within,
}

pub proof fn circle_has_no_value(tokens: [Token], active: [Size], chain: [VariableId]) {
  require is_circle(tokens, active, chain)
  claim chain[0] < tokens.size and intended(tokens, chain[0], active) is none

  circle_never_ends(tokens, active, chain, 0, tokens.size)
}

proof fn circle_never_ends(
  tokens: [Token],
  active: [Size],
  chain: [VariableId],
  at: Int,
  depth: Int,
) {
  require is_circle(tokens, active, chain), 0 <= at < chain.size - 1
  decreases max(depth, 0)
  claim not ends_within(tokens, chain[at], active, depth)

  if depth > 0 {
    circle_never_ends(
      tokens,
      active,
      chain,
      if at + 2 < chain.size { at + 1 } else { 0 },
      depth - 1,
    )
  }
}

pub proof fn chain_is_short(tokens: [Token], active: [Size], chain: [VariableId], depth: Int) {
  require chain.size > 0,
    is_chain(tokens, active, chain),
    ends_within(tokens, chain[0], active, depth)
  decreases chain.size
  claim chain.size <= depth

  if chain.size > 1 { chain_is_short(tokens, active, chain[1..], depth - 1) }
}

pub proof fn has_definition(tokens: [Token], id: VariableId, active: [Size]) {
  require are_complete(tokens), id < tokens.size
  claim definition(tokens, id, active) is some(value) and is_well_formed(value)
  claim every target in targets_in(tokens, id, active) { target < tokens.size }

  causes.some_rule_is_strongest(tokens[id].rules, active)
}

// A chain from a cleared token only meets others, so it's no longer than their number.
spec fn are_cleared(tokens: [Token], active: [Size], cleared: Set<VariableId>, depth: Int) -> Bool {
  every id in cleared { id < tokens.size and ends_within(tokens, id, active, depth) }
}

proof fn stay_cleared(tokens: [Token], active: [Size], cleared: Set<VariableId>) {
  require are_cleared(tokens, active, cleared, cleared.size)
  claim are_cleared(tokens, active, cleared, cleared.size + 1)
  claim are_cleared(tokens, active, cleared, tokens.size)

  pigeonhole_in_range(cleared.keys(), id => Int(id), 0, tokens.size)
  prove every id in cleared {
    ends_within(tokens, id, active, cleared.size + 1)
      and ends_within(tokens, id, active, tokens.size)
  } by {
    depth_is_ignored(tokens, id, active, cleared.size, cleared.size + 1)
    depth_is_ignored(tokens, id, active, cleared.size, tokens.size)
  }
}

spec fn have_values(tokens: [Token], active: [Size], targets: [VariableId]) -> Bool {
  every target in targets { intended(tokens, target, active) is not none }
}

spec fn text_of(tokens: [Token], active: [Size], id: VariableId?) -> [u8] {
  if id is some(known) { text_within(tokens, known, active, tokens.size) } else { [] }
}

spec fn unwritten(tokens: [Token], active: [Size], pending: [Rest]) -> [u8] {
  rest = pending.last() else return []
  filled(rest.template.bytes, intended_texts(tokens, rest.targets, active))
    + unwritten(tokens, active, pending[..pending.size - 1])
}

// Each alias in a chain has the value of the literal or formula that ends it.
pub proof fn aliases_agree(
  tokens: [Token],
  start: VariableId,
  active: [Size],
  chain: [VariableId],
) {
  require is_whole_chain(tokens, start, active, chain), intended(tokens, start, active) is not none
  decreases chain.size
  claim intended(tokens, start, active) == intended(tokens, chain[chain.size - 1], active)

  if chain.size > 1 {
    meaning.alias_follows(tokens, start, active)
    aliases_agree(tokens, chain[1], active, chain[1..])
  }
}

pub proof fn kind_is_kept(tokens: [Token], id: VariableId, active: [Size], text: Str, depth: Int) {
  require kinds_agree(tokens), id < tokens.size, ends_within(tokens, id, active, depth)
  require intended(tokens, id, active) == text.bytes
  decreases max(depth, 0)
  claim is_of_kind(tokens, active, text, tokens[id].kind)

  meaning.alias_follows(tokens, id, active)
  if definition(tokens, id, active) is some(value) {
    if value is :alias(target) { kind_is_kept(tokens, target, active, text, depth - 1) }
  }
}
