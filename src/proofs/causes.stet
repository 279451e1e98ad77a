part of causes

import ../meaning { applies, definition, ends_within, is_strongest, strongest }

// The strongest rule stays the strongest when modes that it doesn't need are switched off.
pub proof fn rule_survives(rules: [Rule], active: [Size], fewer: [Size]) {
  require is_subset(fewer, active)
  require if strongest(rules, active) is some(rule) { applies(rule, fewer) }
  claim strongest(rules, fewer) == strongest(rules, active)

  prove every rule in rules {
    if applies(rule, fewer) { applies(rule, active) }
  }

  some_rule_is_strongest(rules, active)
  prove every rule in rules {
    is_strongest(rule, rules, fewer) == is_strongest(rule, rules, active)
  }
}

pub proof fn some_rule_is_strongest(rules: [Rule], active: [Size]) {
  decreases rules.size
  claim (strongest(rules, active) is none) == every rule in rules { not applies(rule, active) }

  if rules.last() is some(last) {
    others = rules[..rules.size - 1]
    some_rule_is_strongest(others, active)
    if strongest(others, active) is some(best) {
      prove is_strongest(best, others, active)
      prove is_strongest(best, rules, active) or is_strongest(last, rules, active)
    }
  }
}

// A chain keeps its rules when modes that aren't in its cause are switched off.
pub proof fn chain_survives(tokens: [Token], chain: [VariableId], active: [Size], fewer: [Size]) {
  require is_subset(cause_in(tokens, chain, active), fewer), is_subset(fewer, active)
  decreases chain.size
  claim every link in chain {
    rule_of(tokens, link, fewer) == rule_of(tokens, link, active)
  }

  claim cause_in(tokens, chain, fewer) == cause_in(tokens, chain, active)

  if chain.last() is some(last) {
    chain_survives(tokens, chain[..chain.size - 1], active, fewer)
    if last < tokens.size { rule_survives(tokens[last].rules, active, fewer) }
  }
}

// The last token's rule has no part in getting to it.
pub proof fn stays_a_chain(
  tokens: [Token],
  id: VariableId,
  chain: [VariableId],
  active: [Size],
  fewer: [Size],
) {
  require is_chain_from(tokens, id, active, chain), is_subset(fewer, active)
  require is_subset(cause_in(tokens, chain[..chain.size - 1], active), fewer)
  claim is_chain_from(tokens, id, fewer, chain)

  start = chain[..chain.size - 1]
  chain_survives(tokens, start, active, fewer)
}

proof fn is_whole(inner: ModeSet, outer: ModeSet) {
  require is_subset(inner.modes, outer.modes)
  claim (inner == outer) == is_subset(outer.modes, inner.modes)

  mode_set.subset_is_weaker(inner, outer)
  if is_subset(outer.modes, inner.modes) { mode_set.subset_is_weaker(outer, inner) }
}

spec fn needs_all(tokens: [Token], chain: [VariableId], active: ModeSet) -> Bool {
  is_subset(active.modes, cause_in(tokens, chain, active.modes))
}

spec fn has_noted(tokens: [Token], active: ModeSet, chain: [VariableId], found: Survey) -> Bool {
  chain.last() is some(last)
    and (found.is_cause or not needs_all(tokens, chain, active))
    and (found.beyond.has(last) or not needs_all(tokens, chain[..chain.size - 1], active))
}

spec fn is_survey(tokens: [Token], id: VariableId, active: ModeSet, found: Survey) -> Bool {
  opaque
  every chain: AnyChain {
    if is_chain_from(tokens, id, active.modes, chain.links) {
      has_noted(tokens, active, chain.links, found)
    }
  }
}

spec fn modes_after(tokens: [Token], active: ModeSet, visit: Visit) -> [Size] {
  visit.needed.modes + modes_behind(tokens, visit.variable_id, active.modes)
}

spec fn has_visit(visits: [Visit], id: VariableId, needed: [Size]) -> Bool {
  any visit in visits {
    visit.variable_id == id and is_subset(needed, visit.needed.modes)
  }
}

spec fn is_followed(tokens: [Token], active: ModeSet, visit: Visit, visits: [Visit]) -> Bool {
  every target in targets_in(tokens, visit.variable_id, active.modes) {
    has_visit(visits, target, modes_after(tokens, active, visit))
  }
}

spec fn is_noted(tokens: [Token], active: ModeSet, visit: Visit, found: Survey) -> Bool {
  (found.is_cause or not is_subset(active.modes, modes_after(tokens, active, visit)))
    and (found.beyond.has(visit.variable_id) or not is_subset(active.modes, visit.needed.modes))
}

proof fn chain_is_visited(
  tokens: [Token],
  id: VariableId,
  active: ModeSet,
  visits: [Visit],
  chain: [VariableId],
) {
  require has_visit(visits, id, []),
    every visit in visits { is_followed(tokens, active, visit, visits) }
  require is_chain_from(tokens, id, active.modes, chain)
  decreases chain.size
  claim has_visit(
    visits,
    chain[chain.size - 1],
    cause_in(tokens, chain[..chain.size - 1], active.modes),
  )

  start = chain[..chain.size - 1]
  if start.last() is some(previous) {
    chain_is_visited(tokens, id, active, visits, start)
    prove targets_in(tokens, previous, active.modes).has(chain[chain.size - 1])
    before = cause_in(tokens, start[..start.size - 1], active.modes)
    if visits.first_where(
      visit => visit.variable_id == previous and is_subset(before, visit.needed.modes)
    ) is some(visit) {
      prove has_visit(visits, chain[chain.size - 1], modes_after(tokens, active, visit))
      prove is_subset(cause_in(tokens, start, active.modes), modes_after(tokens, active, visit))
    }
  }
}

proof fn survey_is_whole(
  tokens: [Token],
  id: VariableId,
  active: ModeSet,
  visits: [Visit],
  found: Survey,
) {
  require has_visit(visits, id, []),
    every visit in visits { is_followed(tokens, active, visit, visits) }
  require every visit in visits { is_noted(tokens, active, visit, found) }
  claim is_survey(tokens, id, active, found)

  prove every chain: AnyChain {
    if is_chain_from(tokens, id, active.modes, chain.links) {
      has_noted(tokens, active, chain.links, found)
    }
  } by {
    chain_is_visited(tokens, id, active, visits, chain.links)
  }
}

// Whether the search has queued the cause together with the modes of each of these rules.
spec fn is_widened(
  cause: ModeSet,
  rules: [Rule],
  exclusive: [ModeSet],
  queued: Set<ModeSet>,
) -> Bool {
  every rule in rules {
    applies(rule, cause.modes)
      or not are_compatible(cause.modes + rule.modes.modes, exclusive)
      or any wider in queued { wider.is_union_of(cause, rule.modes) }
  }
}

// Whether nothing was dropped, and all that was added is declared and still waiting.
spec fn only_queues(
  exclusive: [ModeSet],
  old_queued: Set<ModeSet>,
  old_queue: [ModeSet],
  queued: Set<ModeSet>,
  queue: [ModeSet],
) -> Bool {
  (every modes in old_queued { queued.has(modes) })
    and (every modes in old_queue { queue.has(modes) })
    and (every modes in queued { old_queued.has(modes) or queue.has(modes) })
    and every modes in queue {
      old_queue.has(modes) or are_compatible(modes.modes, exclusive)
    }
}

spec fn is_extended(
  tokens: [Token],
  exclusive: [ModeSet],
  active: ModeSet,
  chain: [VariableId],
  causes: Set<ModeSet>,
  queued: Set<ModeSet>,
) -> Bool {
  chain.last() is some(last)
    and (causes.has(active) or not needs_all(tokens, chain, active))
    and if needs_all(tokens, chain[..chain.size - 1], active) {
      last < tokens.size and is_widened(active, tokens[last].rules, exclusive, queued)
    }
}

// Whether the search has dealt with every chain that needs all of the active modes.
spec fn is_explored(
  tokens: [Token],
  id: VariableId,
  exclusive: [ModeSet],
  active: ModeSet,
  causes: Set<ModeSet>,
  queued: Set<ModeSet>,
) -> Bool {
  opaque
  intended(tokens, id, active.modes) is not none and every chain: AnyChain {
    if is_chain_from(tokens, id, active.modes, chain.links) {
      is_extended(tokens, exclusive, active, chain.links, causes, queued)
    }
  }
}

proof fn stays_explored(
  tokens: [Token],
  id: VariableId,
  exclusive: [ModeSet],
  active: ModeSet,
  old_causes: Set<ModeSet>,
  old_queued: Set<ModeSet>,
  causes: Set<ModeSet>,
  queued: Set<ModeSet>,
) {
  require is_explored(tokens, id, exclusive, active, old_causes, old_queued)
  require every cause in old_causes { causes.has(cause) },
    every modes in old_queued { queued.has(modes) }
  claim is_explored(tokens, id, exclusive, active, causes, queued)
}

proof fn becomes_explored(
  tokens: [Token],
  id: VariableId,
  exclusive: [ModeSet],
  active: ModeSet,
  found: Survey,
  causes: Set<ModeSet>,
  queued: Set<ModeSet>,
) {
  require intended(tokens, id, active.modes) is not none, is_survey(tokens, id, active, found)
  require causes.has(active) or not found.is_cause
  require every link in found.beyond {
    link < tokens.size and is_widened(active, tokens[link].rules, exclusive, queued)
  }

  claim is_explored(tokens, id, exclusive, active, causes, queued)
}

spec fn is_finished(
  tokens: [Token],
  id: VariableId,
  exclusive: [ModeSet],
  causes: Set<ModeSet>,
  queued: Set<ModeSet>,
) -> Bool {
  (any modes in queued { modes.modes.size == 0 })
    and every modes in queued { is_explored(tokens, id, exclusive, modes, causes, queued) }
}

spec fn has_cause(
  sets: Set<ModeSet>,
  tokens: [Token],
  chain: [VariableId],
  active: [Size],
) -> Bool {
  any modes in sets { modes.has_just(cause_in(tokens, chain, active)) }
}

proof fn chain_is_extended(
  tokens: [Token],
  id: VariableId,
  exclusive: [ModeSet],
  active: ModeSet,
  chain: [VariableId],
  causes: Set<ModeSet>,
  queued: Set<ModeSet>,
) {
  require is_explored(tokens, id, exclusive, active, causes, queued)
  require is_chain_from(tokens, id, active.modes, chain)
  claim is_extended(tokens, exclusive, active, chain, causes, queued)
  claim intended(tokens, id, active.modes) is not none
}

// In the cause of all but its last link, a chain is already there, and is widened by that link's
// rules.
proof fn one_more_link(
  tokens: [Token],
  id: VariableId,
  exclusive: [ModeSet],
  causes: Set<ModeSet>,
  queued: Set<ModeSet>,
  active: [Size],
  chain: [VariableId],
  modes: ModeSet,
) {
  require queued.has(modes), is_explored(tokens, id, exclusive, modes, causes, queued)
  require are_compatible(active, exclusive), is_chain_from(tokens, id, active, chain)
  require modes.has_just(cause_in(tokens, chain[..chain.size - 1], active))
  claim has_cause(queued, tokens, chain, active)

  (start, last) = (chain[..chain.size - 1], chain[chain.size - 1])
  chain_survives(tokens, start, active, modes.modes)
  stays_a_chain(tokens, id, chain, active, modes.modes)
  if rule_of(tokens, last, active) is some(rule) {
    prove cause_in(tokens, chain, active) == cause_in(tokens, start, active) + rule.modes.modes
    subset_is_compatible(modes.modes + rule.modes.modes, active, exclusive)
    prove every wider in queued {
      if wider.is_union_of(modes, rule.modes) { wider.has_just(cause_in(tokens, chain, active)) }
    }

    prove if applies(rule, modes.modes) { modes.has_just(cause_in(tokens, chain, active)) }
  }
}

proof fn search_reaches(
  tokens: [Token],
  id: VariableId,
  exclusive: [ModeSet],
  causes: Set<ModeSet>,
  queued: Set<ModeSet>,
  active: [Size],
  chain: [VariableId],
) {
  require is_finished(tokens, id, exclusive, causes, queued), are_compatible(active, exclusive)
  require chain.is_empty() or is_chain_from(tokens, id, active, chain)
  decreases chain.size
  claim has_cause(queued, tokens, chain, active)

  if chain.is_empty() { return }
  start = chain[..chain.size - 1]
  search_reaches(tokens, id, exclusive, causes, queued, active, start)
  prove every modes in queued {
    if modes.has_just(cause_in(tokens, start, active)) { has_cause(queued, tokens, chain, active) }
  } by {
    one_more_link(tokens, id, exclusive, causes, queued, active, chain, modes)
  }
}

// The search has met each chain in its cause, and found no circle there.
proof fn chain_is_found(
  tokens: [Token],
  id: VariableId,
  exclusive: [ModeSet],
  causes: Set<ModeSet>,
  queued: Set<ModeSet>,
  active: [Size],
  chain: [VariableId],
) {
  require is_finished(tokens, id, exclusive, causes, queued), are_compatible(active, exclusive)
  require is_chain_from(tokens, id, active, chain)
  claim has_cause(causes, tokens, chain, active) and chain.size <= tokens.size

  search_reaches(tokens, id, exclusive, causes, queued, active, chain)
  prove every modes in queued {
    if modes.has_just(cause_in(tokens, chain, active)) {
      causes.has(modes) and chain.size <= tokens.size
    }
  } by {
    chain_survives(tokens, chain, active, modes.modes)
    stays_a_chain(tokens, id, chain, active, modes.modes)
    chain_is_extended(tokens, id, exclusive, modes, chain, causes, queued)
    resolve.chain_is_short(tokens, modes.modes, chain, tokens.size)
  }
}

// A chain that's longer than the depth, if the token has one.
spec fn long_chain(tokens: [Token], id: VariableId, active: [Size], depth: Int) -> [VariableId] {
  decreases max(depth, 0)
  claim result.size > 0 and result[0] == id

  if depth <= 0 { return [id] }
  targets = targets_in(tokens, id, active)
  next = targets.first_where(target => not ends_within(tokens, target, active, depth - 1))
    else return [id]
  [id] + long_chain(tokens, next, active, depth - 1)
}

proof fn has_long_chain(tokens: [Token], id: VariableId, active: [Size], depth: Int) {
  spec chain = long_chain(tokens, id, active, depth)

  require are_complete(tokens), id < tokens.size, not ends_within(tokens, id, active, depth)
  decreases max(depth, 0)

  claim is_chain(tokens, active, chain) and chain.size > depth

  resolve.has_definition(tokens, id, active)
  if chain.size > 1 { has_long_chain(tokens, chain[1], active, depth - 1) }
}

proof fn no_cause_is_missed(
  tokens: [Token],
  id: VariableId,
  exclusive: [ModeSet],
  causes: Set<ModeSet>,
  queued: Set<ModeSet>,
) {
  require is_finished(tokens, id, exclusive, causes, queued), are_complete(tokens), id < tokens.size
  require every cause in causes { are_compatible(cause.modes, exclusive) }
  claim covers_all(tokens, id, exclusive, causes)

  prove every active: AnyModes {
    if are_compatible(active.modes, exclusive) { covers(tokens, id, causes, active.modes) }
  } by {
    if not ends_within(tokens, id, active.modes, tokens.size) {
      has_long_chain(tokens, id, active.modes, tokens.size)
      chain = long_chain(tokens, id, active.modes, tokens.size)
      chain_is_found(tokens, id, exclusive, causes, queued, active.modes, chain)
    }

    prove every chain: AnyChain {
      if is_chain_from(tokens, id, active.modes, chain.links) {
        has_cause(causes, tokens, chain.links, active.modes)
      }
    } by {
      chain_is_found(tokens, id, exclusive, causes, queued, active.modes, chain.links)
    }
  }
}

pub proof fn has_value(
  tokens: [Token],
  id: VariableId,
  exclusive: [ModeSet],
  causes: Set<ModeSet>,
  active: [Size],
) {
  require covers_all(tokens, id, exclusive, causes), are_compatible(active, exclusive)
  claim intended(tokens, id, active) is not none
}

pub proof fn is_covered(
  tokens: [Token],
  id: VariableId,
  exclusive: [ModeSet],
  causes: Set<ModeSet>,
  active: [Size],
  chain: [VariableId],
) {
  require covers_all(tokens, id, exclusive, causes), are_compatible(active, exclusive)
  require is_chain_from(tokens, id, active, chain)
  claim any cause in causes { cause.has_just(cause_in(tokens, chain, active)) }
}

pub proof fn same_modes_agree(tokens: [Token], id: VariableId, active: [Size], same: [Size]) {
  require is_subset(active, same), is_subset(same, active)
  claim intended(tokens, id, same) == intended(tokens, id, active)
  claim every other: VariableId {
    definition(tokens, other, same) == definition(tokens, other, active)
  }

  prove every other: VariableId {
    definition(tokens, other, same) == definition(tokens, other, active)
  } by {
    if other < tokens.size { rule_survives(tokens[other].rules, active, same) }
  }

  meaning.only_definitions_matter(tokens, same, tokens, active, id, tokens.size)
}
