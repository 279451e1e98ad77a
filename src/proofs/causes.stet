part of causes

import ../meaning { applies, definition, ends_within, is_strongest, strongest }

// The strongest rule stays the strongest when modes that it doesn't need are switched off.
pub proof fn rule_survives(rules: [Rule], active: [Size], fewer: [Size]) {
  require is_subset(fewer, active)
  require if strongest(rules, active) is some(rule) { applies(rule, fewer) }
  claim strongest(rules, fewer) == strongest(rules, active)

  prove every rule in rules {
    if applies(rule, fewer) { applies(rule, active) }
  }

  some_rule_is_strongest(rules, active)
  prove every rule in rules {
    is_strongest(rule, rules, fewer) == is_strongest(rule, rules, active)
  }
}

pub proof fn some_rule_is_strongest(rules: [Rule], active: [Size]) {
  decreases rules.size
  claim (strongest(rules, active) is none) == every rule in rules { not applies(rule, active) }

  if rules.last() is some(last) {
    others = rules[..rules.size - 1]
    some_rule_is_strongest(others, active)
    if strongest(others, active) is some(best) {
      prove is_strongest(best, others, active)
      prove is_strongest(best, rules, active) or is_strongest(last, rules, active)
    }
  }
}

// A chain keeps its rules when modes that aren't in its cause are switched off.
pub proof fn chain_survives(
  variables: [LoadedVariable],
  chain: [VariableId],
  active: [Size],
  fewer: [Size],
) {
  require is_subset(cause_in(variables, chain, active), fewer), is_subset(fewer, active)
  decreases chain.size
  claim every link in chain {
    rule_of(variables, link, fewer) == rule_of(variables, link, active)
  }

  claim cause_in(variables, chain, fewer) == cause_in(variables, chain, active)

  if chain.last() is some(last) {
    chain_survives(variables, chain[..chain.size - 1], active, fewer)
    if last < variables.size { rule_survives(variables[last].rules, active, fewer) }
  }
}

// The last variable's rule has no part in getting to it.
pub proof fn stays_a_chain(
  variables: [LoadedVariable],
  id: VariableId,
  chain: [VariableId],
  active: [Size],
  fewer: [Size],
) {
  require is_chain_from(variables, id, active, chain), is_subset(fewer, active)
  require is_subset(cause_in(variables, chain[..chain.size - 1], active), fewer)
  claim is_chain_from(variables, id, fewer, chain)

  start = chain[..chain.size - 1]
  chain_survives(variables, start, active, fewer)
}

proof fn is_whole(inner: ModeSet, outer: ModeSet) {
  require is_subset(inner.members, outer.members)
  claim (inner == outer) == is_subset(outer.members, inner.members)

  mode_set.subset_is_weaker(inner, outer)
  if is_subset(outer.members, inner.members) { mode_set.subset_is_weaker(outer, inner) }
}

spec fn needs_all(variables: [LoadedVariable], chain: [VariableId], active: ModeSet) -> Bool {
  is_subset(active.members, cause_in(variables, chain, active.members))
}

spec fn has_noted(
  variables: [LoadedVariable],
  active: ModeSet,
  chain: [VariableId],
  found: Survey,
) -> Bool {
  chain.last() is some(last)
    and (found.is_cause or not needs_all(variables, chain, active))
    and (found.beyond.has(last) or not needs_all(variables, chain[..chain.size - 1], active))
}

spec fn is_survey(
  variables: [LoadedVariable],
  id: VariableId,
  active: ModeSet,
  found: Survey,
) -> Bool {
  opaque
  every chain: AnyChain {
    if is_chain_from(variables, id, active.members, chain.links) {
      has_noted(variables, active, chain.links, found)
    }
  }
}

spec fn modes_after(variables: [LoadedVariable], active: ModeSet, visit: Visit) -> [Size] {
  visit.needed.members + modes_behind(variables, visit.variable_id, active.members)
}

spec fn has_visit(visits: [Visit], id: VariableId, needed: [Size]) -> Bool {
  any visit in visits {
    visit.variable_id == id and is_subset(needed, visit.needed.members)
  }
}

spec fn is_followed(
  variables: [LoadedVariable],
  active: ModeSet,
  visit: Visit,
  visits: [Visit],
) -> Bool {
  every target in targets_in(variables, visit.variable_id, active.members) {
    has_visit(visits, target, modes_after(variables, active, visit))
  }
}

spec fn is_noted(
  variables: [LoadedVariable],
  active: ModeSet,
  visit: Visit,
  found: Survey,
) -> Bool {
  (found.is_cause or not is_subset(active.members, modes_after(variables, active, visit)))
    and (found.beyond.has(visit.variable_id) or not is_subset(active.members, visit.needed.members))
}

proof fn chain_is_visited(
  variables: [LoadedVariable],
  id: VariableId,
  active: ModeSet,
  visits: [Visit],
  chain: [VariableId],
) {
  require has_visit(visits, id, []),
    every visit in visits { is_followed(variables, active, visit, visits) }
  require is_chain_from(variables, id, active.members, chain)
  decreases chain.size
  claim has_visit(
    visits,
    chain[chain.size - 1],
    cause_in(variables, chain[..chain.size - 1], active.members),
  )

  start = chain[..chain.size - 1]
  if start.last() is some(previous) {
    chain_is_visited(variables, id, active, visits, start)
    prove targets_in(variables, previous, active.members).has(chain[chain.size - 1])
    before = cause_in(variables, start[..start.size - 1], active.members)
    if visits.first_where(
      visit => visit.variable_id == previous and is_subset(before, visit.needed.members)
    ) is some(visit) {
      prove has_visit(visits, chain[chain.size - 1], modes_after(variables, active, visit))
      prove is_subset(
        cause_in(variables, start, active.members),
        modes_after(variables, active, visit),
      )
    }
  }
}

proof fn survey_is_whole(
  variables: [LoadedVariable],
  id: VariableId,
  active: ModeSet,
  visits: [Visit],
  found: Survey,
) {
  require has_visit(visits, id, []),
    every visit in visits { is_followed(variables, active, visit, visits) }
  require every visit in visits { is_noted(variables, active, visit, found) }
  claim is_survey(variables, id, active, found)

  prove every chain: AnyChain {
    if is_chain_from(variables, id, active.members, chain.links) {
      has_noted(variables, active, chain.links, found)
    }
  } by {
    chain_is_visited(variables, id, active, visits, chain.links)
  }
}

// Whether the search has queued the cause together with the modes of each of these rules.
spec fn is_widened(
  cause: ModeSet,
  rules: [Rule],
  exclusive: [ModeSet],
  queued: Set<ModeSet>,
) -> Bool {
  every rule in rules {
    applies(rule, cause.members)
      or not are_compatible(cause.members + rule.modes.members, exclusive)
      or any wider in queued { wider.is_union_of(cause, rule.modes) }
  }
}

// Whether nothing was dropped, and all that was added is declared and still waiting.
spec fn only_queues(
  exclusive: [ModeSet],
  old_queued: Set<ModeSet>,
  old_queue: [ModeSet],
  queued: Set<ModeSet>,
  queue: [ModeSet],
) -> Bool {
  (every modes in old_queued { queued.has(modes) })
    and (every modes in old_queue { queue.has(modes) })
    and (every modes in queued { old_queued.has(modes) or queue.has(modes) })
    and every modes in queue {
      old_queue.has(modes) or are_compatible(modes.members, exclusive)
    }
}

spec fn is_extended(
  variables: [LoadedVariable],
  exclusive: [ModeSet],
  active: ModeSet,
  chain: [VariableId],
  causes: Set<ModeSet>,
  queued: Set<ModeSet>,
) -> Bool {
  chain.last() is some(last)
    and (causes.has(active) or not needs_all(variables, chain, active))
    and if needs_all(variables, chain[..chain.size - 1], active) {
      last < variables.size and is_widened(active, variables[last].rules, exclusive, queued)
    }
}

// Whether the search has dealt with every chain that needs all of the active modes.
spec fn is_explored(
  variables: [LoadedVariable],
  id: VariableId,
  exclusive: [ModeSet],
  active: ModeSet,
  causes: Set<ModeSet>,
  queued: Set<ModeSet>,
) -> Bool {
  opaque
  intended(variables, id, active.members) is not none and every chain: AnyChain {
    if is_chain_from(variables, id, active.members, chain.links) {
      is_extended(variables, exclusive, active, chain.links, causes, queued)
    }
  }
}

proof fn stays_explored(
  variables: [LoadedVariable],
  id: VariableId,
  exclusive: [ModeSet],
  active: ModeSet,
  old_causes: Set<ModeSet>,
  old_queued: Set<ModeSet>,
  causes: Set<ModeSet>,
  queued: Set<ModeSet>,
) {
  require is_explored(variables, id, exclusive, active, old_causes, old_queued)
  require every cause in old_causes { causes.has(cause) },
    every modes in old_queued { queued.has(modes) }
  claim is_explored(variables, id, exclusive, active, causes, queued)
}

proof fn becomes_explored(
  variables: [LoadedVariable],
  id: VariableId,
  exclusive: [ModeSet],
  active: ModeSet,
  found: Survey,
  causes: Set<ModeSet>,
  queued: Set<ModeSet>,
) {
  require intended(variables, id, active.members) is not none,
    is_survey(variables, id, active, found)
  require causes.has(active) or not found.is_cause
  require every link in found.beyond {
    link < variables.size and is_widened(active, variables[link].rules, exclusive, queued)
  }

  claim is_explored(variables, id, exclusive, active, causes, queued)
}

spec fn is_finished(
  variables: [LoadedVariable],
  id: VariableId,
  exclusive: [ModeSet],
  causes: Set<ModeSet>,
  queued: Set<ModeSet>,
) -> Bool {
  (any modes in queued { modes.is_empty() })
    and every modes in queued { is_explored(variables, id, exclusive, modes, causes, queued) }
}

spec fn has_cause(
  sets: Set<ModeSet>,
  variables: [LoadedVariable],
  chain: [VariableId],
  active: [Size],
) -> Bool {
  any modes in sets { modes.has_just(cause_in(variables, chain, active)) }
}

proof fn chain_is_extended(
  variables: [LoadedVariable],
  id: VariableId,
  exclusive: [ModeSet],
  active: ModeSet,
  chain: [VariableId],
  causes: Set<ModeSet>,
  queued: Set<ModeSet>,
) {
  require is_explored(variables, id, exclusive, active, causes, queued)
  require is_chain_from(variables, id, active.members, chain)
  claim is_extended(variables, exclusive, active, chain, causes, queued)
  claim intended(variables, id, active.members) is not none
}

// In the cause of all but its last link, a chain is already there, and is widened by that link's
// rules.
proof fn one_more_link(
  variables: [LoadedVariable],
  id: VariableId,
  exclusive: [ModeSet],
  causes: Set<ModeSet>,
  queued: Set<ModeSet>,
  active: [Size],
  chain: [VariableId],
  modes: ModeSet,
) {
  require queued.has(modes), is_explored(variables, id, exclusive, modes, causes, queued)
  require are_compatible(active, exclusive), is_chain_from(variables, id, active, chain)
  require modes.has_just(cause_in(variables, chain[..chain.size - 1], active))
  claim has_cause(queued, variables, chain, active)

  (start, last) = (chain[..chain.size - 1], chain[chain.size - 1])
  chain_survives(variables, start, active, modes.members)
  stays_a_chain(variables, id, chain, active, modes.members)
  if rule_of(variables, last, active) is some(rule) {
    prove cause_in(variables, chain, active)
      == cause_in(variables, start, active) + rule.modes.members
    subset_is_compatible(modes.members + rule.modes.members, active, exclusive)
    prove every wider in queued {
      if wider.is_union_of(modes, rule.modes) { wider.has_just(cause_in(variables, chain, active)) }
    }

    prove if applies(rule, modes.members) { modes.has_just(cause_in(variables, chain, active)) }
  }
}

proof fn search_reaches(
  variables: [LoadedVariable],
  id: VariableId,
  exclusive: [ModeSet],
  causes: Set<ModeSet>,
  queued: Set<ModeSet>,
  active: [Size],
  chain: [VariableId],
) {
  require is_finished(variables, id, exclusive, causes, queued), are_compatible(active, exclusive)
  require chain.is_empty() or is_chain_from(variables, id, active, chain)
  decreases chain.size
  claim has_cause(queued, variables, chain, active)

  if chain.is_empty() { return }
  start = chain[..chain.size - 1]
  search_reaches(variables, id, exclusive, causes, queued, active, start)
  prove every modes in queued {
    if modes.has_just(cause_in(variables, start, active)) {
      has_cause(queued, variables, chain, active)
    }
  } by {
    one_more_link(variables, id, exclusive, causes, queued, active, chain, modes)
  }
}

// The search has met each chain in its cause, and found no circle there.
proof fn chain_is_found(
  variables: [LoadedVariable],
  id: VariableId,
  exclusive: [ModeSet],
  causes: Set<ModeSet>,
  queued: Set<ModeSet>,
  active: [Size],
  chain: [VariableId],
) {
  require is_finished(variables, id, exclusive, causes, queued), are_compatible(active, exclusive)
  require is_chain_from(variables, id, active, chain)
  claim has_cause(causes, variables, chain, active) and chain.size <= variables.size

  search_reaches(variables, id, exclusive, causes, queued, active, chain)
  prove every modes in queued {
    if modes.has_just(cause_in(variables, chain, active)) {
      causes.has(modes) and chain.size <= variables.size
    }
  } by {
    chain_survives(variables, chain, active, modes.members)
    stays_a_chain(variables, id, chain, active, modes.members)
    chain_is_extended(variables, id, exclusive, modes, chain, causes, queued)
    resolve.chain_is_short(variables, modes.members, chain, variables.size)
  }
}

// A chain that's longer than the depth, if the variable has one.
spec fn long_chain(
  variables: [LoadedVariable],
  id: VariableId,
  active: [Size],
  depth: Int,
) -> [VariableId] {
  decreases max(depth, 0)
  claim result.size > 0 and result[0] == id

  if depth <= 0 { return [id] }
  targets = targets_in(variables, id, active)
  next = targets.first_where(target => not ends_within(variables, target, active, depth - 1))
    else return [id]
  [id] + long_chain(variables, next, active, depth - 1)
}

proof fn has_long_chain(variables: [LoadedVariable], id: VariableId, active: [Size], depth: Int) {
  spec chain = long_chain(variables, id, active, depth)

  require are_complete(variables),
    id < variables.size,
    not ends_within(variables, id, active, depth)
  decreases max(depth, 0)

  claim is_chain(variables, active, chain) and chain.size > depth

  resolve.has_definition(variables, id, active)
  if chain.size > 1 { has_long_chain(variables, chain[1], active, depth - 1) }
}

proof fn no_cause_is_missed(
  variables: [LoadedVariable],
  id: VariableId,
  exclusive: [ModeSet],
  causes: Set<ModeSet>,
  queued: Set<ModeSet>,
) {
  require is_finished(variables, id, exclusive, causes, queued),
    are_complete(variables),
    id < variables.size
  require every cause in causes { are_compatible(cause.members, exclusive) }
  claim covers_all(variables, id, exclusive, causes)

  prove every active: AnyModes {
    if are_compatible(active.modes, exclusive) { covers(variables, id, causes, active.modes) }
  } by {
    if not ends_within(variables, id, active.modes, variables.size) {
      has_long_chain(variables, id, active.modes, variables.size)
      chain = long_chain(variables, id, active.modes, variables.size)
      chain_is_found(variables, id, exclusive, causes, queued, active.modes, chain)
    }

    prove every chain: AnyChain {
      if is_chain_from(variables, id, active.modes, chain.links) {
        has_cause(causes, variables, chain.links, active.modes)
      }
    } by {
      chain_is_found(variables, id, exclusive, causes, queued, active.modes, chain.links)
    }
  }
}

pub proof fn has_value(
  variables: [LoadedVariable],
  id: VariableId,
  exclusive: [ModeSet],
  causes: Set<ModeSet>,
  active: [Size],
) {
  require covers_all(variables, id, exclusive, causes), are_compatible(active, exclusive)
  claim intended(variables, id, active) is not none
}

pub proof fn is_covered(
  variables: [LoadedVariable],
  id: VariableId,
  exclusive: [ModeSet],
  causes: Set<ModeSet>,
  active: [Size],
  chain: [VariableId],
) {
  require covers_all(variables, id, exclusive, causes), are_compatible(active, exclusive)
  require is_chain_from(variables, id, active, chain)
  claim any cause in causes { cause.has_just(cause_in(variables, chain, active)) }
}

pub proof fn same_modes_agree(
  variables: [LoadedVariable],
  id: VariableId,
  active: [Size],
  same: [Size],
) {
  require is_subset(active, same), is_subset(same, active)
  claim intended(variables, id, same) == intended(variables, id, active)
  claim every other: VariableId {
    definition(variables, other, same) == definition(variables, other, active)
  }

  prove every other: VariableId {
    definition(variables, other, same) == definition(variables, other, active)
  } by {
    if other < variables.size { rule_survives(variables[other].rules, active, same) }
  }

  meaning.only_definitions_matter(variables, same, variables, active, id, variables.size)
}
