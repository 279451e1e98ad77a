// Finds the combinations that matter to a variable, without trying all 2^n of them.
//
// A *chain* is a list of variables that each refer to the next, and its *cause* is the union of the
// modes of their rules. Switching off any other mode leaves those rules the strongest that apply,
// so the chain is the same in its cause. Chains are searched one at a time, so that the modes of
// two that only share their start don't multiply.
part proofs/causes

import ./meaning { intended, rule_of, targets_in, targets_of }
import ./mode_set { AnyModes, ModeSet, are_compatible, is_subset, subset_is_compatible }
import ./resolve {
  Cycle, LoadedVariable, Rule, VariableId, are_complete, check_circles, is_chain, is_circle,
}

spec fn modes_behind(variables: [LoadedVariable], id: VariableId, active: [Size]) -> [Size] {
  if rule_of(variables, id, active) is some(rule) { rule.modes.members } else { [] }
}

pub spec fn cause_in(variables: [LoadedVariable], chain: [VariableId], active: [Size]) -> [Size] {
  claim is_subset(result, active)

  last = chain.last() else return []
  cause_in(variables, chain[..chain.size - 1], active) + modes_behind(variables, last, active)
}

// Lets a claim range over chains of any length.
spec data AnyChain { links: List<VariableId> }

pub spec fn is_chain_from(
  variables: [LoadedVariable],
  id: VariableId,
  active: [Size],
  chain: [VariableId],
) -> Bool {
  chain.size > 0 and chain[0] == id and is_chain(variables, active, chain)
}

// Whether the variable has a value where these modes are on, and `causes` has each of its chains'.
spec fn covers(
  variables: [LoadedVariable],
  id: VariableId,
  causes: Set<ModeSet>,
  active: [Size],
) -> Bool {
  opaque
  intended(variables, id, active) is not none and every chain: AnyChain {
    if is_chain_from(variables, id, active, chain.links) {
      any cause in causes { cause.has_just(cause_in(variables, chain.links, active)) }
    }
  }
}

pub spec fn covers_all(
  variables: [LoadedVariable],
  id: VariableId,
  exclusive: [ModeSet],
  causes: Set<ModeSet>,
) -> Bool {
  opaque
  (every cause in causes { are_compatible(cause.members, exclusive) }) and every active: AnyModes {
    if are_compatible(active.modes, exclusive) { covers(variables, id, causes, active.modes) }
  }
}

// A chain reaches this variable, and the rules before it need these modes.
data Visit { variable_id: VariableId, needed: ModeSet }

// Whether some chain needs all of the active modes, and the variables that such chains go on to.
data Survey { is_cause: Bool = false, beyond: List<VariableId> = [] }

// Follows every chain from the variable. The active modes can't close a circle.
fn survey(variables: [LoadedVariable], id: VariableId, active: ModeSet) -> Survey {
  claim is_survey(variables, id, active, result)

  var found = Survey {}, pending: List<Visit> = [Visit { variable_id: id, needed: ModeSet.empty() }]
  spec var visited = List<Visit>()

  // Chains only part at a formula, so only there do they have to be kept from being repeated.
  var branches = Set<Visit>()
  while pending.pop() is some(visit) {
    invariant any first in visited + pending { first.variable_id == id and first.needed.is_empty() }

    invariant every met in visited + pending { is_subset(met.needed.members, active.members) }
    invariant every branch in branches { visited.has(branch) or pending.has(branch) }
    invariant every done in visited { is_followed(variables, active, done, visited + pending) }
    invariant every done in visited { is_noted(variables, active, done, found) }

    spec visited = visited + [visit]
    spec earlier = visited + pending
    if visit.needed == active { found.beyond.push(visit.variable_id) }
    rule = variables[visit.variable_id].rule_in(active)
    needed = if rule.modes.is_empty() { take visit.needed } else { visit.needed.union(rule.modes) }
    spec after = needed
    prove needed.is_union_of(visited[visited.size - 1].needed, rule.modes)
    proof is_whole(visited[visited.size - 1].needed, active)
    proof is_whole(needed, active)
    if needed == active { found.is_cause = true }
    match rule.value {
      :literal(_) => {}
      :alias(target) => pending.push(Visit { variable_id: target, needed })
      :formula(_, targets) => for at, target in targets {
        invariant every met in earlier { visited.has(met) or pending.has(met) }
        invariant every met in pending { is_subset(met.needed.members, active.members) }
        invariant every branch in branches { visited.has(branch) or pending.has(branch) }
        invariant every done in targets[..at] { branches.has(Visit { variable_id: done, needed }) }

        branch = Visit { variable_id: target, needed }
        if branches.add(branch) { pending.push(branch) }
      }
    }

    prove every target in targets_of(rule.value) {
      (visited + pending).has(Visit { variable_id: target, needed: after })
    }

    prove is_subset(modes_after(variables, active, visited[visited.size - 1]), after.members)
    prove every met in earlier { (visited + pending).has(met) }
    prove is_followed(variables, active, visited[visited.size - 1], visited + pending)
  }

  proof survey_is_whole(variables, id, active, visited, found)
  found
}

// Returns the causes of the variable's chains in all declared combinations. It fails if one of them
// runs in a circle.
pub fn causes_of(variables: [LoadedVariable], id: VariableId, exclusive: [ModeSet]) -> Set<ModeSet>
    fails Cycle {
  proved require id < variables.size, are_complete(variables)
  claim if succeeds { covers_all(variables, id, exclusive, result) }
  claim if fails Cycle { chain, active } {
    are_compatible(active.members, exclusive) and is_circle(variables, active.members, chain)
  }

  var causes = Set<ModeSet>(), queued = Set.of([ModeSet.empty()]), queue = Deque<ModeSet>()
  queue.push_back(ModeSet.empty())
  while queue.pop_front() is some(active) {
    invariant any modes in queued { modes.is_empty() }
    invariant every modes in queue.items() { are_compatible(modes.members, exclusive) }
    invariant every modes in queued {
      queue.items().has(modes) or is_explored(variables, id, exclusive, modes, causes, queued)
    }

    check_circles(variables, id, active)
    found = survey(variables, id, active)
    spec (old_causes, old_queued, old_queue) = (causes, queued, queue.items())
    if found.is_cause { causes.add(active) }

    // A chain that needs fewer modes is extended when the search gets to just those.
    for at, link in found.beyond {
      invariant only_queues(exclusive, old_queued, old_queue, queued, queue.items())
      invariant every past in found.beyond[..at] {
        past < variables.size and is_widened(active, variables[past].rules, exclusive, queued)
      }

      widen(active, variables[link].rules, exclusive, edit queued, edit queue)
    }

    proof becomes_explored(variables, id, exclusive, active, found, causes, queued)
    prove every modes in queued {
      queue.items().has(modes) or is_explored(variables, id, exclusive, modes, causes, queued)
    } by {
      if is_explored(variables, id, exclusive, modes, old_causes, old_queued) {
        stays_explored(variables, id, exclusive, modes, old_causes, old_queued, causes, queued)
      }
    }
  }

  proof no_cause_is_missed(variables, id, exclusive, causes, queued)
  causes
}

// Queues each declared combination of the active modes with a rule's, unless it has been queued.
fn widen(
  active: ModeSet,
  rules: [Rule],
  exclusive: [ModeSet],
  edit queued: Set<ModeSet>,
  edit queue: Deque<ModeSet>,
) {
  claim is_widened(active, rules, exclusive, queued)
  claim only_queues(exclusive, old queued, (old queue).items(), queued, queue.items())

  for rule in rules {
    if active.has_all(rule.modes) { continue }
    wider = active.union(rule.modes)
    proof subset_is_compatible(wider.members, active.members + rule.modes.members, exclusive)
    if wider.is_declared(exclusive) and queued.add(wider) { queue.push_back(wider) }
  }
}
