// Finds the combinations that matter to a token, without trying all 2^n of them.
//
// A *chain* is a list of tokens that each refer to the next, and its *cause* is the union of the
// modes of their rules. Switching off any other mode leaves those rules the strongest that apply,
// so the chain is the same in its cause. Chains are searched one at a time, so that the modes of
// two that only share their start don't multiply.
part proofs/causes

import ./agenda { Agenda }
import ./meaning { follow, intended, rule_of }
import ./mode_set { AnyModes, ModeSet, are_compatible, is_subset, subset_is_compatible }
import ./resolve { Cycle, Rule, Token, are_complete, check_circles, is_circle }

spec fn modes_behind(tokens: [Token], token: Size, active: [Size]) -> [Size] {
  if rule_of(tokens, token, active) is some(rule) { rule.modes.modes } else { [] }
}

// The modes of the rules along the first links of a token's chain.
spec fn needs(tokens: [Token], token: Size, active: [Size], links: Int) -> [Size] {
  claim is_subset(result, active)

  if links <= 0 { return [] }
  needs(tokens, token, active, links - 1)
    + modes_behind(tokens, follow(tokens, token, active, links - 1), active)
}

pub spec fn cause_in(tokens: [Token], token: Size, active: [Size]) -> [Size] {
  needs(tokens, token, active, tokens.size)
}

pub spec fn is_cause(tokens: [Token], token: Size, active: [Size], cause: ModeSet) -> Bool {
  cause.has_just(cause_in(tokens, token, active))
}

// Whether the token has a value where these modes are on, and its cause there is one of `causes`.
pub spec fn covers(tokens: [Token], token: Size, causes: Set<ModeSet>, active: [Size]) -> Bool {
  intended(tokens, token, active) is not none
    and any cause in causes { is_cause(tokens, token, active, cause) }
}

pub spec fn covers_all(
  tokens: [Token],
  token: Size,
  exclusive: [ModeSet],
  causes: Set<ModeSet>,
) -> Bool {
  opaque
  every active: AnyModes {
    if are_compatible(active.modes, exclusive) { covers(tokens, token, causes, active.modes) }
  }
}

// A chain reaches this token, and the rules before it need these modes.
data Visit { token: Size, needed: ModeSet }

// Whether some chain needs all of the active modes, and the tokens that such chains go on to.
data Survey { is_cause: Bool = false, beyond: List<Size> = [] }

// Follows every chain from the token. The active modes can't close a circle.
fn survey(tokens: [Token], token: Size, active: ModeSet) -> Survey {
  var found = Survey {}, pending: List<Visit> = [Visit { token, needed: ModeSet.empty() }]

  // Chains only part at a formula, so only there do they have to be kept from being repeated.
  var branches = Set<Visit>()
  while pending.pop() is some(visit) {
    if visit.needed == active { found.beyond.push(visit.token) }
    rule = tokens[visit.token].rule_in(active)
    needed = if rule.modes.is_empty() { take visit.needed } else { visit.needed.union(rule.modes) }
    if needed == active { found.is_cause = true }
    match rule.value {
      :literal(_) => {}
      :alias(target) => pending.push(Visit { token: target, needed })
      :formula(_, targets) => for target in targets {
        branch = Visit { token: target, needed }
        if branches.add(branch) { pending.push(branch) }
      }
    }
  }

  found
}

// Returns the causes of the token's chains in all declared combinations. It fails if one of them
// runs in a circle.
pub fn causes_of(tokens: [Token], token: Size, exclusive: [ModeSet]) -> Set<ModeSet> fails Cycle {
  proved require token < tokens.size, are_complete(tokens)
  claim if succeeds { covers_all(tokens, token, exclusive, result) }
  claim if fails Cycle { chain, active } {
    are_compatible(active.modes, exclusive) and is_circle(tokens, active.modes, chain)
  }

  var causes = Set<ModeSet>(), queued = Set.of([ModeSet.empty()]), queue = Deque<ModeSet>()
  queue.push_back(ModeSet.empty())
  while queue.pop_front() is some(active) {
    check_circles(tokens, token, active)
    found = survey(tokens, token, active)
    if found.is_cause { causes.add(active) }

    // A chain that needs fewer modes is extended when the search gets to just those.
    for link in found.beyond {
      for rule in tokens[link].rules {
        if active.has_all(rule.modes) { continue }
        wider = active.union(rule.modes)
        if wider.is_declared(exclusive) and queued.add(wider) { queue.push_back(wider) }
      }
    }
  }

  causes
}

// Returns the fewest of the active modes that close the same circle. That can be less than its
// cause, since a stronger rule may refer to the same token as a weaker one.
pub fn closing_modes(tokens: [Token], cycle: Cycle) -> ModeSet {
  var agenda = Agenda()
  agenda.add(ModeSet.empty())
  while agenda.next() is some(modes) {
    for rule in tokens[first_gap(tokens, cycle.chain, modes) else return modes].rules {
      if not cycle.active.has_all(rule.modes) { continue }
      wider = modes.union(rule.modes)
      proof mode_set.subset_is_weaker(modes, wider)
      agenda.add(wider)
    }
  }

  panic("the active modes close the circle")
}

// Returns the first token in the chain that doesn't refer to the next where these modes are on.
fn first_gap(tokens: [Token], chain: [Size], active: ModeSet) -> Size? {
  for at in 1..chain.size {
    value = tokens[chain[at - 1]].rule_in(active).value
    if value.first_target(target => target == chain[at]) is none { return chain[at - 1] }
  }

  none
}
