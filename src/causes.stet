// Finds the combinations that matter to a token, without trying all 2^n of them.
//
// The *cause* of a token's value in a combination is the union of the modes of the rules along its
// alias chain. Switching off any other mode leaves those rules the strongest that apply, so the
// token resolves in a combination just as it does in that combination's cause.
part proofs/causes

import ./agenda { Agenda }
import ./meaning { follow, intended, rule_of }
import ./mode_set { AnyModes, ModeSet, are_compatible, is_subset, subset_is_compatible }
import ./resolve { Cycle, Rule, Token, are_complete, is_circle, is_whole_chain, resolve }

spec fn modes_behind(tokens: [Token], token: Size, active: [Size]) -> [Size] {
  if rule_of(tokens, token, active) is some(rule) { rule.modes.modes } else { [] }
}

// The modes of the rules along the first links of a token's chain.
spec fn needs(tokens: [Token], token: Size, active: [Size], links: Int) -> [Size] {
  claim is_subset(result, active)

  if links <= 0 { return [] }
  needs(tokens, token, active, links - 1)
    + modes_behind(tokens, follow(tokens, token, active, links - 1), active)
}

pub spec fn cause_in(tokens: [Token], token: Size, active: [Size]) -> [Size] {
  needs(tokens, token, active, tokens.size)
}

pub spec fn is_cause(tokens: [Token], token: Size, active: [Size], cause: ModeSet) -> Bool {
  cause.has_just(cause_in(tokens, token, active))
}

// Whether the token has a value where these modes are on, and its cause there is one of `causes`.
pub spec fn covers(tokens: [Token], token: Size, causes: Set<ModeSet>, active: [Size]) -> Bool {
  intended(tokens, token, active) is not none
    and any cause in causes { is_cause(tokens, token, active, cause) }
}

pub spec fn covers_all(
  tokens: [Token],
  token: Size,
  exclusive: [ModeSet],
  causes: Set<ModeSet>,
) -> Bool {
  opaque
  every active: AnyModes {
    if are_compatible(active.modes, exclusive) { covers(tokens, token, causes, active.modes) }
  }
}

spec fn is_behind(tokens: [Token], chain: [Size], active: [Size], mode: Size) -> Bool {
  any link in chain { modes_behind(tokens, link, active).has(mode) }
}

fn cause_of(tokens: [Token], chain: [Size], active: ModeSet) -> ModeSet {
  claim every mode: Size {
    result.has(mode) == is_behind(tokens, chain, active.modes, mode)
  }

  ModeSet.of(chain.flat_map(link => tokens[link].rule_in(active).modes.modes))
}

// Returns the causes of the token's values in all declared combinations. It fails if its aliases
// run in a circle in any of them.
pub fn causes_of(tokens: [Token], token: Size, exclusive: [ModeSet]) -> Set<ModeSet> fails Cycle {
  proved require token < tokens.size, are_complete(tokens)
  claim if succeeds { covers_all(tokens, token, exclusive, result) }
  claim if fails Cycle { chain, active } {
    are_compatible(active.modes, exclusive) and is_circle(tokens, active.modes, chain)
  }

  var causes = Set<ModeSet>(), queued = Set.of([ModeSet.empty()]), queue = Deque<ModeSet>()
  queue.push_back(ModeSet.empty())
  while queue.pop_front() is some(active) {
    invariant any modes in queued { modes.modes.size == 0 }
    invariant every modes in queue.items() { are_compatible(modes.modes, exclusive) }
    invariant every modes in queued {
      queue.items().has(modes) or covers(tokens, token, causes, modes.modes)
    }

    invariant every found in causes { is_explored(tokens, token, found, exclusive, queued) }

    spec earlier = queued
    chain = resolve(tokens, token, active).chain
    cause = cause_of(tokens, chain, active)
    proof cause_is_found(tokens, token, active.modes, chain, cause)
    if not causes.add(cause) { continue }
    for done, link in chain {
      invariant every modes in earlier { queued.has(modes) }
      invariant every modes in queue.items() { are_compatible(modes.modes, exclusive) }
      invariant every modes in queued {
        queue.items().has(modes) or covers(tokens, token, causes, modes.modes)
      }

      invariant every past in chain[..done] {
        past < tokens.size and is_widened(cause, tokens[past].rules, exclusive, queued)
      }

      for at, rule in tokens[link].rules {
        invariant every modes in earlier { queued.has(modes) }
        invariant every modes in queue.items() { are_compatible(modes.modes, exclusive) }
        invariant every modes in queued {
          queue.items().has(modes) or covers(tokens, token, causes, modes.modes)
        }

        invariant every past in chain[..done] {
          past < tokens.size and is_widened(cause, tokens[past].rules, exclusive, queued)
        }

        invariant is_widened(cause, tokens[link].rules[..at], exclusive, queued)

        if cause.has_all(rule.modes) { continue }
        wider = cause.union(rule.modes)
        proof subset_is_compatible(wider.modes, cause.modes + rule.modes.modes, exclusive)
        if wider.is_declared(exclusive) and queued.add(wider) { queue.push_back(wider) }
      }
    }

    proof becomes_explored(tokens, token, active.modes, chain, cause, exclusive, queued)
    prove every found in causes { is_explored(tokens, token, found, exclusive, queued) } by {
      if found != cause {
        stays_explored(tokens, token, found, exclusive, earlier, queued)
      }
    }
  }

  proof no_cause_is_missed(tokens, token, exclusive, causes, queued)
  causes
}

// Returns the fewest of the active modes that close the same circle. That can be less than its
// cause, since a stronger rule may only repeat a weaker one.
pub fn closing_modes(tokens: [Token], cycle: Cycle) -> ModeSet {
  var agenda = Agenda()
  agenda.add(ModeSet.empty())
  while agenda.next() is some(modes) {
    gap = cycle.chain.first_where(link => {
      tokens[link].rule_in(modes).value != tokens[link].rule_in(cycle.active).value
    })

    for rule in tokens[gap else return modes].rules {
      if not cycle.active.has_all(rule.modes) { continue }
      wider = modes.union(rule.modes)
      proof mode_set.subset_is_weaker(modes, wider)
      agenda.add(wider)
    }
  }

  panic("the active modes close the circle")
}
