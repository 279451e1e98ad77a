// Finds the combinations that matter to a token, without trying all 2^n of them.
//
// The *cause* of a token's value in a combination is the union of the modes of the rules along its
// alias chain. Switching off any other mode leaves those rules the strongest that apply, so the
// token resolves in a combination just as it does in that combination's cause.
import ./mode_set { ModeSet }
import ./resolve { Cycle, Token, resolve }

pub fn cause_of(tokens: [Token], chain: [Size], active: ModeSet) -> ModeSet {
  ModeSet.of(chain.flat_map(link => tokens[link].rule_in(active).modes.modes))
}

// Returns the causes of the token's values in all declared combinations. It fails if its aliases
// run in a circle in any of them.
//
// No cause is missed. Where the chain of a smaller cause first departs from the one that's sought,
// adding the modes of the rule that it lacks gives a chain that agrees for one more link.
pub fn causes_of(tokens: [Token], token: Size, exclusive: [ModeSet]) -> Set<ModeSet> fails Cycle {
  var causes = Set<ModeSet>(), queued = Set.of([ModeSet.empty()]), queue = Deque<ModeSet>()
  queue.push_back(ModeSet.empty())
  while queue.pop_front() is some(active) {
    chain = resolve(tokens, token, active).chain
    cause = cause_of(tokens, chain, active)
    if not causes.add(cause) { continue }
    for link in chain {
      for rule in tokens[link].rules {
        if cause.has_all(rule.modes) { continue }
        wider = cause.union(rule.modes)
        if wider.is_declared(exclusive) and queued.add(wider) { queue.push_back(wider) }
      }
    }
  }

  causes
}
