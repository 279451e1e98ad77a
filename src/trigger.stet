// Decides where one token has to be declared when an element switches on one mode, the *trigger*.
part proofs/trigger

import ./agenda { Agenda, is_after }
import ./design { Design }
import ./meaning { applies, definition, intended, is_strongest }
import ./mode_set { AnyModes, ModeSet, all_but, are_compatible, is_subset }
import ./resolve { Rule, Token, Value }

pub spec fn is_alike(tokens: [Token], token: Size, outer: [Size], inner: [Size]) -> Bool {
  definition(tokens, token, outer) == definition(tokens, token, inner)
    and intended(tokens, token, outer) == intended(tokens, token, inner)
}

// Whether the strongest declaration that applies is right, or else the trigger changes nothing.
pub spec fn is_served(
  tokens: [Token],
  token: Size,
  trigger: Size,
  declared: [Rule],
  active: [Size],
) -> Bool {
  opaque
  (every rule in declared {
    if is_strongest(rule, declared, active) { definition(tokens, token, active) == rule.value }
  })
    and (any_applies(declared, active) or is_alike(tokens, token, all_but(active, trigger), active))
}

pub spec fn any_applies(declared: [Rule], active: [Size]) -> Bool {
  any rule in declared { applies(rule, active) }
}

pub spec fn serves_all(design: Design, token: Size, trigger: Size, declared: [Rule]) -> Bool {
  opaque
  every active: AnyModes {
    if are_compatible(active.modes, design.exclusive) {
      is_served(design.tokens, token, trigger, declared, active.modes)
    }
  }
}

pub spec fn are_definitions(tokens: [Token], token: Size, trigger: Size, declared: [Rule]) -> Bool {
  every rule in declared {
    rule.modes.has(trigger) and definition(tokens, token, rule.modes.modes) == rule.value
  }
}

// Visits combinations with the trigger from the weakest up, and declares the token in each that
// would be wrong so far. That mends the combination, since its own block is the strongest that
// matches it, and can't affect the ones before it.
//
// Only a few combinations have to be visited, since any other that's wrong contains one of these
// that's wrong in the same way: a declaration's modes with those of the rule that it hides, or the
// cause of a chain of the intended value with that of a chain of the inherited one. One chain of
// each is enough, even for a formula of many variables (src/terms.stet).
pub fn declarations_of(design: Design, token: Size, trigger: Size) -> List<Rule> {
  proved require design.has_every_cause(), token < design.tokens.size
  claim are_definitions(design.tokens, token, trigger, result)
  claim serves_all(design, token, trigger, result)

  causes = design.causes[token]
  spec job = Job { tokens: design.tokens, exclusive: design.exclusive, causes, token, trigger }
  var declared = List<Rule>(), agenda = Agenda()
  for cause in causes {
    invariant agenda.visited.size == 0 and all_have(agenda.seen, trigger)
    invariant every done in causes {
      _rest.has(done) or not done.has(trigger) or agenda.seen.has(done)
    }

    if cause.has(trigger) { agenda.add(cause) }
  }

  proof starts(job, agenda.seen)
  while agenda.next() is some(active) {
    invariant all_have(agenda.seen, trigger)
    invariant is_on_track(job, agenda.seen, agenda.visited, declared)

    spec earlier = Progress {
      seen: agenda.seen,
      visited: agenda.visited[..agenda.visited.size - 1],
      declared,
    }

    if not active.is_declared(design.exclusive) {
      proof passes_over(job, earlier, active, agenda.seen)
      continue
    }

    value = design.tokens[token].rule_in(active).value
    if declared.last_where(rule => active.has_all(rule.modes)) is some(winner) {
      if winner.value == value {
        proof last_is_strongest(job, earlier, active)
        proof passes_over(job, earlier, active, agenda.seen)
        continue
      }
    } else if can_inherit(design, token, trigger, active) {
      if causes.has(active) { add_with_causes(edit agenda, active, causes) }
      proof inherits(job, earlier, active, agenda.seen)
      continue
    }

    declared.push(Rule { modes: active, value })
    add_with_rivals(edit agenda, active, value, design.tokens[token].rules)
    proof declares(job, earlier, declared[declared.size - 1], agenda.seen)
  }

  proof finishes(design, job, agenda.seen, agenda.visited, declared)
  declared
}

fn add_with_causes(edit agenda: Agenda, active: ModeSet, causes: Set<ModeSet>) {
  proved require is_after(active, agenda.visited)
  claim agenda.visited == old agenda.visited and only_widens(old agenda.seen, agenda.seen, active)
  claim every cause in causes { has_union(agenda.seen, active, cause) }

  for cause in causes {
    invariant agenda.visited == old agenda.visited
      and only_widens(old agenda.seen, agenda.seen, active)
    invariant every done in causes { _rest.has(done) or has_union(agenda.seen, active, done) }

    add_union(edit agenda, active, cause)
  }
}

// Adds the combinations in which a declaration of this value could hide a rule that has another.
fn add_with_rivals(edit agenda: Agenda, active: ModeSet, value: Value, rules: [Rule]) {
  proved require is_after(active, agenda.visited)
  claim agenda.visited == old agenda.visited and only_widens(old agenda.seen, agenda.seen, active)
  claim has_rivals(agenda.seen, active, value, rules)

  for at, rule in rules {
    invariant has_rivals(agenda.seen, active, value, rules[..at])

    if rule.value != value { add_union(edit agenda, active, rule.modes) }
  }
}

fn add_union(edit agenda: Agenda, active: ModeSet, other: ModeSet) {
  proved require is_after(active, agenda.visited)
  claim agenda.visited == old agenda.visited and only_widens(old agenda.seen, agenda.seen, active)
  claim has_union(agenda.seen, active, other)

  wider = active.union(other)
  proof mode_set.subset_is_weaker(active, wider)
  agenda.add(wider)
}

// The definitions have to agree as well as the results, since a mode on the root element has no
// parent to inherit from, and there the base's alias or formula would be worked out again.
fn can_inherit(design: Design, token: Size, trigger: Size, inner: ModeSet) -> Bool {
  proved require design.has_every_cause(), token < design.tokens.size
  proved require are_compatible(inner.modes, design.exclusive)
  claim result == is_alike(design.tokens, token, all_but(inner.modes, trigger), inner.modes)

  outer = inner.without(trigger)
  proof same_modes_agree(design.tokens, token, outer.modes, all_but(inner.modes, trigger))
  design.tokens[token].rule_in(outer).value == design.tokens[token].rule_in(inner).value
    and design.resolve(token, outer) == design.resolve(token, inner)
}
