part of conditions

import ../../causes { has_value, rule_survives, some_rule_is_strongest }
import ../../meaning { strongest }
import ../../resolve { Rule, Value }

// What stays the same while one variable is planned for one trigger.
spec data Job { rules: List<Rule>, exclusive: List<ModeSet>, trigger: Size, effects: List<ModeSet> }

spec fn value_in(rules: [Rule], active: [Size]) -> Value? { strongest(rules, active)?.value }

spec fn rank_in(rules: [Rule], active: [Size]) -> ModeSet? { strongest(rules, active)?.modes }

spec fn has_own_rule(rules: [Rule], trigger: Size, active: [Size]) -> Bool {
  active.has(trigger) and rank_in(rules, active) is some(rank) and is_own(rank, trigger)
}

spec fn are_own_selectors(
  rules: [Rule],
  trigger: Size,
  effects: [ModeSet],
  selectors: [Selector],
) -> Bool {
  (every selector in selectors {
    selector.rank.is_empty() and has_own_rule(rules, trigger, selector.modes.members)
  })
    and every effect in effects {
      if has_own_rule(rules, trigger, effect.members) { any_is_on(selectors, effect.members) }
    }
}

// Whether the ranks ascend, and each stands for one value.
spec fn are_ranked(rules: [Rule], trigger: Size, selectors: [Selector]) -> Bool {
  opaque
  (every second in 0..selectors.size {
    every first in 0..second { selectors[first].rank <= selectors[second].rank }
  })
    and every selector in selectors {
      value_in(rules, selector.modes.members) == value_in(rules, selector.rank.members + [trigger])
    }
}

spec fn first_is_right(rules: [Rule], selectors: [Selector], active: [Size]) -> Bool {
  every selector in selectors {
    if ranks_first(selector, selectors, active) {
      value_in(rules, selector.modes.members) == value_in(rules, active)
    }
  }
}

spec fn is_settled(job: Job, selectors: [Selector], active: [Size]) -> Bool {
  opaque
  first_is_right(job.rules, selectors, active)
    and (any_is_on(selectors, active) or not includes_any(active, job.effects))
}

// Whether these modes are possible with the trigger, and the rule that wins there has had its turn.
spec fn is_reached(job: Job, done: [ModeSet], active: [Size]) -> Bool {
  active.has(job.trigger)
    and are_compatible(active, job.exclusive)
    and rank_in(job.rules, active) is some(rank)
    and (is_own(rank, job.trigger) or done.has(rank))
}

spec fn all_are_settled(job: Job, done: [ModeSet], selectors: [Selector]) -> Bool {
  opaque
  every active: AnyModes {
    if is_reached(job, done, active.modes) { is_settled(job, selectors, active.modes) }
  }
}

spec fn is_job(job: Job) -> Bool {
  (any rule in job.rules { rule.modes.is_empty() })
    and every effect in job.effects { effect.has(job.trigger) }
}

spec fn is_on_track(job: Job, done: [ModeSet], selectors: [Selector]) -> Bool {
  is_job(job)
    and are_ranked(job.rules, job.trigger, selectors)
    and (every selector in selectors {
      not selector.modes.is_empty() and (selector.rank.is_empty() or done.has(selector.rank))
    })
    and all_are_settled(job, done, selectors)
}

spec fn is_next(job: Job, done: [ModeSet], rank: ModeSet) -> Bool {
  (every weaker in done { weaker <= rank })
    and every rule in job.rules { rule.modes >= rank or done.has(rule.modes) }
}

proof fn comes_next(job: Job, ranks: [ModeSet], at: Size) {
  require at < ranks.size, ranks.is_sorted(), every rule in job.rules { ranks.has(rule.modes) }
  claim is_next(job, ranks[..at], ranks[at])

  prove every later in at..ranks.size { ranks[later] >= ranks[at] }
  prove every rank in ranks { rank >= ranks[at] or ranks[..at].has(rank) }
}

proof fn stays_included(sets: [ModeSet], smaller: [ModeSet], active: [Size]) {
  require smaller.size == sets.size,
    every at, modes in sets { is_subset(smaller[at].members, modes.members) }
  require includes_any(active, sets)
  claim includes_any(active, smaller)
}

proof fn has_rule(rules: [Rule], active: [Size]) {
  require any rule in rules { rule.modes.is_empty() }
  claim strongest(rules, active) is some(rule)
    and rules.has(rule)
    and meaning.is_strongest(rule, rules, active)

  some_rule_is_strongest(rules, active)
}

proof fn starts_in(job: Job, selectors: [Selector], active: [Size]) {
  require are_own_selectors(job.rules, job.trigger, job.effects, selectors), is_job(job)
  require has_own_rule(job.rules, job.trigger, active)
  claim is_settled(job, selectors, active)

  prove every selector in selectors {
    if is_on(selector, active) {
      value_in(job.rules, selector.modes.members) == value_in(job.rules, active)
    }
  } by {
    rule_survives(job.rules, active, selector.modes.members)
  }
}

proof fn starts(job: Job, selectors: [Selector]) {
  require are_own_selectors(job.rules, job.trigger, job.effects, selectors), is_job(job)
  claim is_on_track(job, [], selectors)

  prove every selector in selectors {
    value_in(job.rules, selector.modes.members)
      == value_in(job.rules, selector.rank.members + [job.trigger])
  } by {
    rule_survives(job.rules, selector.modes.members, selector.rank.members + [job.trigger])
  }

  prove every active: AnyModes {
    if is_reached(job, [], active.modes) { is_settled(job, selectors, active.modes) }
  } by {
    starts_in(job, selectors, active.modes)
  }
}

spec fn is_within(common: ModeSet?, active: [Size]) -> Bool {
  common is some(modes) and is_subset(modes.members, active)
}

spec fn can_be_declared(job: Job, rank: ModeSet, common: ModeSet?) -> Bool {
  if common is some(modes) {
    modes.has(job.trigger)
      and is_subset(rank.members, modes.members)
      and rank_in(job.rules, modes.members) == rank
  }
}

spec fn is_missed(job: Job, selectors: [Selector], rank: ModeSet, active: [Size]) -> Bool {
  opaque
  are_compatible(active, job.exclusive)
    and rank_in(job.rules, active) == rank
    and not (any_is_on(selectors, active) and first_is_right(job.rules, selectors, active))
}

spec fn is_tried(
  job: Job,
  selectors: [Selector],
  rank: ModeSet,
  common: ModeSet?,
  active: [Size],
) -> Bool {
  is_within(common, active) or not is_missed(job, selectors, rank, active)
}

spec fn are_effects_tried(
  job: Job,
  selectors: [Selector],
  rank: ModeSet,
  common: ModeSet?,
  effects: [ModeSet],
) -> Bool {
  every effect in effects {
    if is_subset(rank.members, effect.members) {
      is_tried(job, selectors, rank, common, effect.members)
    }
  }
}

spec fn joins(both: ModeSet, rank: ModeSet, trigger: Size, rival: Selector) -> Bool {
  opaque
  every mode: Size {
    both.has(mode) == (rank.has(mode) or mode == trigger or rival.modes.has(mode))
  }
}

spec fn is_rival_tried(
  job: Job,
  selectors: [Selector],
  rank: ModeSet,
  common: ModeSet?,
  rival: Selector,
) -> Bool {
  any both: ModeSet {
    joins(both, rank, job.trigger, rival) and is_tried(job, selectors, rank, common, both.members)
  }
}

proof fn rival_is_tried(
  job: Job,
  selectors: [Selector],
  rank: ModeSet,
  common: ModeSet?,
  rival: Selector,
  both: ModeSet,
) {
  require joins(both, rank, job.trigger, rival),
    is_tried(job, selectors, rank, common, both.members)
  claim is_rival_tried(job, selectors, rank, common, rival)
}

spec fn is_never_reached(job: Job, rank: ModeSet) -> Bool {
  opaque
  every active: AnyModes {
    if active.modes.has(job.trigger) and are_compatible(active.modes, job.exclusive) {
      rank_in(job.rules, active.modes) != rank
    }
  }
}

spec fn is_searched(job: Job, selectors: [Selector], rank: ModeSet, common: ModeSet?) -> Bool {
  if is_own(rank, job.trigger) { return common is none }
  can_be_declared(job, rank, common)
    and (is_never_reached(job, rank)
      or is_within(common, rank.members + [job.trigger])
      or (are_effects_tried(job, selectors, rank, common, job.effects)
        and every rival in selectors { is_rival_tried(job, selectors, rank, common, rival) }))
}

// A rule that wins anywhere with the trigger does so where just its own modes are on too.
proof fn never_wins(job: Job, rank: ModeSet, fewest: [Size]) {
  require every mode: Size { fewest.has(mode) == (rank.has(mode) or mode == job.trigger) }
  require not are_compatible(fewest, job.exclusive) or rank_in(job.rules, fewest) != rank
  claim is_never_reached(job, rank)

  prove every active: AnyModes {
    if active.modes.has(job.trigger) and are_compatible(active.modes, job.exclusive) {
      rank_in(job.rules, active.modes) != rank
    }
  } by {
    if rank_in(job.rules, active.modes) == rank { rule_survives(job.rules, active.modes, fewest) }
  }
}

proof fn last_ranks_first(rules: [Rule], trigger: Size, selectors: [Selector], active: ModeSet) {
  require are_ranked(rules, trigger, selectors)
  require selectors.last_where(selector => active.has_all(selector.modes)) is some(last)
    and value_in(rules, last.modes.members) == value_in(rules, active.members)
  claim any_is_on(selectors, active.members) and first_is_right(rules, selectors, active.members)

  if selectors.last_where(selector => active.has_all(selector.modes)) is some(last) {
    prove ranks_first(last, selectors, active.members)
    prove every selector in selectors {
      if ranks_first(selector, selectors, active.members) { selector.rank == last.rank }
    }
  }
}

// Whether the rule of this rank wins in these modes, and the search's answer doesn't cover them.
spec fn is_left_out(job: Job, rank: ModeSet, common: ModeSet?, active: [Size]) -> Bool {
  active.has(job.trigger)
    and are_compatible(active, job.exclusive)
    and rank_in(job.rules, active) == rank
    and is_subset(rank.members, active)
    and not is_within(common, active)
}

proof fn part_is_right(
  job: Job,
  selectors: [Selector],
  rank: ModeSet,
  common: ModeSet?,
  active: [Size],
  fewer: [Size],
) {
  require is_left_out(job, rank, common, active), is_tried(job, selectors, rank, common, fewer)
  require is_subset(rank.members, fewer), is_subset(fewer, active)
  claim any_is_on(selectors, fewer) and first_is_right(job.rules, selectors, fewer)
  claim value_in(job.rules, fewer) == value_in(job.rules, active)

  mode_set.subset_is_compatible(fewer, active, job.exclusive)
  rule_survives(job.rules, active, fewer)
  prove not is_within(common, fewer)
}

// A selector that hid the rule would do so in the union of its modes and the rule's.
proof fn no_rival_hides_rule(
  job: Job,
  selectors: [Selector],
  rank: ModeSet,
  common: ModeSet?,
  active: [Size],
  winner: Selector,
) {
  require is_left_out(job, rank, common, active),
    is_rival_tried(job, selectors, rank, common, winner)
  require selectors.has(winner), ranks_first(winner, selectors, active)
  claim value_in(job.rules, winner.modes.members) == value_in(job.rules, active)

  prove every both: ModeSet {
    if joins(both, rank, job.trigger, winner)
        and is_tried(job, selectors, rank, common, both.members) {
      value_in(job.rules, winner.modes.members) == value_in(job.rules, active)
    }
  } by {
    prove is_subset(rank.members, both.members)
      and is_subset(both.members, active)
      and is_on(winner, both.members)
    part_is_right(job, selectors, rank, common, active, both.members)
    prove ranks_first(winner, selectors, both.members)
  }
}

proof fn settled_anywhere(job: Job, done: [ModeSet], selectors: [Selector], active: [Size]) {
  require all_are_settled(job, done, selectors), is_reached(job, done, active)
  claim is_settled(job, selectors, active)
}

// An effect that lacks some of the rule's modes has a weaker rule, which has had its turn.
proof fn effect_is_covered(
  job: Job,
  done: [ModeSet],
  selectors: [Selector],
  rank: ModeSet,
  common: ModeSet?,
  active: [Size],
  effect: ModeSet,
) {
  require is_job(job), all_are_settled(job, done, selectors), is_next(job, done, rank)
  require is_left_out(job, rank, common, active),
    are_effects_tried(job, selectors, rank, common, job.effects)
  require job.effects.has(effect), is_subset(effect.members, active)
  claim any_is_on(selectors, active)

  if is_subset(rank.members, effect.members) {
    part_is_right(job, selectors, rank, common, active, effect.members)
  } else {
    has_rule(job.rules, active)
    has_rule(job.rules, effect.members)
    mode_set.subset_is_compatible(effect.members, active, job.exclusive)
    prove rank_in(job.rules, effect.members) is some(weaker) and weaker < rank
    settled_anywhere(job, done, selectors, effect.members)
    prove includes_any(effect.members, job.effects)
  }

  prove any_is_on(selectors, effect.members)
}

proof fn rest_is_settled(
  job: Job,
  done: [ModeSet],
  selectors: [Selector],
  rank: ModeSet,
  common: ModeSet?,
  active: [Size],
) {
  require is_job(job),
    all_are_settled(job, done, selectors),
    is_next(job, done, rank),
    is_searched(job, selectors, rank, common)
  require is_reached(job, done + [rank], active), not is_within(common, active)
  claim is_settled(job, selectors, active)

  // A rule that has had its turn is settled already.
  if is_reached(job, done, active) { return }

  prove is_left_out(job, rank, common, active) and not is_own(rank, job.trigger)
  prove every winner in selectors {
    if ranks_first(winner, selectors, active) {
      value_in(job.rules, winner.modes.members) == value_in(job.rules, active)
    }
  } by {
    no_rival_hides_rule(job, selectors, rank, common, active, winner)
  }

  prove every effect in job.effects {
    if is_subset(effect.members, active) { any_is_on(selectors, active) }
  } by {
    effect_is_covered(job, done, selectors, rank, common, active, effect)
  }
}

proof fn passes_over(job: Job, done: [ModeSet], selectors: [Selector], rank: ModeSet) {
  require is_on_track(job, done, selectors),
    is_next(job, done, rank),
    is_searched(job, selectors, rank, none)
  claim is_on_track(job, done + [rank], selectors)

  prove every active: AnyModes {
    if is_reached(job, done + [rank], active.modes) { is_settled(job, selectors, active.modes) }
  } by {
    rest_is_settled(job, done, selectors, rank, none, active.modes)
  }
}

// Whether the selector asks for the common modes, with or without the trigger.
spec fn asks_for(job: Job, added: Selector, common: ModeSet) -> Bool {
  is_subset(added.rank.members, added.modes.members)
    and is_subset(added.modes.members, common.members)
    and is_subset(common.members, added.modes.members + [job.trigger])
    and can_be_declared(job, added.rank, common)
    and not is_own(added.rank, job.trigger)
}

// Where the new selector is on, no weaker rule wins, and so it's right.
proof fn added_is_right(
  job: Job,
  done: [ModeSet],
  added: Selector,
  common: ModeSet,
  active: [Size],
) {
  require is_job(job), asks_for(job, added, common), is_next(job, done, added.rank)
  require is_reached(job, done + [added.rank], active), is_subset(common.members, active)
  claim value_in(job.rules, active) == value_in(job.rules, added.rank.members + [job.trigger])

  has_rule(job.rules, active)
  has_rule(job.rules, common.members)
  prove rank_in(job.rules, active) is some(rank) and rank >= added.rank
  prove rank_in(job.rules, active) is some(rank) and rank <= added.rank
  rule_survives(job.rules, active, added.rank.members + [job.trigger])
}

proof fn added_settles(job: Job, selectors: [Selector], added: Selector, active: [Size]) {
  require are_ranked(job.rules, job.trigger, selectors + [added])
  require every selector in selectors { selector.rank <= added.rank }
  require if is_on(added, active) {
    value_in(job.rules, active) == value_in(job.rules, added.rank.members + [job.trigger])
  } else {
    is_settled(job, selectors, active)
  }

  claim is_settled(job, selectors + [added], active)

  all = selectors + [added]
  prove every selector in all {
    if ranks_first(selector, all, active) {
      if is_on(added, active) {
        selector.rank == added.rank
      } else {
        selectors.has(selector) and ranks_first(selector, selectors, active)
      }
    }
  }
}

proof fn stays_ranked(rules: [Rule], trigger: Size, selectors: [Selector], added: Selector) {
  require are_ranked(rules, trigger, selectors),
    every selector in selectors { selector.rank <= added.rank }
  require value_in(rules, added.modes.members) == value_in(rules, added.rank.members + [trigger])
  claim are_ranked(rules, trigger, selectors + [added])
}

proof fn declares(
  job: Job,
  done: [ModeSet],
  selectors: [Selector],
  added: Selector,
  common: ModeSet,
) {
  require is_on_track(job, done, selectors), is_next(job, done, added.rank)
  require is_searched(job, selectors, added.rank, common), asks_for(job, added, common)
  claim is_on_track(job, done + [added.rank], selectors + [added])

  rule_survives(job.rules, common.members, added.rank.members + [job.trigger])
  stays_ranked(job.rules, job.trigger, selectors, added)
  prove every active: AnyModes {
    if is_reached(job, done + [added.rank], active.modes) {
      is_settled(job, selectors + [added], active.modes)
    }
  } by {
    if is_on(added, active.modes) {
      added_is_right(job, done, added, common, active.modes)
    } else {
      rest_is_settled(job, done, selectors, added.rank, common, active.modes)
    }

    added_settles(job, selectors, added, active.modes)
  }

  prove not added.modes.is_empty()
}

proof fn finishes(
  design: Design,
  id: VariableId,
  job: Job,
  done: [ModeSet],
  selectors: [Selector],
) {
  require id < design.variables.size,
    job.rules == design.variables[id].rules,
    job.exclusive == design.exclusive
  require are_all_effects(design, id, job.trigger, job.effects)
  require is_job(job),
    all_are_settled(job, done, selectors),
    every rule in job.rules { done.has(rule.modes) }
  claim serves_all(design, id, job.trigger, selectors)

  prove every active: AnyModes {
    if active.modes.has(job.trigger) and are_compatible(active.modes, design.exclusive) {
      is_served(design.variables, id, job.trigger, selectors, active.modes)
    }
  } by {
    has_rule(job.rules, active.modes)
    settled_anywhere(job, done, selectors, active.modes)
  }
}
