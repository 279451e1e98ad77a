part of conditions

import ../../causes { rule_survives, some_rule_is_strongest }
import ../../meaning { strongest }
import ../../resolve { Rule, Value }

spec fn value_in(rules: [Rule], active: [Size]) -> Value? { strongest(rules, active)?.value }

spec fn rank_in(rules: [Rule], active: [Size]) -> ModeSet? { strongest(rules, active)?.modes }

spec fn has_own_rule(rules: [Rule], trigger: Size, active: [Size]) -> Bool {
  active.has(trigger) and rank_in(rules, active) is some(rank) and is_own(rank, trigger)
}

spec fn are_own_conditions(
  rules: [Rule],
  trigger: Size,
  effects: [ModeSet],
  conditions: [Condition],
) -> Bool {
  (every condition in conditions {
    condition.rank.is_empty() and has_own_rule(rules, trigger, condition.modes.members)
  })
    and every effect in effects {
      if has_own_rule(rules, trigger, effect.members) { any_is_on(conditions, effect.members) }
    }
}

// Whether the ranks ascend, and each stands for one value.
spec fn are_ranked(rules: [Rule], trigger: Size, conditions: [Condition]) -> Bool {
  opaque
  (every second in 0..conditions.size {
    every first in 0..second { conditions[first].rank <= conditions[second].rank }
  })
    and every condition in conditions {
      value_in(rules, condition.modes.members)
        == value_in(rules, condition.rank.members + [trigger])
    }
}

spec fn first_is_right(rules: [Rule], conditions: [Condition], active: [Size]) -> Bool {
  every condition in conditions {
    if ranks_first(condition, conditions, active) {
      value_in(rules, condition.modes.members) == value_in(rules, active)
    }
  }
}

spec fn is_settled(job: Job, conditions: [Condition], active: [Size]) -> Bool {
  opaque
  first_is_right(job.variable.rules, conditions, active)
    and (any_is_on(conditions, active) or not includes_any(active, job.effects))
}

// Whether these modes are possible with the trigger, and the rule that wins there has had its turn.
spec fn is_reached(job: Job, done: [ModeSet], active: [Size]) -> Bool {
  active.has(job.trigger)
    and are_compatible(active, job.exclusive)
    and rank_in(job.variable.rules, active) is some(rank)
    and (is_own(rank, job.trigger) or done.has(rank))
}

spec fn all_are_settled(job: Job, done: [ModeSet], conditions: [Condition]) -> Bool {
  opaque
  every active: AnyModes {
    if is_reached(job, done, active.modes) { is_settled(job, conditions, active.modes) }
  }
}

spec fn is_job(job: Job) -> Bool {
  (any rule in job.variable.rules { rule.modes.is_empty() })
    and every effect in job.effects { effect.has(job.trigger) }
}

spec fn is_on_track(job: Job, done: [ModeSet], conditions: [Condition]) -> Bool {
  is_job(job)
    and are_ranked(job.variable.rules, job.trigger, conditions)
    and (every condition in conditions {
      not condition.modes.is_empty() and (condition.rank.is_empty() or done.has(condition.rank))
    })
    and all_are_settled(job, done, conditions)
}

spec fn is_next(job: Job, done: [ModeSet], rank: ModeSet) -> Bool {
  (every weaker in done { weaker <= rank })
    and every rule in job.variable.rules { rule.modes >= rank or done.has(rule.modes) }
}

proof fn comes_next(job: Job, ranks: [ModeSet], at: Size) {
  require at < ranks.size,
    ranks.is_sorted(),
    every rule in job.variable.rules { ranks.has(rule.modes) }
  claim is_next(job, ranks[..at], ranks[at])

  prove every later in at..ranks.size { ranks[later] >= ranks[at] }
  prove every rank in ranks { rank >= ranks[at] or ranks[..at].has(rank) }
}

proof fn stays_included(sets: [ModeSet], smaller: [ModeSet], active: [Size]) {
  require smaller.size == sets.size,
    every at, modes in sets { is_subset(smaller[at].members, modes.members) }
  require includes_any(active, sets)
  claim includes_any(active, smaller)
}

proof fn has_rule(rules: [Rule], active: [Size]) {
  require any rule in rules { rule.modes.is_empty() }
  claim strongest(rules, active) is some(rule)
    and rules.has(rule)
    and meaning.is_strongest(rule, rules, active)

  some_rule_is_strongest(rules, active)
}

proof fn starts_in(job: Job, conditions: [Condition], active: [Size]) {
  require are_own_conditions(job.variable.rules, job.trigger, job.effects, conditions), is_job(job)
  require has_own_rule(job.variable.rules, job.trigger, active)
  claim is_settled(job, conditions, active)

  prove every condition in conditions {
    if is_on(condition, active) {
      value_in(job.variable.rules, condition.modes.members) == value_in(job.variable.rules, active)
    }
  } by {
    rule_survives(job.variable.rules, active, condition.modes.members)
  }
}

proof fn starts(job: Job, conditions: [Condition]) {
  require are_own_conditions(job.variable.rules, job.trigger, job.effects, conditions), is_job(job)
  claim is_on_track(job, [], conditions)

  prove every condition in conditions {
    value_in(job.variable.rules, condition.modes.members)
      == value_in(job.variable.rules, condition.rank.members + [job.trigger])
  } by {
    rule_survives(
      job.variable.rules,
      condition.modes.members,
      condition.rank.members + [job.trigger],
    )
  }

  prove every active: AnyModes {
    if is_reached(job, [], active.modes) { is_settled(job, conditions, active.modes) }
  } by {
    starts_in(job, conditions, active.modes)
  }
}

spec fn is_within(common: ModeSet?, active: [Size]) -> Bool {
  common is some(modes) and is_subset(modes.members, active)
}

spec fn can_be_declared(job: Job, rank: ModeSet, common: ModeSet?) -> Bool {
  if common is some(modes) {
    modes.has(job.trigger)
      and is_subset(rank.members, modes.members)
      and rank_in(job.variable.rules, modes.members) == rank
  }
}

spec fn is_missed(job: Job, conditions: [Condition], rank: ModeSet, active: [Size]) -> Bool {
  opaque
  are_compatible(active, job.exclusive)
    and rank_in(job.variable.rules, active) == rank
    and not (any_is_on(conditions, active)
      and first_is_right(job.variable.rules, conditions, active))
}

spec fn is_tried(
  job: Job,
  conditions: [Condition],
  rank: ModeSet,
  common: ModeSet?,
  active: [Size],
) -> Bool {
  is_within(common, active) or not is_missed(job, conditions, rank, active)
}

spec fn are_effects_tried(
  job: Job,
  conditions: [Condition],
  rank: ModeSet,
  common: ModeSet?,
  effects: [ModeSet],
) -> Bool {
  every effect in effects {
    if is_subset(rank.members, effect.members) {
      is_tried(job, conditions, rank, common, effect.members)
    }
  }
}

spec fn joins(both: ModeSet, rank: ModeSet, trigger: Size, rival: Condition) -> Bool {
  opaque
  every mode: Size {
    both.has(mode) == (rank.has(mode) or mode == trigger or rival.modes.has(mode))
  }
}

spec fn is_rival_tried(
  job: Job,
  conditions: [Condition],
  rank: ModeSet,
  common: ModeSet?,
  rival: Condition,
) -> Bool {
  any both: ModeSet {
    joins(both, rank, job.trigger, rival) and is_tried(job, conditions, rank, common, both.members)
  }
}

proof fn rival_is_tried(
  job: Job,
  conditions: [Condition],
  rank: ModeSet,
  common: ModeSet?,
  rival: Condition,
  both: ModeSet,
) {
  require joins(both, rank, job.trigger, rival),
    is_tried(job, conditions, rank, common, both.members)
  claim is_rival_tried(job, conditions, rank, common, rival)
}

spec fn is_never_reached(job: Job, rank: ModeSet) -> Bool {
  opaque
  every active: AnyModes {
    if active.modes.has(job.trigger) and are_compatible(active.modes, job.exclusive) {
      rank_in(job.variable.rules, active.modes) != rank
    }
  }
}

spec fn is_searched(job: Job, conditions: [Condition], rank: ModeSet, common: ModeSet?) -> Bool {
  if is_own(rank, job.trigger) { return common is none }
  can_be_declared(job, rank, common)
    and (is_never_reached(job, rank)
      or is_within(common, rank.members + [job.trigger])
      or (are_effects_tried(job, conditions, rank, common, job.effects)
        and every rival in conditions { is_rival_tried(job, conditions, rank, common, rival) }))
}

// A rule that wins anywhere with the trigger does so where just its own modes are on too.
proof fn never_wins(job: Job, rank: ModeSet, fewest: [Size]) {
  require every mode: Size { fewest.has(mode) == (rank.has(mode) or mode == job.trigger) }
  require not are_compatible(fewest, job.exclusive) or rank_in(job.variable.rules, fewest) != rank
  claim is_never_reached(job, rank)

  prove every active: AnyModes {
    if active.modes.has(job.trigger) and are_compatible(active.modes, job.exclusive) {
      rank_in(job.variable.rules, active.modes) != rank
    }
  } by {
    if rank_in(job.variable.rules, active.modes) == rank {
      rule_survives(job.variable.rules, active.modes, fewest)
    }
  }
}

proof fn last_ranks_first(rules: [Rule], trigger: Size, conditions: [Condition], active: ModeSet) {
  require are_ranked(rules, trigger, conditions)
  require conditions.last_where(condition => active.has_all(condition.modes)) is some(last)
    and value_in(rules, last.modes.members) == value_in(rules, active.members)
  claim any_is_on(conditions, active.members) and first_is_right(rules, conditions, active.members)

  if conditions.last_where(condition => active.has_all(condition.modes)) is some(last) {
    prove ranks_first(last, conditions, active.members)
    prove every condition in conditions {
      if ranks_first(condition, conditions, active.members) { condition.rank == last.rank }
    }
  }
}

// Whether the rule of this rank wins in these modes, and the search's answer doesn't cover them.
spec fn is_left_out(job: Job, rank: ModeSet, common: ModeSet?, active: [Size]) -> Bool {
  active.has(job.trigger)
    and are_compatible(active, job.exclusive)
    and rank_in(job.variable.rules, active) == rank
    and is_subset(rank.members, active)
    and not is_within(common, active)
}

proof fn part_is_right(
  job: Job,
  conditions: [Condition],
  rank: ModeSet,
  common: ModeSet?,
  active: [Size],
  fewer: [Size],
) {
  require is_left_out(job, rank, common, active), is_tried(job, conditions, rank, common, fewer)
  require is_subset(rank.members, fewer), is_subset(fewer, active)
  claim any_is_on(conditions, fewer) and first_is_right(job.variable.rules, conditions, fewer)
  claim value_in(job.variable.rules, fewer) == value_in(job.variable.rules, active)

  mode_set.subset_is_compatible(fewer, active, job.exclusive)
  rule_survives(job.variable.rules, active, fewer)
  prove not is_within(common, fewer)
}

// A condition that hid the rule would do so in the union of its modes and the rule's.
proof fn no_rival_hides_rule(
  job: Job,
  conditions: [Condition],
  rank: ModeSet,
  common: ModeSet?,
  active: [Size],
  winner: Condition,
) {
  require is_left_out(job, rank, common, active),
    is_rival_tried(job, conditions, rank, common, winner)
  require conditions.has(winner), ranks_first(winner, conditions, active)
  claim value_in(job.variable.rules, winner.modes.members) == value_in(job.variable.rules, active)

  prove every both: ModeSet {
    if joins(both, rank, job.trigger, winner)
        and is_tried(job, conditions, rank, common, both.members) {
      value_in(job.variable.rules, winner.modes.members) == value_in(job.variable.rules, active)
    }
  } by {
    prove is_subset(rank.members, both.members)
      and is_subset(both.members, active)
      and is_on(winner, both.members)
    part_is_right(job, conditions, rank, common, active, both.members)
    prove ranks_first(winner, conditions, both.members)
  }
}

proof fn settled_anywhere(job: Job, done: [ModeSet], conditions: [Condition], active: [Size]) {
  require all_are_settled(job, done, conditions), is_reached(job, done, active)
  claim is_settled(job, conditions, active)
}

// An effect that lacks some of the rule's modes has a weaker rule, which has had its turn.
proof fn effect_is_covered(
  job: Job,
  done: [ModeSet],
  conditions: [Condition],
  rank: ModeSet,
  common: ModeSet?,
  active: [Size],
  effect: ModeSet,
) {
  require is_job(job), all_are_settled(job, done, conditions), is_next(job, done, rank)
  require is_left_out(job, rank, common, active),
    are_effects_tried(job, conditions, rank, common, job.effects)
  require job.effects.has(effect), is_subset(effect.members, active)
  claim any_is_on(conditions, active)

  if is_subset(rank.members, effect.members) {
    part_is_right(job, conditions, rank, common, active, effect.members)
  } else {
    has_rule(job.variable.rules, active)
    has_rule(job.variable.rules, effect.members)
    mode_set.subset_is_compatible(effect.members, active, job.exclusive)
    prove rank_in(job.variable.rules, effect.members) is some(weaker) and weaker < rank
    settled_anywhere(job, done, conditions, effect.members)
    prove includes_any(effect.members, job.effects)
  }

  prove any_is_on(conditions, effect.members)
}

proof fn rest_is_settled(
  job: Job,
  done: [ModeSet],
  conditions: [Condition],
  rank: ModeSet,
  common: ModeSet?,
  active: [Size],
) {
  require is_job(job),
    all_are_settled(job, done, conditions),
    is_next(job, done, rank),
    is_searched(job, conditions, rank, common)
  require is_reached(job, done + [rank], active), not is_within(common, active)
  claim is_settled(job, conditions, active)

  // A rule that has had its turn is settled already.
  if is_reached(job, done, active) { return }

  prove is_left_out(job, rank, common, active) and not is_own(rank, job.trigger)
  prove every winner in conditions {
    if ranks_first(winner, conditions, active) {
      value_in(job.variable.rules, winner.modes.members) == value_in(job.variable.rules, active)
    }
  } by {
    no_rival_hides_rule(job, conditions, rank, common, active, winner)
  }

  prove every effect in job.effects {
    if is_subset(effect.members, active) { any_is_on(conditions, active) }
  } by {
    effect_is_covered(job, done, conditions, rank, common, active, effect)
  }
}

proof fn passes_over(job: Job, done: [ModeSet], conditions: [Condition], rank: ModeSet) {
  require is_on_track(job, done, conditions),
    is_next(job, done, rank),
    is_searched(job, conditions, rank, none)
  claim is_on_track(job, done + [rank], conditions)

  prove every active: AnyModes {
    if is_reached(job, done + [rank], active.modes) { is_settled(job, conditions, active.modes) }
  } by {
    rest_is_settled(job, done, conditions, rank, none, active.modes)
  }
}

// Whether the condition asks for the common modes, with or without the trigger.
spec fn asks_for(job: Job, added: Condition, common: ModeSet) -> Bool {
  is_subset(added.rank.members, added.modes.members)
    and is_subset(added.modes.members, common.members)
    and is_subset(common.members, added.modes.members + [job.trigger])
    and can_be_declared(job, added.rank, common)
    and not is_own(added.rank, job.trigger)
}

// Where the new condition is on, no weaker rule wins, and so it's right.
proof fn added_is_right(
  job: Job,
  done: [ModeSet],
  added: Condition,
  common: ModeSet,
  active: [Size],
) {
  require is_job(job), asks_for(job, added, common), is_next(job, done, added.rank)
  require is_reached(job, done + [added.rank], active), is_subset(common.members, active)
  claim value_in(job.variable.rules, active)
    == value_in(job.variable.rules, added.rank.members + [job.trigger])

  has_rule(job.variable.rules, active)
  has_rule(job.variable.rules, common.members)
  prove rank_in(job.variable.rules, active) is some(rank) and rank >= added.rank
  prove rank_in(job.variable.rules, active) is some(rank) and rank <= added.rank
  rule_survives(job.variable.rules, active, added.rank.members + [job.trigger])
}

proof fn added_settles(job: Job, conditions: [Condition], added: Condition, active: [Size]) {
  require are_ranked(job.variable.rules, job.trigger, conditions + [added])
  require every condition in conditions { condition.rank <= added.rank }
  require if is_on(added, active) {
    value_in(job.variable.rules, active)
      == value_in(job.variable.rules, added.rank.members + [job.trigger])
  } else {
    is_settled(job, conditions, active)
  }

  claim is_settled(job, conditions + [added], active)

  all = conditions + [added]
  prove every condition in all {
    if ranks_first(condition, all, active) {
      if is_on(added, active) {
        condition.rank == added.rank
      } else {
        conditions.has(condition) and ranks_first(condition, conditions, active)
      }
    }
  }
}

proof fn stays_ranked(rules: [Rule], trigger: Size, conditions: [Condition], added: Condition) {
  require are_ranked(rules, trigger, conditions),
    every condition in conditions { condition.rank <= added.rank }
  require value_in(rules, added.modes.members) == value_in(rules, added.rank.members + [trigger])
  claim are_ranked(rules, trigger, conditions + [added])
}

proof fn declares(
  job: Job,
  done: [ModeSet],
  conditions: [Condition],
  added: Condition,
  common: ModeSet,
) {
  require is_on_track(job, done, conditions), is_next(job, done, added.rank)
  require is_searched(job, conditions, added.rank, common), asks_for(job, added, common)
  claim is_on_track(job, done + [added.rank], conditions + [added])

  rule_survives(job.variable.rules, common.members, added.rank.members + [job.trigger])
  stays_ranked(job.variable.rules, job.trigger, conditions, added)
  prove every active: AnyModes {
    if is_reached(job, done + [added.rank], active.modes) {
      is_settled(job, conditions + [added], active.modes)
    }
  } by {
    if is_on(added, active.modes) {
      added_is_right(job, done, added, common, active.modes)
    } else {
      rest_is_settled(job, done, conditions, added.rank, common, active.modes)
    }

    added_settles(job, conditions, added, active.modes)
  }

  prove not added.modes.is_empty()
}

proof fn finishes(
  design: Design,
  id: VariableId,
  job: Job,
  done: [ModeSet],
  conditions: [Condition],
) {
  require id < design.variables.size,
    job.variable.rules == design.variables[id].rules,
    job.exclusive == design.exclusive
  require are_all_effects(design, id, job.trigger, job.effects)
  require is_job(job),
    all_are_settled(job, done, conditions),
    every rule in job.variable.rules { done.has(rule.modes) }
  claim serves_all(design, id, job.trigger, conditions)

  prove every active: AnyModes {
    if active.modes.has(job.trigger) and are_compatible(active.modes, design.exclusive) {
      is_served(design.variables, id, job.trigger, conditions, active.modes)
    }
  } by {
    has_rule(job.variable.rules, active.modes)
    settled_anywhere(job, done, conditions, active.modes)
  }
}
