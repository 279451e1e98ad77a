part of trigger

import ../causes as search { covers_all, has_value, rule_survives, same_modes_agree }
import ../probes { agree_at, cause_at, cause_is_known, only_the_cause_matters, probe_between }
import ../resolve { are_complete }
import ../terms { Step }

// What stays the same while one token is planned for one trigger.
spec data Job {
  tokens: List<Token>,
  exclusive: List<ModeSet>,
  causes: Set<ModeSet>,
  token: Size,
  trigger: Size,
}

spec data Progress { seen: Set<ModeSet>, visited: List<ModeSet>, declared: List<Rule> }

spec fn all_have(seen: Set<ModeSet>, trigger: Size) -> Bool {
  every modes in seen { modes.has(trigger) }
}

// Whether nothing was dropped, and all that was added contains `active`.
spec fn only_widens(earlier: Set<ModeSet>, seen: Set<ModeSet>, active: ModeSet) -> Bool {
  (every modes in earlier { seen.has(modes) })
    and every modes in seen { earlier.has(modes) or is_subset(active.modes, modes.modes) }
}

spec fn has_union(seen: Set<ModeSet>, a: ModeSet, b: ModeSet) -> Bool {
  any modes in seen { modes.is_union_of(a, b) }
}

spec fn has_rivals(seen: Set<ModeSet>, active: ModeSet, value: Value, rules: [Rule]) -> Bool {
  every rule in rules { rule.value == value or has_union(seen, active, rule.modes) }
}

// A cause that was left to inherit has to be tried with each of the others.
spec fn is_followed_up(job: Job, seen: Set<ModeSet>, declared: [Rule], active: ModeSet) -> Bool {
  any_applies(declared, active.modes)
    or not job.causes.has(active)
    or every cause in job.causes { has_union(seen, active, cause) }
}

spec fn is_settled(job: Job, seen: Set<ModeSet>, declared: [Rule], active: ModeSet) -> Bool {
  opaque
  if are_compatible(active.modes, job.exclusive) {
    is_served(job.tokens, job.token, job.trigger, declared, active.modes)
      and is_followed_up(job, seen, declared, active)
  }
}

spec fn is_ascending(declared: [Rule]) -> Bool {
  every second in 0..declared.size {
    every first in 0..second { declared[first].modes <= declared[second].modes }
  }
}

spec fn is_on_track(job: Job, seen: Set<ModeSet>, visited: [ModeSet], declared: [Rule]) -> Bool {
  opaque
  job.token < job.tokens.size
    and are_definitions(job.tokens, job.token, job.trigger, declared)
    and is_ascending(declared)
    and (every cause in job.causes { not cause.has(job.trigger) or seen.has(cause) })
    and (every rule in declared {
      visited.has(rule.modes)
        and has_rivals(seen, rule.modes, rule.value, job.tokens[job.token].rules)
    })
    and every active in visited { is_settled(job, seen, declared, active) }
}

proof fn starts(job: Job, seen: Set<ModeSet>) {
  require job.token < job.tokens.size
  require every cause in job.causes { not cause.has(job.trigger) or seen.has(cause) }
  claim is_on_track(job, seen, [], [])
}

proof fn stays_on_track(job: Job, earlier: Progress, seen: Set<ModeSet>) {
  require is_on_track(job, earlier.seen, earlier.visited, earlier.declared)
  require every modes in earlier.seen { seen.has(modes) }
  claim is_on_track(job, seen, earlier.visited, earlier.declared)
}

proof fn passes_over(job: Job, earlier: Progress, active: ModeSet, seen: Set<ModeSet>) {
  require is_on_track(job, earlier.seen, earlier.visited, earlier.declared)
  require only_widens(earlier.seen, seen, active)
  require not are_compatible(active.modes, job.exclusive)
    or is_settled(job, seen, earlier.declared, active)
  claim is_on_track(job, seen, earlier.visited + [active], earlier.declared)
}

proof fn last_is_strongest(job: Job, earlier: Progress, active: ModeSet) {
  require is_on_track(job, earlier.seen, earlier.visited, earlier.declared)
  require earlier.declared.last_where(rule => active.has_all(rule.modes)) is some(winner)
    and definition(job.tokens, job.token, active.modes) == winner.value
  claim is_settled(job, earlier.seen, earlier.declared, active)

  declared = earlier.declared
  if declared.last_where(rule => active.has_all(rule.modes)) is some(last) {
    prove is_strongest(last, declared, active.modes)
    prove every rule in declared {
      if is_strongest(rule, declared, active.modes) { rule.modes == last.modes }
    }
  }
}

proof fn inherits(job: Job, earlier: Progress, active: ModeSet, seen: Set<ModeSet>) {
  require is_on_track(job, earlier.seen, earlier.visited, earlier.declared)
  require only_widens(earlier.seen, seen, active), not any_applies(earlier.declared, active.modes)
  require is_alike(job.tokens, job.token, all_but(active.modes, job.trigger), active.modes)
  require is_followed_up(job, seen, earlier.declared, active)
  claim is_on_track(job, seen, earlier.visited + [active], earlier.declared)

  passes_over(job, earlier, active, seen)
}

// A new declaration mends its own combination, and doesn't apply in a weaker one.
proof fn declaration_settles(
  job: Job,
  seen: Set<ModeSet>,
  declared: [Rule],
  added: Rule,
  active: ModeSet,
) {
  require active <= added.modes, active == added.modes or is_settled(job, seen, declared, active)
  require are_definitions(job.tokens, job.token, job.trigger, declared + [added])
  claim is_settled(job, seen, declared + [added], active)

  all = declared + [added]
  if applies(added, active.modes) {
    // A set that contains the new modes and isn't stronger can only be those modes.
    mode_set.subset_is_weaker(added.modes, active)
    prove every rule in all {
      if is_strongest(rule, all, active.modes) { rule.modes == active }
    } by {
      mode_set.subset_is_weaker(rule.modes, active)
    }
  }
}

proof fn declares(job: Job, earlier: Progress, added: Rule, seen: Set<ModeSet>) {
  require is_on_track(job, earlier.seen, earlier.visited, earlier.declared),
    job.token < job.tokens.size
  require only_widens(earlier.seen, seen, added.modes), is_after(added.modes, earlier.visited)
  require added.modes.has(job.trigger),
    definition(job.tokens, job.token, added.modes.modes) == added.value
  require has_rivals(seen, added.modes, added.value, job.tokens[job.token].rules)
  claim is_on_track(job, seen, earlier.visited + [added.modes], earlier.declared + [added])

  stays_on_track(job, earlier, seen)
  prove every modes in earlier.visited + [added.modes] {
    is_settled(job, seen, earlier.declared + [added], modes)
  } by {
    declaration_settles(job, seen, earlier.declared, added, modes)
  }
}

spec fn is_done(job: Job, done: Progress) -> Bool {
  is_on_track(job, done.seen, done.visited, done.declared)
    and are_complete(job.tokens)
    and covers_all(job.tokens, job.token, job.exclusive, job.causes)
    and every modes in done.seen { done.visited.has(modes) }
}

proof fn was_visited(job: Job, done: Progress, modes: ModeSet, active: [Size]) {
  require is_done(job, done), done.seen.has(modes)
  require is_subset(modes.modes, active), are_compatible(active, job.exclusive)
  claim is_served(job.tokens, job.token, job.trigger, done.declared, modes.modes)
  claim is_followed_up(job, done.seen, done.declared, modes)

  mode_set.subset_is_compatible(modes.modes, active, job.exclusive)
}

// A winner that hid another value would do so in the union of its modes and that value's.
proof fn winner_is_right(job: Job, done: Progress, active: [Size], winner: Rule) {
  require is_done(job, done), are_compatible(active, job.exclusive)
  require done.declared.has(winner), is_strongest(winner, done.declared, active)
  claim definition(job.tokens, job.token, active) == winner.value

  has_value(job.tokens, job.token, job.exclusive, job.causes, active)
  if meaning.rule_of(job.tokens, job.token, active) is some(hidden)
      and hidden.value != winner.value {
    rules = job.tokens[job.token].rules
    prove has_rivals(done.seen, winner.modes, winner.value, rules)
    prove rules.has(hidden) and applies(hidden, active)
    prove every modes in done.seen { not modes.is_union_of(winner.modes, hidden.modes) } by {
      was_visited(job, done, modes, active)
      rule_survives(rules, active, modes.modes)
      prove is_strongest(winner, done.declared, modes.modes)
      prove definition(job.tokens, job.token, modes.modes) == winner.value
    }
  }
}

// A probe finds the same in the union of its two causes as it does in all of the active modes, both
// with the trigger and without it.
proof fn union_agrees(job: Job, done: Progress, active: [Size], modes: ModeSet, probe: [Step]) {
  spec outer = all_but(active, job.trigger)

  require is_done(job, done),
    are_compatible(active, job.exclusive),
    not any_applies(done.declared, active)
  require done.seen.has(modes), is_subset(modes.modes, active)
  require is_subset(cause_at(job.tokens, job.token, active, probe), modes.modes)
  require is_subset(cause_at(job.tokens, job.token, outer, probe), modes.modes)

  claim agree_at(job.tokens, job.token, outer, active, probe)

  was_visited(job, done, modes, active)
  prove not any_applies(done.declared, modes.modes)
  fewer = all_but(modes.modes, job.trigger)

  // The planner compared the two values there.
  prove is_alike(job.tokens, job.token, fewer, modes.modes)
  mode_set.subset_is_compatible(outer, active, job.exclusive)
  only_the_cause_matters(
    job.tokens, job.token, job.exclusive, job.causes, active, modes.modes, probe,
  )
  only_the_cause_matters(job.tokens, job.token, job.exclusive, job.causes, outer, fewer, probe)
}

proof fn inheriting_is_right(
  job: Job,
  done: Progress,
  active: [Size],
  cause: ModeSet,
  probe: [Step],
) {
  spec outer = all_but(active, job.trigger)

  require is_done(job, done),
    are_compatible(active, job.exclusive),
    not any_applies(done.declared, active)
  require job.causes.has(cause), cause.has_just(cause_at(job.tokens, job.token, active, probe))

  claim agree_at(job.tokens, job.token, outer, active, probe)

  if not cause.has(job.trigger) {
    only_the_cause_matters(job.tokens, job.token, job.exclusive, job.causes, active, outer, probe)
  } else if not agree_at(job.tokens, job.token, outer, active, probe) {
    was_visited(job, done, cause, active)
    prove not any_applies(done.declared, cause.modes)
    mode_set.subset_is_compatible(outer, active, job.exclusive)
    cause_is_known(job.tokens, job.token, job.exclusive, job.causes, outer, probe)
    prove every other in job.causes {
      not other.has_just(cause_at(job.tokens, job.token, outer, probe))
    } by {
      prove every modes in done.seen { not modes.is_union_of(cause, other) } by {
        prove is_subset(cause.modes, active) and is_subset(other.modes, outer)
        prove is_subset(other.modes, active)
        prove is_subset(modes.modes, active)
        prove is_subset(cause_at(job.tokens, job.token, outer, probe), modes.modes)
        union_agrees(job, done, active, modes, probe)
      }
    }
  }
}

proof fn is_served_when_done(job: Job, done: Progress, active: [Size]) {
  require is_done(job, done), are_compatible(active, job.exclusive)
  claim is_served(job.tokens, job.token, job.trigger, done.declared, active)

  prove every rule in done.declared {
    if is_strongest(rule, done.declared, active) {
      definition(job.tokens, job.token, active) == rule.value
    }
  } by {
    winner_is_right(job, done, active, rule)
  }

  if not any_applies(done.declared, active) {
    // If the two values differed, this probe would tell them apart.
    outer = all_but(active, job.trigger)
    probe = probe_between(job.tokens, job.token, outer, active)
    cause_is_known(job.tokens, job.token, job.exclusive, job.causes, active, probe)
    prove every cause in job.causes {
      if cause.has_just(cause_at(job.tokens, job.token, active, probe)) {
        agree_at(job.tokens, job.token, outer, active, probe)
      }
    } by {
      inheriting_is_right(job, done, active, cause, probe)
    }

    mode_set.subset_is_compatible(outer, active, job.exclusive)
    has_value(job.tokens, job.token, job.exclusive, job.causes, active)
    has_value(job.tokens, job.token, job.exclusive, job.causes, outer)
    prove is_alike(job.tokens, job.token, outer, active)
  }
}

proof fn finishes(
  design: Design,
  job: Job,
  seen: Set<ModeSet>,
  visited: [ModeSet],
  declared: [Rule],
) {
  require is_done(job, Progress { seen, visited, declared })
  require job.tokens == design.tokens, job.exclusive == design.exclusive
  claim are_definitions(design.tokens, job.token, job.trigger, declared)
  claim serves_all(design, job.token, job.trigger, declared)

  prove every active: AnyModes {
    if are_compatible(active.modes, design.exclusive) {
      is_served(design.tokens, job.token, job.trigger, declared, active.modes)
    }
  } by {
    is_served_when_done(job, Progress { seen, visited, declared }, active.modes)
  }
}
