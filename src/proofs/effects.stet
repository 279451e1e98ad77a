part of effects

import ../causes as search { has_value, same_modes_agree }
import ../probes { agree_at, cause_at, cause_is_known, only_the_cause_matters, probe_between }
import ../terms { Step }

spec fn all_inherit(design: Design, token: Size, trigger: Size, inherited: Set<ModeSet>) -> Bool {
  every active in inherited {
    is_alike(design.tokens, token, all_but(active.modes, trigger), active.modes)
  }
}

spec fn is_tried_with(
  design: Design,
  token: Size,
  trigger: Size,
  effects: [ModeSet],
  cause: ModeSet,
  other: ModeSet,
) -> Bool {
  other.has(trigger) or any both: ModeSet {
    both.is_union_of(cause, other) and is_noticed(design, token, trigger, effects, both.modes)
  }
}

spec fn is_tried(
  design: Design,
  token: Size,
  trigger: Size,
  effects: [ModeSet],
  cause: ModeSet,
) -> Bool {
  opaque
  token < design.causes.size
    and (includes_any(cause.modes, effects) or every other in design.causes[token] {
      is_tried_with(design, token, trigger, effects, cause, other)
    })
}

// A probe finds the same in the union of its two causes as it does in all of the active modes, both
// with the trigger and without it.
proof fn union_agrees(
  design: Design,
  token: Size,
  trigger: Size,
  effects: [ModeSet],
  active: [Size],
  both: [Size],
  probe: [Step],
) {
  spec outer = all_but(active, trigger)

  require design.has_every_cause(), token < design.tokens.size
  require are_compatible(active, design.exclusive), not includes_any(active, effects)
  require is_noticed(design, token, trigger, effects, both), is_subset(both, active)
  require is_subset(cause_at(design.tokens, token, active, probe), both)
  require is_subset(cause_at(design.tokens, token, outer, probe), both)

  claim agree_at(design.tokens, token, outer, active, probe)

  (tokens, exclusive, causes) = (design.tokens, design.exclusive, design.causes[token])
  fewer = all_but(both, trigger)
  prove not includes_any(both, effects)

  // The planner compared the two values there.
  prove is_alike(tokens, token, fewer, both)
  only_the_cause_matters(tokens, token, exclusive, causes, active, both, probe)
  only_the_cause_matters(tokens, token, exclusive, causes, outer, fewer, probe)
}

proof fn probe_agrees(
  design: Design,
  token: Size,
  trigger: Size,
  effects: [ModeSet],
  active: [Size],
  cause: ModeSet,
  probe: [Step],
) {
  spec outer = all_but(active, trigger)

  require design.has_every_cause(), token < design.tokens.size
  require are_compatible(active, design.exclusive), not includes_any(active, effects)
  require not cause.has(trigger) or is_tried(design, token, trigger, effects, cause)
  require cause.has_just(cause_at(design.tokens, token, active, probe))

  claim agree_at(design.tokens, token, outer, active, probe)

  (tokens, exclusive, causes) = (design.tokens, design.exclusive, design.causes[token])
  if not cause.has(trigger) {
    only_the_cause_matters(tokens, token, exclusive, causes, active, outer, probe)
  } else if not agree_at(tokens, token, outer, active, probe) {
    prove not includes_any(cause.modes, effects)
    cause_is_known(tokens, token, exclusive, causes, outer, probe)
    prove every other in causes { not other.has_just(cause_at(tokens, token, outer, probe)) } by {
      prove is_subset(other.modes, outer)
      prove is_subset(other.modes, active) and not other.has(trigger)
      prove is_tried_with(design, token, trigger, effects, cause, other)
      prove every both: ModeSet {
        not (both.is_union_of(cause, other)
          and is_noticed(design, token, trigger, effects, both.modes))
      } by {
        prove is_subset(both.modes, active)
        prove is_subset(cause_at(tokens, token, outer, probe), both.modes)
        union_agrees(design, token, trigger, effects, active, both.modes, probe)
      }
    }
  }
}

spec fn all_are_tried(design: Design, token: Size, trigger: Size, effects: [ModeSet]) -> Bool {
  design.has_every_cause() and token < design.tokens.size and every cause in design.causes[token] {
    not cause.has(trigger) or is_tried(design, token, trigger, effects, cause)
  }
}

proof fn can_inherit_elsewhere(
  design: Design,
  token: Size,
  trigger: Size,
  effects: [ModeSet],
  active: [Size],
) {
  require all_are_tried(design, token, trigger, effects)
  require are_compatible(active, design.exclusive), not includes_any(active, effects)
  claim is_alike(design.tokens, token, all_but(active, trigger), active)

  (tokens, exclusive, causes) = (design.tokens, design.exclusive, design.causes[token])

  // If the two values differed, this probe would tell them apart.
  outer = all_but(active, trigger)
  probe = probe_between(tokens, token, outer, active)
  cause_is_known(tokens, token, exclusive, causes, active, probe)
  prove every cause in causes {
    if cause.has_just(cause_at(tokens, token, active, probe)) {
      agree_at(tokens, token, outer, active, probe)
    }
  } by {
    probe_agrees(design, token, trigger, effects, active, cause, probe)
  }

  mode_set.subset_is_compatible(outer, active, exclusive)
  has_value(tokens, token, exclusive, causes, active)
}

proof fn none_is_missed(design: Design, token: Size, trigger: Size, effects: [ModeSet]) {
  require all_are_tried(design, token, trigger, effects)
  claim are_all_effects(design, token, trigger, effects)

  prove every active: AnyModes { is_noticed(design, token, trigger, effects, active.modes) } by {
    if are_compatible(active.modes, design.exclusive) and not includes_any(active.modes, effects) {
      can_inherit_elsewhere(design, token, trigger, effects, active.modes)
    }
  }
}
