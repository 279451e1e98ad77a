part of effects

import ../../causes { has_value, same_modes_agree }
import ../../probes { agree_at, cause_at, cause_is_known, only_the_cause_matters, probe_between }
import ../../terms { Step }

spec fn all_inherit(
  design: Design,
  id: VariableId,
  trigger: Size,
  inherited: Set<ModeSet>,
) -> Bool {
  every active in inherited {
    is_alike(design.variables, id, all_but(active.members, trigger), active.members)
  }
}

spec fn is_tried_with(
  design: Design,
  id: VariableId,
  trigger: Size,
  effects: [ModeSet],
  cause: ModeSet,
  other: ModeSet,
) -> Bool {
  other.has(trigger) or any both: ModeSet {
    both.is_union_of(cause, other) and is_noticed(design, id, trigger, effects, both.members)
  }
}

spec fn is_cause_tried(
  design: Design,
  id: VariableId,
  trigger: Size,
  effects: [ModeSet],
  cause: ModeSet,
) -> Bool {
  opaque
  id < design.causes.size
    and (includes_any(cause.members, effects) or every other in design.causes[id] {
      is_tried_with(design, id, trigger, effects, cause, other)
    })
}

// A probe finds the same in the union of its two causes as it does in all of the active modes, both
// with the trigger and without it.
proof fn union_agrees(
  design: Design,
  id: VariableId,
  trigger: Size,
  effects: [ModeSet],
  active: [Size],
  both: [Size],
  probe: [Step],
) {
  spec outer = all_but(active, trigger)

  require design.has_every_cause(), id < design.variables.size
  require are_compatible(active, design.exclusive), not includes_any(active, effects)
  require is_noticed(design, id, trigger, effects, both), is_subset(both, active)
  require is_subset(cause_at(design.variables, id, active, probe), both)
  require is_subset(cause_at(design.variables, id, outer, probe), both)

  claim agree_at(design.variables, id, outer, active, probe)

  (variables, exclusive, causes) = (design.variables, design.exclusive, design.causes[id])
  fewer = all_but(both, trigger)
  prove not includes_any(both, effects)

  // The planner compared the two values there.
  prove is_alike(variables, id, fewer, both)
  only_the_cause_matters(variables, id, exclusive, causes, active, both, probe)
  only_the_cause_matters(variables, id, exclusive, causes, outer, fewer, probe)
}

proof fn probe_agrees(
  design: Design,
  id: VariableId,
  trigger: Size,
  effects: [ModeSet],
  active: [Size],
  cause: ModeSet,
  probe: [Step],
) {
  spec outer = all_but(active, trigger)

  require design.has_every_cause(), id < design.variables.size
  require are_compatible(active, design.exclusive), not includes_any(active, effects)
  require not cause.has(trigger) or is_cause_tried(design, id, trigger, effects, cause)
  require cause.has_just(cause_at(design.variables, id, active, probe))

  claim agree_at(design.variables, id, outer, active, probe)

  (variables, exclusive, causes) = (design.variables, design.exclusive, design.causes[id])
  if not cause.has(trigger) {
    only_the_cause_matters(variables, id, exclusive, causes, active, outer, probe)
  } else if not agree_at(variables, id, outer, active, probe) {
    prove not includes_any(cause.members, effects)
    cause_is_known(variables, id, exclusive, causes, outer, probe)
    prove every other in causes { not other.has_just(cause_at(variables, id, outer, probe)) } by {
      prove is_subset(other.members, outer)
      prove is_subset(other.members, active) and not other.has(trigger)
      prove every both: ModeSet {
        not (both.is_union_of(cause, other)
          and is_noticed(design, id, trigger, effects, both.members))
      } by {
        prove is_subset(both.members, active)
        prove is_subset(cause_at(variables, id, outer, probe), both.members)
        union_agrees(design, id, trigger, effects, active, both.members, probe)
      }
    }
  }
}

spec fn all_are_tried(design: Design, id: VariableId, trigger: Size, effects: [ModeSet]) -> Bool {
  design.has_every_cause() and id < design.variables.size and every cause in design.causes[id] {
    not cause.has(trigger) or is_cause_tried(design, id, trigger, effects, cause)
  }
}

proof fn can_inherit_elsewhere(
  design: Design,
  id: VariableId,
  trigger: Size,
  effects: [ModeSet],
  active: [Size],
) {
  require all_are_tried(design, id, trigger, effects)
  require are_compatible(active, design.exclusive), not includes_any(active, effects)
  claim is_alike(design.variables, id, all_but(active, trigger), active)

  (variables, exclusive, causes) = (design.variables, design.exclusive, design.causes[id])

  // If the two values differed, this probe would tell them apart.
  outer = all_but(active, trigger)
  probe = probe_between(variables, id, outer, active)
  cause_is_known(variables, id, exclusive, causes, active, probe)
  prove every cause in causes {
    if cause.has_just(cause_at(variables, id, active, probe)) {
      agree_at(variables, id, outer, active, probe)
    }
  } by {
    probe_agrees(design, id, trigger, effects, active, cause, probe)
  }

  mode_set.subset_is_compatible(outer, active, exclusive)
  has_value(variables, id, exclusive, causes, active)
}

proof fn none_is_missed(design: Design, id: VariableId, trigger: Size, effects: [ModeSet]) {
  require all_are_tried(design, id, trigger, effects)
  claim are_all_effects(design, id, trigger, effects)

  prove every active: AnyModes { is_noticed(design, id, trigger, effects, active.modes) } by {
    if are_compatible(active.modes, design.exclusive) and not includes_any(active.modes, effects) {
      can_inherit_elsewhere(design, id, trigger, effects, active.modes)
    }
  }
}
