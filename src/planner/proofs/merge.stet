part of merge

import ../../causes { same_modes_agree }
import ../../probes { cause_is_known, only_the_cause_matters, probe_between }
import ../conditions { is_served, ranks_first }

spec fn is_merged_in(
  earlier: Merged,
  merged: Merged,
  trigger: Size,
  declared: [Condition],
) -> Bool {
  (every condition, _ in earlier { merged.has(condition) })
    and (every condition, triggers in merged { triggers_fit(condition, triggers) })
    and every condition: Condition {
      every other: Size {
        has_trigger(merged, condition, other)
          == (has_trigger(earlier, condition, other)
            or (other == trigger and declared.has(condition)))
      }
    }
}

proof fn becomes_right(
  design: Design,
  id: VariableId,
  merged: Merged,
  trigger: Size,
  declared: [Condition],
) {
  require serves_all(design, id, trigger, declared)
  require every condition: Condition {
    has_trigger(merged, condition, trigger) == declared.has(condition)
  }

  claim is_right_for(design, id, merged, trigger)

  prove every active: AnyModes {
    if active.modes.has(trigger) and are_compatible(active.modes, design.exclusive) {
      is_right_in(design, id, merged, trigger, active.modes)
    }
  } by {
    served_is_right(design, id, merged, trigger, declared, active.modes)
  }
}

proof fn served_is_right(
  design: Design,
  id: VariableId,
  merged: Merged,
  trigger: Size,
  declared: [Condition],
  active: [Size],
) {
  require is_served(design.variables, id, trigger, declared, active)
  require every condition: Condition {
    has_trigger(merged, condition, trigger) == declared.has(condition)
  }

  claim is_right_in(design, id, merged, trigger, active)

  prove every condition: Condition {
    if wins_for_trigger(merged, condition, trigger, active) {
      declared.has(condition) and ranks_first(condition, declared, active)
    }
  }
}

proof fn stays_right(
  design: Design,
  id: VariableId,
  earlier: Merged,
  merged: Merged,
  trigger: Size,
) {
  require is_right_for(design, id, earlier, trigger)
  require every condition: Condition {
    has_trigger(merged, condition, trigger) == has_trigger(earlier, condition, trigger)
  }

  claim is_right_for(design, id, merged, trigger)

  prove every active: AnyModes {
    if active.modes.has(trigger) and are_compatible(active.modes, design.exclusive) {
      is_right_in(design, id, merged, trigger, active.modes)
    }
  }
}

// A mode that's in none of a variable's causes never changes it.
proof fn irrelevant_is_right(design: Design, id: VariableId, merged: Merged, trigger: Size) {
  require design.has_every_cause(), id < design.variables.size
  require every cause in design.causes[id] { not cause.has(trigger) }
  require every condition: Condition { not has_trigger(merged, condition, trigger) }
  claim is_right_for(design, id, merged, trigger)

  prove every active: AnyModes {
    if active.modes.has(trigger) and are_compatible(active.modes, design.exclusive) {
      is_right_in(design, id, merged, trigger, active.modes)
    }
  } by {
    (variables, exclusive, causes) = (design.variables, design.exclusive, design.causes[id])
    outer = all_but(active.modes, trigger)
    probe = probe_between(variables, id, outer, active.modes)
    cause_is_known(variables, id, exclusive, causes, active.modes, probe)
    only_the_cause_matters(variables, id, exclusive, causes, active.modes, outer, probe)
  }
}

proof fn right_for_any_trigger(
  design: Design,
  id: VariableId,
  merged: Merged,
  trigger: Size,
  active: [Size],
) {
  require conditions_are_right(design, id, merged),
    are_compatible(active, design.exclusive),
    active.has(trigger)
  claim is_right_in(design, id, merged, trigger, active)
}

pub proof fn winning_condition_is_right(
  design: Design,
  id: VariableId,
  merged: Merged,
  condition: Condition,
  trigger: Size,
  active: [Size],
) {
  require conditions_are_right(design, id, merged),
    are_compatible(active, design.exclusive),
    active.has(trigger)
  require wins_for_trigger(merged, condition, trigger, active)
  claim definition(design.variables, id, condition.modes.members)
    == definition(design.variables, id, active)

  right_for_any_trigger(design, id, merged, trigger, active)
}

// If none of an element's own modes fires, they can be switched off one at a time with no change.
pub proof fn inheriting_is_right(
  design: Design,
  id: VariableId,
  merged: Merged,
  outer: [Size],
  own: [Size],
) {
  require conditions_are_right(design, id, merged), are_compatible(outer + own, design.exclusive)
  require every trigger in own {
    every condition: Condition { not fires(merged, condition, trigger, outer + own) }
  }

  decreases own.size
  claim is_alike(design.variables, id, outer, outer + own)

  if own.last() is some(trigger) {
    others = own[..own.size - 1]
    inheriting_is_right(design, id, merged, outer, others)
    right_for_any_trigger(design, id, merged, trigger, outer + own)
    if (outer + others).has(trigger) {
      same_modes_agree(design.variables, id, outer + own, outer + others)
    } else {
      same_modes_agree(design.variables, id, all_but(outer + own, trigger), outer + others)
    }
  }
}
