part of merge

import ../../causes { same_modes_agree }
import ../../probes { cause_is_known, only_the_cause_matters, probe_between }
import ../conditions { is_served, ranks_first }

spec fn is_merged_in(
  earlier: Selectors,
  selectors: Selectors,
  trigger: Size,
  declared: [Selector],
) -> Bool {
  (every selector, _ in earlier { selectors.has(selector) })
    and (every selector, triggers in selectors { is_selector(selector, triggers) })
    and every selector: Selector {
      every other: Size {
        has_trigger(selectors, selector, other)
          == (has_trigger(earlier, selector, other)
            or (other == trigger and declared.has(selector)))
      }
    }
}

proof fn becomes_right(
  design: Design,
  id: VariableId,
  selectors: Selectors,
  trigger: Size,
  declared: [Selector],
) {
  require serves_all(design, id, trigger, declared)
  require every selector: Selector {
    has_trigger(selectors, selector, trigger) == declared.has(selector)
  }

  claim is_right_for(design, id, selectors, trigger)

  prove every active: AnyModes {
    if active.modes.has(trigger) and are_compatible(active.modes, design.exclusive) {
      is_right_in(design, id, selectors, trigger, active.modes)
    }
  } by {
    served_is_right(design, id, selectors, trigger, declared, active.modes)
  }
}

proof fn served_is_right(
  design: Design,
  id: VariableId,
  selectors: Selectors,
  trigger: Size,
  declared: [Selector],
  active: [Size],
) {
  require is_served(design.variables, id, trigger, declared, active)
  require every selector: Selector {
    has_trigger(selectors, selector, trigger) == declared.has(selector)
  }

  claim is_right_in(design, id, selectors, trigger, active)

  prove every selector: Selector {
    if wins_for_trigger(selectors, selector, trigger, active) {
      declared.has(selector) and ranks_first(selector, declared, active)
    }
  }
}

proof fn stays_right(
  design: Design,
  id: VariableId,
  earlier: Selectors,
  selectors: Selectors,
  trigger: Size,
) {
  require is_right_for(design, id, earlier, trigger)
  require every selector: Selector {
    has_trigger(selectors, selector, trigger) == has_trigger(earlier, selector, trigger)
  }

  claim is_right_for(design, id, selectors, trigger)

  prove every active: AnyModes {
    if active.modes.has(trigger) and are_compatible(active.modes, design.exclusive) {
      is_right_in(design, id, selectors, trigger, active.modes)
    }
  }
}

// A mode that's in none of a variable's causes never changes it.
proof fn irrelevant_is_right(design: Design, id: VariableId, selectors: Selectors, trigger: Size) {
  require design.has_every_cause(), id < design.variables.size
  require every cause in design.causes[id] { not cause.has(trigger) }
  require every selector: Selector { not has_trigger(selectors, selector, trigger) }
  claim is_right_for(design, id, selectors, trigger)

  prove every active: AnyModes {
    if active.modes.has(trigger) and are_compatible(active.modes, design.exclusive) {
      is_right_in(design, id, selectors, trigger, active.modes)
    }
  } by {
    (variables, exclusive, causes) = (design.variables, design.exclusive, design.causes[id])
    outer = all_but(active.modes, trigger)
    probe = probe_between(variables, id, outer, active.modes)
    cause_is_known(variables, id, exclusive, causes, active.modes, probe)
    only_the_cause_matters(variables, id, exclusive, causes, active.modes, outer, probe)
  }
}

proof fn right_for_any_trigger(
  design: Design,
  id: VariableId,
  selectors: Selectors,
  trigger: Size,
  active: [Size],
) {
  require conditions_are_right(design, id, selectors),
    are_compatible(active, design.exclusive),
    active.has(trigger)
  claim is_right_in(design, id, selectors, trigger, active)
}

pub proof fn winning_condition_is_right(
  design: Design,
  id: VariableId,
  selectors: Selectors,
  selector: Selector,
  trigger: Size,
  active: [Size],
) {
  require conditions_are_right(design, id, selectors),
    are_compatible(active, design.exclusive),
    active.has(trigger)
  require wins_for_trigger(selectors, selector, trigger, active)
  claim definition(design.variables, id, selector.modes.members)
    == definition(design.variables, id, active)

  right_for_any_trigger(design, id, selectors, trigger, active)
}

// If none of an element's own modes fires, they can be switched off one at a time with no change.
pub proof fn inheriting_is_right(
  design: Design,
  id: VariableId,
  selectors: Selectors,
  outer: [Size],
  own: [Size],
) {
  require conditions_are_right(design, id, selectors), are_compatible(outer + own, design.exclusive)
  require every trigger in own {
    every selector: Selector { not fires(selectors, selector, trigger, outer + own) }
  }

  decreases own.size
  claim is_alike(design.variables, id, outer, outer + own)

  if own.last() is some(trigger) {
    others = own[..own.size - 1]
    inheriting_is_right(design, id, selectors, outer, others)
    right_for_any_trigger(design, id, selectors, trigger, outer + own)
    if (outer + others).has(trigger) {
      same_modes_agree(design.variables, id, outer + own, outer + others)
    } else {
      same_modes_agree(design.variables, id, all_but(outer + own, trigger), outer + others)
    }
  }
}
