// Decides which selectors declare one variable.
//
// Each mode is planned by itself, as a trigger that an element switches on while others may be on
// already. An element that switches on several gets a declaration that wins for one of them, and
// those all agree.
part proofs/merge

import ../design { Design }
import ../meaning { definition }
import ../mode_set { AnyModes, ModeSet, all_but, are_compatible, is_subset }
import ../resolve { VariableId }
import ./conditions { Selector, is_on, selectors_for, serves_all }
import ./effects { is_alike }

// Each selector that declares a variable, with its triggers.
pub type Selectors = Map<Selector, List<Size>>

pub spec fn has_trigger(selectors: Selectors, selector: Selector, trigger: Size) -> Bool {
  selectors.get(selector) is some(triggers) and triggers.has(trigger)
}

pub spec fn fires(selectors: Selectors, selector: Selector, trigger: Size, active: [Size]) -> Bool {
  has_trigger(selectors, selector, trigger) and is_on(selector, active)
}

pub spec fn wins_for_trigger(
  selectors: Selectors,
  selector: Selector,
  trigger: Size,
  active: [Size],
) -> Bool {
  fires(selectors, selector, trigger, active) and every other: Selector {
    if fires(selectors, other, trigger, active) { other <= selector }
  }
}

// Whether the selector that wins has the right definition, or else the trigger changes nothing.
spec fn is_right_in(
  design: Design,
  id: VariableId,
  selectors: Selectors,
  trigger: Size,
  active: [Size],
) -> Bool {
  opaque
  (every selector: Selector {
    if wins_for_trigger(selectors, selector, trigger, active) {
      definition(design.variables, id, selector.modes.members)
        == definition(design.variables, id, active)
    }
  })
    and (is_alike(design.variables, id, all_but(active, trigger), active)
      or any selector: Selector { fires(selectors, selector, trigger, active) })
}

spec fn is_right_for(design: Design, id: VariableId, selectors: Selectors, trigger: Size) -> Bool {
  opaque
  every active: AnyModes {
    if active.modes.has(trigger) and are_compatible(active.modes, design.exclusive) {
      is_right_in(design, id, selectors, trigger, active.modes)
    }
  }
}

// Only the base has no trigger, and only it asks for no mode.
pub spec fn is_selector(selector: Selector, triggers: [Size]) -> Bool {
  if selector.modes.is_empty() {
    selector.rank.is_empty() and triggers.size == 0
  } else {
    triggers.size > 0
  }
}

pub spec fn conditions_are_right(design: Design, id: VariableId, selectors: Selectors) -> Bool {
  opaque
  (any selector, _ in selectors { selector.modes.is_empty() })
    and (every selector, triggers in selectors { is_selector(selector, triggers) })
    and every trigger: Size { is_right_for(design, id, selectors, trigger) }
}

pub fn selectors_of(design: Design, id: VariableId) -> Selectors {
  proved require design.has_every_cause(), id < design.variables.size
  claim conditions_are_right(design, id, result)

  base = Selector { rank: ModeSet.empty(), modes: ModeSet.empty() }
  var selectors: Selectors = Map()
  selectors[base] = []
  relevant = modes_in(design.causes[id])
  for at, trigger in relevant.members {
    invariant every selector: Selector {
      every other: Size {
        if has_trigger(selectors, selector, other) { relevant.members[..at].has(other) }
      }
    }

    invariant every done in relevant.members[..at] { is_right_for(design, id, selectors, done) }

    spec earlier = selectors
    declared = selectors_for(design, id, trigger)
    add_trigger(edit selectors, trigger, declared)
    prove not relevant.members[..at].has(trigger)
    proof becomes_right(design, id, selectors, trigger, declared)
    prove every done in relevant.members[..at] { is_right_for(design, id, selectors, done) } by {
      stays_right(design, id, earlier, selectors, done)
    }
  }

  prove every trigger: Size { is_right_for(design, id, selectors, trigger) } by {
    if not relevant.has(trigger) { irrelevant_is_right(design, id, selectors, trigger) }
  }

  selectors
}

fn modes_in(causes: Set<ModeSet>) -> ModeSet {
  claim every cause in causes { is_subset(cause.members, result.members) }

  ModeSet.of(causes.keys().flat_map(cause => cause.members))
}

fn add_trigger(edit selectors: Selectors, trigger: Size, declared: [Selector]) {
  proved require every selector in declared { not selector.modes.is_empty() }
  proved require every selector, triggers in selectors { is_selector(selector, triggers) }
  claim is_merged_in(old selectors, selectors, trigger, declared)

  for at, selector in declared {
    invariant is_merged_in(old selectors, selectors, trigger, declared[..at])

    selectors.get_or_insert(selector, []).push(trigger)
  }
}
