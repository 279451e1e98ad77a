// Decides which selectors declare one token.
//
// Each mode is planned by itself, as a trigger that an element switches on while others may be on
// already. An element that switches on several gets a declaration that wins for one of them, and
// those all agree.
part proofs/selectors

import ./design { Design }
import ./meaning { definition }
import ./mode_set { AnyModes, ModeSet, all_but, are_compatible, is_subset }
import ./resolve { Rule }
import ./trigger as one_mode { declarations_of, is_alike }

// The modes of each block that declares a token, with that block's triggers.
pub type Selectors = Map<ModeSet, List<Size>>

pub spec fn has_trigger(selectors: Selectors, modes: ModeSet, trigger: Size) -> Bool {
  selectors.get(modes) is some(triggers) and triggers.has(trigger)
}

pub spec fn fires(selectors: Selectors, modes: ModeSet, trigger: Size, active: [Size]) -> Bool {
  has_trigger(selectors, modes, trigger) and is_subset(modes.modes, active)
}

pub spec fn wins(selectors: Selectors, modes: ModeSet, trigger: Size, active: [Size]) -> Bool {
  fires(selectors, modes, trigger, active) and every other: ModeSet {
    if fires(selectors, other, trigger, active) { other <= modes }
  }
}

// Whether the selector that wins has the right definition, or else the trigger changes nothing.
spec fn is_right_in(
  design: Design,
  token: Size,
  selectors: Selectors,
  trigger: Size,
  active: [Size],
) -> Bool {
  opaque
  (every modes: ModeSet {
    if wins(selectors, modes, trigger, active) {
      definition(design.tokens, token, modes.modes) == definition(design.tokens, token, active)
    }
  })
    and (is_alike(design.tokens, token, all_but(active, trigger), active)
      or any modes: ModeSet { fires(selectors, modes, trigger, active) })
}

spec fn is_right_for(design: Design, token: Size, selectors: Selectors, trigger: Size) -> Bool {
  opaque
  every active: AnyModes {
    if are_compatible(active.modes, design.exclusive) {
      is_right_in(design, token, selectors, trigger, active.modes)
    }
  }
}

// Whether CSS can be written for it. Only the base has no trigger.
pub spec fn is_selector(modes: ModeSet, triggers: [Size]) -> Bool {
  is_subset(triggers, modes.modes) and (modes.modes.size == 0 or triggers.size > 0)
}

pub spec fn are_right(design: Design, token: Size, selectors: Selectors) -> Bool {
  opaque
  (any modes, _ in selectors { modes.modes.size == 0 })
    and (every modes, triggers in selectors { is_selector(modes, triggers) })
    and every trigger: Size { is_right_for(design, token, selectors, trigger) }
}

pub fn selectors_of(design: Design, token: Size) -> Selectors {
  proved require design.has_every_cause(), token < design.tokens.size
  claim are_right(design, token, result)

  base = ModeSet.empty()
  var selectors: Selectors = Map()
  selectors[base] = []
  relevant = modes_in(design.causes[token])
  for at, trigger in relevant.modes {
    invariant every modes: ModeSet {
      every other: Size {
        if has_trigger(selectors, modes, other) { relevant.modes[..at].has(other) }
      }
    }

    invariant every done in relevant.modes[..at] { is_right_for(design, token, selectors, done) }

    spec earlier = selectors
    declared = declarations_of(design, token, trigger)
    add_trigger(edit selectors, trigger, declared)
    prove not relevant.modes[..at].has(trigger)
    proof becomes_right(design, token, selectors, trigger, declared)
    prove every done in relevant.modes[..at] { is_right_for(design, token, selectors, done) } by {
      stays_right(design, token, earlier, selectors, done)
    }
  }

  prove every trigger: Size { is_right_for(design, token, selectors, trigger) } by {
    if not relevant.has(trigger) { irrelevant_is_right(design, token, selectors, trigger) }
  }

  selectors
}

fn modes_in(causes: Set<ModeSet>) -> ModeSet {
  claim every cause in causes { is_subset(cause.modes, result.modes) }

  ModeSet.of(causes.keys().flat_map(cause => cause.modes))
}

fn add_trigger(edit selectors: Selectors, trigger: Size, declared: [Rule]) {
  proved require every rule in declared { rule.modes.has(trigger) }
  proved require every modes, triggers in selectors { is_selector(modes, triggers) }
  claim is_extended(old selectors, selectors, trigger, declared)

  for at, rule in declared {
    invariant is_extended(old selectors, selectors, trigger, declared[..at])

    selectors.get_or_insert(rule.modes, []).push(trigger)
  }
}
