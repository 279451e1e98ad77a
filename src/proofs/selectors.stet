part of selectors

import ../causes as search { same_modes_agree }
import ../probes { cause_is_known, only_the_cause_matters, probe_between }

spec fn is_extended(
  earlier: Selectors,
  selectors: Selectors,
  trigger: Size,
  declared: [Selector],
) -> Bool {
  (every selector, _ in earlier { selectors.has(selector) })
    and (every selector, triggers in selectors { is_selector(selector, triggers) })
    and every selector: Selector {
      every other: Size {
        has_trigger(selectors, selector, other)
          == (has_trigger(earlier, selector, other)
            or (other == trigger and declared.has(selector)))
      }
    }
}

proof fn becomes_right(
  design: Design,
  token: Size,
  selectors: Selectors,
  trigger: Size,
  declared: [Selector],
) {
  require one_mode.serves_all(design, token, trigger, declared)
  require every selector: Selector {
    has_trigger(selectors, selector, trigger) == declared.has(selector)
  }

  claim is_right_for(design, token, selectors, trigger)

  prove every active: AnyModes {
    if active.modes.has(trigger) and are_compatible(active.modes, design.exclusive) {
      is_right_in(design, token, selectors, trigger, active.modes)
    }
  } by {
    served_is_right(design, token, selectors, trigger, declared, active.modes)
  }
}

proof fn served_is_right(
  design: Design,
  token: Size,
  selectors: Selectors,
  trigger: Size,
  declared: [Selector],
  active: [Size],
) {
  require one_mode.is_served(design.tokens, token, trigger, declared, active)
  require every selector: Selector {
    has_trigger(selectors, selector, trigger) == declared.has(selector)
  }

  claim is_right_in(design, token, selectors, trigger, active)

  prove every selector: Selector {
    if wins(selectors, selector, trigger, active) {
      declared.has(selector) and one_mode.ranks_first(selector, declared, active)
    }
  }
}

proof fn stays_right(
  design: Design,
  token: Size,
  earlier: Selectors,
  selectors: Selectors,
  trigger: Size,
) {
  require is_right_for(design, token, earlier, trigger)
  require every selector: Selector {
    has_trigger(selectors, selector, trigger) == has_trigger(earlier, selector, trigger)
  }

  claim is_right_for(design, token, selectors, trigger)

  prove every active: AnyModes {
    if active.modes.has(trigger) and are_compatible(active.modes, design.exclusive) {
      is_right_in(design, token, selectors, trigger, active.modes)
    }
  }
}

// A mode that's in none of a token's causes never changes it.
proof fn irrelevant_is_right(design: Design, token: Size, selectors: Selectors, trigger: Size) {
  require design.has_every_cause(), token < design.tokens.size
  require every cause in design.causes[token] { not cause.has(trigger) }
  require every selector: Selector { not has_trigger(selectors, selector, trigger) }
  claim is_right_for(design, token, selectors, trigger)

  prove every active: AnyModes {
    if active.modes.has(trigger) and are_compatible(active.modes, design.exclusive) {
      is_right_in(design, token, selectors, trigger, active.modes)
    }
  } by {
    (tokens, exclusive, causes) = (design.tokens, design.exclusive, design.causes[token])
    outer = all_but(active.modes, trigger)
    probe = probe_between(tokens, token, outer, active.modes)
    cause_is_known(tokens, token, exclusive, causes, active.modes, probe)
    only_the_cause_matters(tokens, token, exclusive, causes, active.modes, outer, probe)
  }
}

proof fn right_anywhere(
  design: Design,
  token: Size,
  selectors: Selectors,
  trigger: Size,
  active: [Size],
) {
  require are_right(design, token, selectors),
    are_compatible(active, design.exclusive),
    active.has(trigger)
  claim is_right_in(design, token, selectors, trigger, active)
}

pub proof fn winner_is_right(
  design: Design,
  token: Size,
  selectors: Selectors,
  selector: Selector,
  trigger: Size,
  active: [Size],
) {
  require are_right(design, token, selectors),
    are_compatible(active, design.exclusive),
    active.has(trigger)
  require wins(selectors, selector, trigger, active)
  claim definition(design.tokens, token, selector.modes.modes)
    == definition(design.tokens, token, active)

  right_anywhere(design, token, selectors, trigger, active)
}

// If none of an element's own modes fires, they can be switched off one at a time with no change.
pub proof fn inheriting_is_right(
  design: Design,
  token: Size,
  selectors: Selectors,
  outer: [Size],
  own: [Size],
) {
  require are_right(design, token, selectors), are_compatible(outer + own, design.exclusive)
  require every trigger in own {
    every selector: Selector { not fires(selectors, selector, trigger, outer + own) }
  }

  decreases own.size
  claim is_alike(design.tokens, token, outer, outer + own)

  if own.last() is some(trigger) {
    others = own[..own.size - 1]
    inheriting_is_right(design, token, selectors, outer, others)
    right_anywhere(design, token, selectors, trigger, outer + own)
    if (outer + others).has(trigger) {
      same_modes_agree(design.tokens, token, outer + own, outer + others)
    } else {
      same_modes_agree(design.tokens, token, all_but(outer + own, trigger), outer + others)
    }
  }
}
