part of scopes

spec fn is_variant(scope: Scope, modes: ModeSet, triggers: [Size]) -> Bool {
  scope.modes == modes and is_subset(scope.queried.modes, modes.modes) and every mode: Size {
    scope.triggers.has(mode) == (triggers.has(mode) and not scope.queried.has(mode))
  }
}

spec fn adds_query(scope: Scope, earlier: Scope, mode: Size) -> Bool {
  opaque
  scope.modes == earlier.modes
    and scope.queried.has_just(earlier.queried.modes + [mode])
    and scope.triggers.has_just(mode_set.all_but(earlier.triggers.modes, mode))
}

spec fn are_variants(selectors: Selectors, scopes: [Scope]) -> Bool {
  every scope in scopes {
    selectors.get(scope.modes) is some(triggers) and is_variant(scope, scope.modes, triggers)
  }
}

// Whether the scope asks for the query of just those of the modes that have one and aren't listed.
spec fn is_choice(design: Design, scope: Scope, modes: [Size], listed: [Size]) -> Bool {
  every mode: Size {
    scope.queried.has(mode)
      == (modes.has(mode) and design.queries.has(mode) and not listed.has(mode))
  }
}

spec fn has_choices(design: Design, scopes: [Scope], modes: [Size]) -> Bool {
  opaque
  every listed: AnyModes {
    any scope in scopes { is_choice(design, scope, modes, listed.modes) }
  }
}

spec fn has_variant(design: Design, scopes: [Scope], modes: ModeSet, listed: [Size]) -> Bool {
  any scope in scopes {
    scope.modes == modes and is_choice(design, scope, modes.modes, listed)
  }
}

spec fn has_variants(design: Design, scopes: [Scope], modes: ModeSet) -> Bool {
  opaque
  every listed: AnyModes { has_variant(design, scopes, modes, listed.modes) }
}

proof fn variants_double(
  earlier: [Scope],
  added: [Scope],
  modes: ModeSet,
  triggers: [Size],
  mode: Size,
) {
  require modes.has(mode), every scope in earlier { is_variant(scope, modes, triggers) }
  require added.size == earlier.size,
    every at, scope in added { adds_query(scope, earlier[at], mode) }
  claim every scope in earlier + added { is_variant(scope, modes, triggers) }
  claim every scope in earlier {
    any other in earlier + added { other.queried.has_just(scope.queried.modes + [mode]) }
  }
}

proof fn choices_grow(
  design: Design,
  earlier: [Scope],
  scopes: [Scope],
  modes: [Size],
  mode: Size,
) {
  require has_choices(design, earlier, modes), every scope in earlier { scopes.has(scope) }
  require if design.queries.has(mode) {
    every scope in earlier {
      any other in scopes { other.queried.has_just(scope.queried.modes + [mode]) }
    }
  }

  claim has_choices(design, scopes, modes + [mode])

  prove every listed: AnyModes {
    any scope in scopes { is_choice(design, scope, modes + [mode], listed.modes) }
  } by {
    prove any scope in earlier { is_choice(design, scope, modes, listed.modes) }
    if earlier.first_where(scope => is_choice(design, scope, modes, listed.modes)) is some(chosen) {
      wanted = chosen.queried.modes + [mode]
      if design.queries.has(mode)
          and not listed.modes.has(mode)
          and scopes.first_where(other => other.queried.has_just(wanted)) is some(wider) {
        prove is_choice(design, wider, modes + [mode], listed.modes)
      }
    }
  }
}

// Whether the base is there, and each variant that a listed trigger needs.
spec fn has_triggers(
  design: Design,
  selectors: Selectors,
  scopes: [Scope],
  listed: [Size],
) -> Bool {
  every modes, triggers in selectors {
    if modes.modes.size == 0 or (any trigger in triggers { listed.has(trigger) }) {
      has_variant(design, scopes, modes, listed)
    }
  }
}

spec fn wins_on_root(scope: Scope, scopes: [Scope], matching: [Size], listed: [Size]) -> Bool {
  scope.triggers.modes.size == 0
    and has_modes_on(scope, matching, listed)
    and every other in scopes {
      if has_modes_on(other, matching, listed) { other.modes <= scope.modes }
    }
}

spec fn suffice_in(
  design: Design,
  token: Size,
  selectors: Selectors,
  scopes: [Scope],
  matching: [Size],
  listed: [Size],
) -> Bool {
  opaque
  has_triggers(design, selectors, scopes, listed) and every scope in scopes {
    if wins_on_root(scope, scopes, matching, listed) {
      definition(design.tokens, token, scope.modes.modes)
        == definition(design.tokens, token, matching + listed)
    }
  }
}

// What still holds when needless scopes are left out.
spec fn suffice(design: Design, token: Size, selectors: Selectors, scopes: [Scope]) -> Bool {
  opaque
  are_variants(selectors, scopes) and every matching: AnyModes {
    every listed: AnyModes {
      if is_possible(design, matching.modes, listed.modes) {
        suffice_in(design, token, selectors, scopes, matching.modes, listed.modes)
      }
    }
  }
}

// No query can make a combination undeclared.
pub proof fn possible_is_declared(design: Design, matching: [Size], listed: [Size]) {
  require is_possible(design, matching, listed)
  claim are_compatible(matching + listed, design.exclusive)
}

// With every variant there, the root element is one that lists the matching modes too.
proof fn root_is_right(
  design: Design,
  token: Size,
  selectors: Selectors,
  scopes: [Scope],
  matching: [Size],
  listed: [Size],
  scope: Scope,
) {
  require by_token.are_right(design, token, selectors), is_possible(design, matching, listed)
  require every modes, _ in selectors { has_variant(design, scopes, modes, listed) }
  require selectors.has(scope.modes), wins_on_root(scope, scopes, matching, listed)
  claim definition(design.tokens, token, scope.modes.modes)
    == definition(design.tokens, token, matching + listed)

  active = matching + listed
  prove every modes, _ in selectors {
    if is_subset(modes.modes, active) { modes <= scope.modes }
  }

  if (selectors.get(scope.modes) else []).first() is some(trigger) {
    by_token.winner_is_right(design, token, selectors, scope.modes, trigger, active)
  } else {
    by_token.inheriting_is_right(design, token, selectors, [], active)
  }
}

proof fn all_variants_suffice(design: Design, token: Size, selectors: Selectors, scopes: [Scope]) {
  require by_token.are_right(design, token, selectors), are_variants(selectors, scopes)
  require every modes, _ in selectors { has_variants(design, scopes, modes) }
  claim suffice(design, token, selectors, scopes)

  prove every matching: AnyModes {
    every listed: AnyModes {
      if is_possible(design, matching.modes, listed.modes) {
        suffice_in(design, token, selectors, scopes, matching.modes, listed.modes)
      }
    }
  } by {
    prove every scope in scopes {
      if wins_on_root(scope, scopes, matching.modes, listed.modes) {
        definition(design.tokens, token, scope.modes.modes)
          == definition(design.tokens, token, matching.modes + listed.modes)
      }
    } by {
      root_is_right(design, token, selectors, scopes, matching.modes, listed.modes, scope)
    }
  }
}

// Whether the rival doesn't become a wrong winner on the root element, once the scope is left out.
spec fn is_harmless(
  design: Design,
  token: Size,
  scopes: [Scope],
  scope: Scope,
  rival: Scope,
) -> Bool {
  opaque
  rival.triggers.modes.size > 0
    or rival.modes >= scope.modes
    or definition(design.tokens, token, rival.modes.modes)
      == definition(design.tokens, token, scope.modes.modes)
    or not are_compatible(scope.modes.modes + rival.modes.modes, design.exclusive)
    or any other in scopes {
      other != scope and other.modes > rival.modes and follows_from(other, scope, rival)
    }
}

// Whether the first asks for nothing that the other two don't.
spec fn follows_from(scope: Scope, one: Scope, other: Scope) -> Bool {
  every mode in scope.modes.modes {
    (one.modes.has(mode) and one.queried.has(mode) == scope.queried.has(mode))
      or (other.modes.has(mode) and other.queried.has(mode) == scope.queried.has(mode))
  }
}

proof fn needless_can_go_in(
  design: Design,
  token: Size,
  selectors: Selectors,
  scopes: [Scope],
  fewer: [Scope],
  scope: Scope,
  matching: [Size],
  listed: [Size],
) {
  require are_variants(selectors, scopes), is_possible(design, matching, listed)
  require suffice_in(design, token, selectors, scopes, matching, listed)
  require scope.triggers.modes.size == 0, scope.modes.modes.size > 0
  require every rival in scopes { is_harmless(design, token, scopes, scope, rival) }
  require every other: Scope { fewer.has(other) == (scopes.has(other) and other != scope) }
  claim suffice_in(design, token, selectors, fewer, matching, listed)

  possible_is_declared(design, matching, listed)
  prove every rival in fewer {
    if wins_on_root(rival, fewer, matching, listed) {
      definition(design.tokens, token, rival.modes.modes)
        == definition(design.tokens, token, matching + listed)
    }
  } by {
    if scopes.has(scope) and has_modes_on(scope, matching, listed) and scope.modes > rival.modes {
      prove wins_on_root(scope, scopes, matching, listed)
      mode_set.subset_is_compatible(
        scope.modes.modes + rival.modes.modes,
        matching + listed,
        design.exclusive,
      )
      prove is_harmless(design, token, scopes, scope, rival)
      prove definition(design.tokens, token, rival.modes.modes)
        == definition(design.tokens, token, scope.modes.modes)
    } else {
      prove wins_on_root(rival, scopes, matching, listed)
    }
  }
}

proof fn needless_can_go(
  design: Design,
  token: Size,
  selectors: Selectors,
  scopes: [Scope],
  fewer: [Scope],
  scope: Scope,
) {
  require suffice(design, token, selectors, scopes)
  require scope.triggers.modes.size == 0, scope.modes.modes.size > 0
  require every rival in scopes { is_harmless(design, token, scopes, scope, rival) }
  require every other: Scope { fewer.has(other) == (scopes.has(other) and other != scope) }
  claim suffice(design, token, selectors, fewer)

  prove every matching: AnyModes {
    every listed: AnyModes {
      if is_possible(design, matching.modes, listed.modes) {
        suffice_in(design, token, selectors, fewer, matching.modes, listed.modes)
      }
    }
  } by {
    needless_can_go_in(design, token, selectors, scopes, fewer, scope, matching.modes, listed.modes)
  }
}

proof fn firing_has_scope(
  design: Design,
  selectors: Selectors,
  scopes: [Scope],
  matching: [Size],
  path: [List<Size>],
  modes: ModeSet,
  trigger: Size,
) {
  require are_variants(selectors, scopes), has_triggers(design, selectors, scopes, modes_on(path))
  require is_possible(design, matching, modes_on(path))
  require path.size > 0, path[path.size - 1].has(trigger)
  require fires(selectors, modes, trigger, matching + modes_on(path))
  claim any scope in scopes { scope.modes == modes and matches(scope, matching, path) }
}

proof fn element_is_right(
  design: Design,
  token: Size,
  selectors: Selectors,
  scopes: [Scope],
  matching: [Size],
  path: [List<Size>],
) {
  require by_token.are_right(design, token, selectors), are_variants(selectors, scopes)
  require suffice_in(design, token, selectors, scopes, matching, modes_on(path))
  require path.size > 0, is_possible(design, matching, modes_on(path))
  claim is_right_on(design, token, scopes, matching, path)

  (outer, own) = (matching + modes_on(path[..path.size - 1]), path[path.size - 1])
  active = matching + modes_on(path)
  possible_is_declared(design, matching, modes_on(path))
  prove every modes, triggers in selectors { is_selector(modes, triggers) }
  prove every scope in scopes {
    if wins(scope, scopes, matching, path) {
      definition(design.tokens, token, scope.modes.modes)
        == definition(design.tokens, token, active)
    }
  } by {
    if scope.triggers.modes.first_where(mode => own.has(mode)) is some(trigger) {
      prove every modes: ModeSet {
        if fires(selectors, modes, trigger, active) { modes <= scope.modes }
      } by {
        firing_has_scope(design, selectors, scopes, matching, path, modes, trigger)
      }

      by_token.winner_is_right(design, token, selectors, scope.modes, trigger, active)
    } else {
      prove path.size == 1 and modes_on(path) == own
      prove every other in scopes {
        if has_modes_on(other, matching, own) { matches(other, matching, path) }
      } by {
        prove is_scope(other)
        prove if other.triggers.modes.first() is some(first) { own.has(first) }
      }
    }
  }

  if not scopes.any(scope => matches(scope, matching, path)) {
    prove any scope in scopes { scope.modes.modes.size == 0 }
    prove path.size > 1
    prove every trigger in own {
      every modes: ModeSet { not fires(selectors, modes, trigger, active) }
    } by {
      if fires(selectors, modes, trigger, active) {
        firing_has_scope(design, selectors, scopes, matching, path, modes, trigger)
      }
    }

    by_token.inheriting_is_right(design, token, selectors, outer, own)
  }
}

proof fn variant_is_scope(scope: Scope, triggers: [Size]) {
  require is_variant(scope, scope.modes, triggers), is_selector(scope.modes, triggers)
  claim is_scope(scope)

  // A trigger is only ever given up for its query.
  prove if triggers.first() is some(first) { scope.triggers.has(first) or scope.queried.has(first) }
}

proof fn scopes_are_right(design: Design, token: Size, selectors: Selectors, scopes: [Scope]) {
  require by_token.are_right(design, token, selectors), suffice(design, token, selectors, scopes)
  claim are_right(design, token, scopes)

  prove every scope in scopes { is_scope(scope) } by {
    variant_is_scope(scope, selectors.get(scope.modes) else [])
  }

  prove every page: AnyPage {
    if page.path.size > 0 and is_possible(design, page.matching, modes_on(page.path)) {
      is_right_on(design, token, scopes, page.matching, page.path)
    }
  } by {
    element_is_right(design, token, selectors, scopes, page.matching, page.path)
  }
}

pub proof fn right_anywhere(
  design: Design,
  token: Size,
  scopes: [Scope],
  matching: [Size],
  path: [List<Size>],
) {
  require are_right(design, token, scopes)
  require path.size > 0, is_possible(design, matching, modes_on(path))
  claim is_right_on(design, token, scopes, matching, path)
}
