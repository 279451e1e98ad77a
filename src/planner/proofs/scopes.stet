part of scopes

import ../merge { conditions_are_right, inheriting_is_right, winning_condition_is_right }

spec fn needs_listed(scope: Scope, mode: Size) -> Bool {
  scope.condition.modes.has(mode) and not scope.queried.has(mode)
}

spec fn is_on_root(scope: Scope, matching: [Size], listed: [Size]) -> Bool {
  has_modes_on(scope, matching, listed)
    and (scope.triggers.is_empty() or any trigger in scope.triggers.members { listed.has(trigger) })
}

// Whether one of the triggers is on wherever the scope matches, if there are any.
spec fn is_variant(scope: Scope, triggers: [Size]) -> Bool {
  is_subset(scope.triggers.members, triggers)
    and (not scope.triggers.is_empty()
      or triggers.size == 0
      or any trigger in triggers { scope.queried.has(trigger) })
}

spec fn are_variants(merged: Merged, scopes: [Scope]) -> Bool {
  every scope in scopes {
    merged.get(scope.condition) is some(triggers) and is_variant(scope, triggers)
  }
}

// Whether it has just those of the modes that have a query and aren't listed.
spec fn is_choice(design: Design, queried: ModeSet, modes: [Size], listed: [Size]) -> Bool {
  every mode: Size {
    queried.has(mode) == (modes.has(mode) and design.queries.has(mode) and not listed.has(mode))
  }
}

spec fn has_choices(design: Design, choices: [ModeSet], modes: [Size]) -> Bool {
  opaque
  every listed: AnyModes {
    any queried in choices { is_choice(design, queried, modes, listed.modes) }
  }
}

proof fn choices_grow(
  design: Design,
  earlier: [ModeSet],
  choices: [ModeSet],
  modes: [Size],
  mode: Size,
) {
  require has_choices(design, earlier, modes), every choice in earlier { choices.has(choice) }
  require if design.queries.has(mode) {
    every choice in earlier {
      any other in choices { other.has_just(choice.members + [mode]) }
    }
  }

  claim has_choices(design, choices, modes + [mode])

  prove every listed: AnyModes {
    any choice in choices { is_choice(design, choice, modes + [mode], listed.modes) }
  } by {
    if earlier.first_where(choice => is_choice(design, choice, modes, listed.modes))
        is some(chosen) {
      wanted = chosen.members + [mode]
      if design.queries.has(mode)
          and not listed.modes.has(mode)
          and choices.first_where(other => other.has_just(wanted)) is some(wider) {
        prove is_choice(design, wider, modes + [mode], listed.modes)
      }
    }
  }
}

spec fn has_root(scopes: [Scope], condition: Condition, queried: ModeSet, trigger: Size) -> Bool {
  any scope in scopes {
    scope.condition == condition
      and scope.triggers.is_empty()
      and scope.queried.has_just(queried.members + [trigger])
  }
}

spec fn is_listed_variant(
  scope: Scope,
  condition: Condition,
  triggers: [Size],
  queried: ModeSet,
) -> Bool {
  scope.condition == condition and scope.queried == queried and every mode: Size {
    scope.triggers.has(mode) == (triggers.has(mode) and not queried.has(mode))
  }
}

spec fn has_variants_under(
  design: Design,
  scopes: [Scope],
  condition: Condition,
  triggers: [Size],
  queried: ModeSet,
) -> Bool {
  opaque
  (any scope in scopes { is_listed_variant(scope, condition, triggers, queried) })
    and ((any trigger in triggers { condition.modes.has(trigger) and not queried.has(trigger) })
      or every trigger in triggers {
        not design.queries.has(trigger) or has_root(scopes, condition, queried, trigger)
      })
}

// Whether there's a scope for each trigger that's listed, or for the base.
spec fn has_listed(
  scopes: [Scope],
  condition: Condition,
  triggers: [Size],
  matching: [Size],
  listed: [Size],
) -> Bool {
  (every trigger in triggers {
    if listed.has(trigger) {
      any scope in scopes {
        scope.condition == condition
          and has_modes_on(scope, matching, listed)
          and scope.triggers.has(trigger)
      }
    }
  })
    and if condition.modes.is_empty() {
      any scope in scopes { scope.condition == condition and scope.queried.is_empty() }
    }
}

// Whether a scope matches the root element, if any trigger is on.
spec fn reaches_root(
  scopes: [Scope],
  condition: Condition,
  triggers: [Size],
  matching: [Size],
  listed: [Size],
) -> Bool {
  every trigger in triggers {
    if matching.has(trigger) or listed.has(trigger) {
      any scope in scopes {
        scope.condition == condition and is_on_root(scope, matching, listed)
      }
    }
  }
}

spec fn has_variants_in(
  scopes: [Scope],
  condition: Condition,
  triggers: [Size],
  matching: [Size],
  listed: [Size],
) -> Bool {
  opaque
  has_listed(scopes, condition, triggers, matching, listed)
    and reaches_root(scopes, condition, triggers, matching, listed)
}

spec fn has_variants(
  design: Design,
  scopes: [Scope],
  condition: Condition,
  triggers: [Size],
) -> Bool {
  opaque
  every matching: AnyModes {
    every listed: AnyModes {
      if is_possible(design, matching.modes, listed.modes)
          and is_on(condition, matching.modes + listed.modes) {
        has_variants_in(scopes, condition, triggers, matching.modes, listed.modes)
      }
    }
  }
}

proof fn choice_covers(
  design: Design,
  scopes: [Scope],
  condition: Condition,
  triggers: [Size],
  queried: ModeSet,
  matching: [Size],
  listed: [Size],
) {
  require has_variants_under(design, scopes, condition, triggers, queried),
    is_choice(design, queried, condition.modes.members, listed)
  require is_possible(design, matching, listed), is_on(condition, matching + listed)
  claim has_variants_in(scopes, condition, triggers, matching, listed)

  prove is_subset(queried.members, matching)
  prove every mode in condition.modes.members { queried.has(mode) or listed.has(mode) }
  prove if queried.members.first() is some(first) { condition.modes.has(first) }

  if scopes.first_where(scope => is_listed_variant(scope, condition, triggers, queried))
      is some(own) {
    if not triggers.any(trigger => listed.has(trigger)) {
      prove every trigger in triggers {
        if matching.has(trigger) {
          any scope in scopes {
            scope.condition == condition and is_on_root(scope, matching, listed)
          }
        }
      } by {
        prove has_root(scopes, condition, queried, trigger)
      }
    }
  }
}

proof fn choices_cover(
  design: Design,
  condition: Condition,
  triggers: [Size],
  choices: [ModeSet],
  scopes: [Scope],
) {
  require has_choices(design, choices, condition.modes.members)
  require every queried in choices {
    has_variants_under(design, scopes, condition, triggers, queried)
  }

  claim has_variants(design, scopes, condition, triggers)

  prove every matching: AnyModes {
    every listed: AnyModes {
      if is_possible(design, matching.modes, listed.modes)
          and is_on(condition, matching.modes + listed.modes) {
        has_variants_in(scopes, condition, triggers, matching.modes, listed.modes)
      }
    }
  } by {
    if choices.first_where(
      queried => is_choice(design, queried, condition.modes.members, listed.modes)
    ) is some(chosen) {
      choice_covers(design, scopes, condition, triggers, chosen, matching.modes, listed.modes)
    }
  }
}

proof fn variants_stay(
  design: Design,
  earlier: [Scope],
  scopes: [Scope],
  condition: Condition,
  triggers: [Size],
) {
  require has_variants(design, earlier, condition, triggers),
    every scope in earlier { scopes.has(scope) }
  claim has_variants(design, scopes, condition, triggers)
}

spec fn has_triggers(merged: Merged, scopes: [Scope], matching: [Size], listed: [Size]) -> Bool {
  every condition, triggers in merged {
    if is_on(condition, matching + listed) {
      has_listed(scopes, condition, triggers, matching, listed)
    }
  }
}

spec fn wins_on_root(scope: Scope, scopes: [Scope], matching: [Size], listed: [Size]) -> Bool {
  scope.triggers.is_empty() and has_modes_on(scope, matching, listed) and every other in scopes {
    if is_on_root(other, matching, listed) { other.condition <= scope.condition }
  }
}

spec fn suffice_in(
  design: Design,
  id: VariableId,
  merged: Merged,
  scopes: [Scope],
  matching: [Size],
  listed: [Size],
) -> Bool {
  opaque
  has_triggers(merged, scopes, matching, listed) and every scope in scopes {
    if wins_on_root(scope, scopes, matching, listed) {
      definition(design.variables, id, scope.condition.modes.members)
        == definition(design.variables, id, matching + listed)
    }
  }
}

// What still holds when needless scopes are left out.
spec fn suffice(design: Design, id: VariableId, merged: Merged, scopes: [Scope]) -> Bool {
  opaque
  are_variants(merged, scopes) and every matching: AnyModes {
    every listed: AnyModes {
      if is_possible(design, matching.modes, listed.modes) {
        suffice_in(design, id, merged, scopes, matching.modes, listed.modes)
      }
    }
  }
}

// No query can make a combination undeclared.
pub proof fn possible_is_declared(design: Design, matching: [Size], listed: [Size]) {
  require is_possible(design, matching, listed)
  claim are_compatible(matching + listed, design.exclusive)
}

// With every variant there, the root element is one that lists the matching modes too.
proof fn root_is_right(
  design: Design,
  id: VariableId,
  merged: Merged,
  scopes: [Scope],
  matching: [Size],
  listed: [Size],
  scope: Scope,
) {
  require conditions_are_right(design, id, merged), is_possible(design, matching, listed)
  require every condition, triggers in merged {
    if is_on(condition, matching + listed) {
      has_variants_in(scopes, condition, triggers, matching, listed)
    }
  }

  require merged.get(scope.condition) is some(triggers) and is_variant(scope, triggers)
  require wins_on_root(scope, scopes, matching, listed)
  claim definition(design.variables, id, scope.condition.modes.members)
    == definition(design.variables, id, matching + listed)

  active = matching + listed
  prove every condition: Condition {
    every trigger in active {
      if fires(merged, condition, trigger, active) { condition <= scope.condition }
    }
  } by {
    prove reaches_root(scopes, condition, merged.get(condition) else [], matching, listed)
  }

  if (merged.get(scope.condition) else []).first_where(mode => scope.queried.has(mode))
      is some(trigger) {
    prove active.has(trigger) and is_on(scope.condition, active)
    winning_condition_is_right(design, id, merged, scope.condition, trigger, active)
  } else {
    inheriting_is_right(design, id, merged, [], active)
  }
}

proof fn all_variants_suffice(design: Design, id: VariableId, merged: Merged, scopes: [Scope]) {
  require conditions_are_right(design, id, merged), are_variants(merged, scopes)
  require every condition, triggers in merged { has_variants(design, scopes, condition, triggers) }
  claim suffice(design, id, merged, scopes)

  prove every matching: AnyModes {
    every listed: AnyModes {
      if is_possible(design, matching.modes, listed.modes) {
        suffice_in(design, id, merged, scopes, matching.modes, listed.modes)
      }
    }
  } by {
    prove every condition, triggers in merged {
      if is_on(condition, matching.modes + listed.modes) {
        has_variants_in(scopes, condition, triggers, matching.modes, listed.modes)
      }
    }

    prove every scope in scopes {
      if wins_on_root(scope, scopes, matching.modes, listed.modes) {
        definition(design.variables, id, scope.condition.modes.members)
          == definition(design.variables, id, matching.modes + listed.modes)
      }
    } by {
      root_is_right(design, id, merged, scopes, matching.modes, listed.modes, scope)
    }
  }
}

// Whether the rival doesn't become a wrong winner on the root element, once the scope is left out.
spec fn is_harmless_rival(
  design: Design,
  id: VariableId,
  scopes: [Scope],
  scope: Scope,
  rival: Scope,
) -> Bool {
  opaque
  not rival.triggers.is_empty()
    or rival.condition >= scope.condition
    or definition(design.variables, id, rival.condition.modes.members)
      == definition(design.variables, id, scope.condition.modes.members)
    or not are_compatible(
      scope.condition.modes.members + rival.condition.modes.members,
      design.exclusive,
    )
    or any other in scopes {
      other != scope and other.condition > rival.condition and follows_from(other, scope, rival)
    }
}

// Whether the first asks for nothing that the other two don't.
spec fn follows_from(scope: Scope, one: Scope, other: Scope) -> Bool {
  (every mode in scope.queried.members { one.queried.has(mode) or other.queried.has(mode) })
    and (every mode in scope.condition.modes.members {
      scope.queried.has(mode) or needs_listed(one, mode) or needs_listed(other, mode)
    })
    and (scope.triggers.is_empty() or any mode in scope.triggers.members {
      needs_listed(one, mode) or needs_listed(other, mode)
    })
}

proof fn takes_over(
  scopes: [Scope],
  fewer: [Scope],
  scope: Scope,
  rival: Scope,
  matching: [Size],
  listed: [Size],
) {
  require every other in scopes { other == scope or fewer.has(other) }
  require wins_on_root(rival, fewer, matching, listed), scope.condition > rival.condition
  require scope.triggers.is_empty(), has_modes_on(scope, matching, listed)
  claim wins_on_root(scope, scopes, matching, listed)
}

// A harmless rival that wins without the scope has its definition.
proof fn harmless_agrees(
  design: Design,
  id: VariableId,
  scopes: [Scope],
  fewer: [Scope],
  scope: Scope,
  rival: Scope,
  matching: [Size],
  listed: [Size],
) {
  require every other in scopes { other == scope or fewer.has(other) }
  require wins_on_root(rival, fewer, matching, listed), scope.condition > rival.condition
  require has_modes_on(scope, matching, listed), are_compatible(matching + listed, design.exclusive)
  require is_harmless_rival(design, id, scopes, scope, rival)
  claim definition(design.variables, id, rival.condition.modes.members)
    == definition(design.variables, id, scope.condition.modes.members)

  both = scope.condition.modes.members + rival.condition.modes.members
  mode_set.subset_is_compatible(both, matching + listed, design.exclusive)
  prove every other in scopes {
    if follows_from(other, scope, rival) { is_on_root(other, matching, listed) }
  }
}

proof fn needless_can_go_in(
  design: Design,
  id: VariableId,
  merged: Merged,
  scopes: [Scope],
  fewer: [Scope],
  scope: Scope,
  matching: [Size],
  listed: [Size],
) {
  require are_variants(merged, scopes), is_possible(design, matching, listed)
  require suffice_in(design, id, merged, scopes, matching, listed)
  require scope.triggers.is_empty(),
    scope.condition.modes.members.size + scope.queried.members.size > 0
  require every rival in scopes { is_harmless_rival(design, id, scopes, scope, rival) }
  require every other: Scope { fewer.has(other) == (scopes.has(other) and other != scope) }
  claim suffice_in(design, id, merged, fewer, matching, listed)

  possible_is_declared(design, matching, listed)
  prove every rival in fewer {
    if wins_on_root(rival, fewer, matching, listed) {
      definition(design.variables, id, rival.condition.modes.members)
        == definition(design.variables, id, matching + listed)
    }
  } by {
    if scopes.has(scope)
        and has_modes_on(scope, matching, listed)
        and scope.condition > rival.condition {
      takes_over(scopes, fewer, scope, rival, matching, listed)
      harmless_agrees(design, id, scopes, fewer, scope, rival, matching, listed)
    } else {
      prove wins_on_root(rival, scopes, matching, listed)
    }
  }
}

proof fn needless_can_go(
  design: Design,
  id: VariableId,
  merged: Merged,
  scopes: [Scope],
  fewer: [Scope],
  scope: Scope,
) {
  require suffice(design, id, merged, scopes)
  require scope.triggers.is_empty(),
    scope.condition.modes.members.size + scope.queried.members.size > 0
  require every rival in scopes { is_harmless_rival(design, id, scopes, scope, rival) }
  require every other: Scope { fewer.has(other) == (scopes.has(other) and other != scope) }
  claim suffice(design, id, merged, fewer)

  prove every matching: AnyModes {
    every listed: AnyModes {
      if is_possible(design, matching.modes, listed.modes) {
        suffice_in(design, id, merged, fewer, matching.modes, listed.modes)
      }
    }
  } by {
    needless_can_go_in(design, id, merged, scopes, fewer, scope, matching.modes, listed.modes)
  }
}

proof fn firing_has_scope(
  design: Design,
  merged: Merged,
  scopes: [Scope],
  matching: [Size],
  path: [List<Size>],
  condition: Condition,
  trigger: Size,
) {
  require are_variants(merged, scopes), has_triggers(merged, scopes, matching, modes_on(path))
  require is_possible(design, matching, modes_on(path))
  require path.size > 0, path[path.size - 1].has(trigger)
  require fires(merged, condition, trigger, matching + modes_on(path))
  claim any scope in scopes {
    scope.condition == condition and matches(scope, matching, path)
  }
}

proof fn scope_fires(
  merged: Merged,
  scopes: [Scope],
  matching: [Size],
  path: [List<Size>],
  scope: Scope,
  trigger: Size,
) {
  require are_variants(merged, scopes),
    scopes.has(scope),
    has_modes_on(scope, matching, modes_on(path))
  require path.size > 0, path[path.size - 1].has(trigger), scope.triggers.has(trigger)
  claim fires(merged, scope.condition, trigger, matching + modes_on(path))
  claim (matching + modes_on(path)).has(trigger)
}

proof fn scopes_serve_element(
  design: Design,
  id: VariableId,
  merged: Merged,
  scopes: [Scope],
  matching: [Size],
  path: [List<Size>],
) {
  require conditions_are_right(design, id, merged), are_variants(merged, scopes)
  require suffice_in(design, id, merged, scopes, matching, modes_on(path))
  require path.size > 0, is_possible(design, matching, modes_on(path))
  claim is_right_on(design, id, scopes, matching, path)

  (outer, own) = (matching + modes_on(path[..path.size - 1]), path[path.size - 1])
  active = matching + modes_on(path)
  possible_is_declared(design, matching, modes_on(path))
  prove every scope in scopes {
    if wins_on_element(scope, scopes, matching, path) {
      definition(design.variables, id, scope.condition.modes.members)
        == definition(design.variables, id, active)
    }
  } by {
    if scope.triggers.members.first_where(mode => own.has(mode)) is some(trigger) {
      prove every condition: Condition {
        if fires(merged, condition, trigger, active) { condition <= scope.condition }
      } by {
        firing_has_scope(design, merged, scopes, matching, path, condition, trigger)
      }

      scope_fires(merged, scopes, matching, path, scope, trigger)
      winning_condition_is_right(design, id, merged, scope.condition, trigger, active)
    } else {
      prove path.size == 1 and modes_on(path) == own
    }
  }

  if not scopes.any(scope => matches(scope, matching, path)) {
    prove any scope in scopes {
      scope.condition.modes.is_empty() and scope.queried.is_empty() and scope.triggers.is_empty()
    }

    prove every trigger in own {
      every condition: Condition { not fires(merged, condition, trigger, active) }
    } by {
      if fires(merged, condition, trigger, active) {
        firing_has_scope(design, merged, scopes, matching, path, condition, trigger)
      }
    }

    inheriting_is_right(design, id, merged, outer, own)
  }
}

proof fn sufficient_scopes_are_right(
  design: Design,
  id: VariableId,
  merged: Merged,
  scopes: [Scope],
) {
  require conditions_are_right(design, id, merged), suffice(design, id, merged, scopes)
  claim scopes_are_right(design, id, scopes)

  prove every page: AnyPage {
    if page.path.size > 0 and is_possible(design, page.matching, modes_on(page.path)) {
      is_right_on(design, id, scopes, page.matching, page.path)
    }
  } by {
    scopes_serve_element(design, id, merged, scopes, page.matching, page.path)
  }
}

pub proof fn right_on_any_element(
  design: Design,
  id: VariableId,
  scopes: [Scope],
  matching: [Size],
  path: [List<Size>],
) {
  require scopes_are_right(design, id, scopes)
  require path.size > 0, is_possible(design, matching, modes_on(path))
  claim is_right_on(design, id, scopes, matching, path)
}
