// Stage 1 of the planner (plan.stet). Finds where an element that switches on one mode, the
// trigger, can't inherit a variable.
part proofs/effects

import ../design { Design }
import ../meaning { definition, intended }
import ../mode_set { AnyModes, ModeSet, all_but, are_compatible, includes_any, is_subset }
import ../resolve { LoadedVariable, VariableId }

pub spec fn is_alike(
  variables: [LoadedVariable],
  id: VariableId,
  outer: [Size],
  inner: [Size],
) -> Bool {
  definition(variables, id, outer) == definition(variables, id, inner)
    and intended(variables, id, outer) == intended(variables, id, inner)
}

// Whether the active modes include one of the effects, or else the trigger changes nothing there.
pub spec fn is_noticed(
  design: Design,
  id: VariableId,
  trigger: Size,
  effects: [ModeSet],
  active: [Size],
) -> Bool {
  not are_compatible(active, design.exclusive)
    or includes_any(active, effects)
    or is_alike(design.variables, id, all_but(active, trigger), active)
}

pub spec fn are_all_effects(
  design: Design,
  id: VariableId,
  trigger: Size,
  effects: [ModeSet],
) -> Bool {
  opaque
  every active: AnyModes { is_noticed(design, id, trigger, effects, active.modes) }
}

// Returns *effects*, which are combinations in which the trigger changes the variable. Every other
// such combination includes one of them.
//
// Only a few have to be tried: the cause of a chain of the intended value with that of a chain of
// the inherited one. One chain of each is enough, even for a formula of many variables
// (src/terms.stet).
pub fn effects_of(design: Design, id: VariableId, trigger: Size) -> List<ModeSet> {
  proved require design.has_every_cause(), id < design.variables.size
  claim every effect in result { effect.has(trigger) }
  claim are_all_effects(design, id, trigger, result)

  causes = design.causes[id]
  var effects = List<ModeSet>(), inherited = Set<ModeSet>()
  for cause in causes {
    invariant every done in causes {
      _rest.has(done) or not done.has(trigger) or is_cause_tried(design, id, trigger, effects, done)
    }

    if not cause.has(trigger) { continue }
    add_effects(edit effects, edit inherited, design, id, trigger, cause)
  }

  proof none_is_missed(design, id, trigger, effects)
  effects
}

// Tries a cause that has the trigger with each one that doesn't. Many pairs may have the same
// union, so those that turn out to inherit are remembered.
fn add_effects(
  edit effects: List<ModeSet>,
  edit inherited: Set<ModeSet>,
  design: Design,
  id: VariableId,
  trigger: Size,
  cause: ModeSet,
) {
  proved require design.has_every_cause(), id < design.variables.size, cause.has(trigger)
  proved require every effect in effects { effect.has(trigger) }
  proved require all_inherit(design, id, trigger, inherited)
  claim all_inherit(design, id, trigger, inherited)
  claim every effect in effects { effect.has(trigger) }
  claim every effect in old effects { effects.has(effect) }
  claim is_cause_tried(design, id, trigger, effects, cause)

  if cause.has_any_of(effects) { return }
  causes = design.causes[id]
  for other in causes {
    invariant all_inherit(design, id, trigger, inherited)
    invariant every effect in effects { effect.has(trigger) }
    invariant every effect in old effects { effects.has(effect) }
    invariant every done in causes {
      _rest.has(done) or is_tried_with(design, id, trigger, effects, cause, done)
    }

    if other.has(trigger) { continue }
    active = cause.union(other)
    if not active.is_declared(design.exclusive) or active.has_any_of(effects) { continue }
    if inherited.has(active) { continue }
    if can_inherit(design, id, trigger, active) {
      inherited.add(active)
      continue
    }

    effects.push(active)
    if active == cause { return }
  }
}

// The definitions have to agree as well as the results, since a mode on the root element has no
// parent to inherit from, and there the base's alias or formula would be worked out again.
fn can_inherit(design: Design, id: VariableId, trigger: Size, inner: ModeSet) -> Bool {
  proved require design.has_every_cause(), id < design.variables.size
  proved require are_compatible(inner.members, design.exclusive)
  claim result == is_alike(design.variables, id, all_but(inner.members, trigger), inner.members)

  outer = inner.without(trigger)
  proof same_modes_agree(design.variables, id, outer.members, all_but(inner.members, trigger))
  design.variables[id].rule_in(outer).value == design.variables[id].rule_in(inner).value
    and design.resolve(id, outer) == design.resolve(id, inner)
}
