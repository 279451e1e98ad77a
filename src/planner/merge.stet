// Stage 3 of the planner (plan.stet). Merges one variable's conditions for all of its triggers.
//
// Each trigger was planned by itself. An element that switches on several gets a declaration that
// wins for one of them, and those all agree.
part proofs/merge

import ../design { Design }
import ../meaning { definition }
import ../mode_set { AnyModes, ModeSet, all_but, are_compatible, is_subset }
import ../resolve { VariableId }
import ./conditions { Condition, conditions_for, is_on, serves_all }
import ./effects { is_alike }

// Each condition that declares a variable, with its triggers.
pub type Merged = Map<Condition, List<Size>>

pub spec fn has_trigger(merged: Merged, condition: Condition, trigger: Size) -> Bool {
  merged.get(condition) is some(triggers) and triggers.has(trigger)
}

pub spec fn fires(merged: Merged, condition: Condition, trigger: Size, active: [Size]) -> Bool {
  has_trigger(merged, condition, trigger) and is_on(condition, active)
}

pub spec fn wins_for_trigger(
  merged: Merged,
  condition: Condition,
  trigger: Size,
  active: [Size],
) -> Bool {
  fires(merged, condition, trigger, active) and every other: Condition {
    if fires(merged, other, trigger, active) { other <= condition }
  }
}

// Whether the condition that wins has the right definition, or else the trigger changes nothing.
spec fn is_right_in(
  design: Design,
  id: VariableId,
  merged: Merged,
  trigger: Size,
  active: [Size],
) -> Bool {
  opaque
  (every condition: Condition {
    if wins_for_trigger(merged, condition, trigger, active) {
      definition(design.variables, id, condition.modes.members)
        == definition(design.variables, id, active)
    }
  })
    and (is_alike(design.variables, id, all_but(active, trigger), active)
      or any condition: Condition { fires(merged, condition, trigger, active) })
}

spec fn is_right_for(design: Design, id: VariableId, merged: Merged, trigger: Size) -> Bool {
  opaque
  every active: AnyModes {
    if active.modes.has(trigger) and are_compatible(active.modes, design.exclusive) {
      is_right_in(design, id, merged, trigger, active.modes)
    }
  }
}

// Only the base has no trigger, and only it asks for no mode.
pub spec fn triggers_fit(condition: Condition, triggers: [Size]) -> Bool {
  if condition.modes.is_empty() {
    condition.rank.is_empty() and triggers.size == 0
  } else {
    triggers.size > 0
  }
}

pub spec fn conditions_are_right(design: Design, id: VariableId, merged: Merged) -> Bool {
  opaque
  (any condition, _ in merged { condition.modes.is_empty() })
    and (every condition, triggers in merged { triggers_fit(condition, triggers) })
    and every trigger: Size { is_right_for(design, id, merged, trigger) }
}

pub fn merge_conditions(design: Design, id: VariableId) -> Merged {
  proved require design.has_every_cause(), id < design.variables.size
  claim conditions_are_right(design, id, result)

  base = Condition { rank: ModeSet.empty(), modes: ModeSet.empty() }
  var merged: Merged = Map()
  merged[base] = []
  relevant = modes_in(design.causes[id])
  for at, trigger in relevant.members {
    invariant every condition: Condition {
      every other: Size {
        if has_trigger(merged, condition, other) { relevant.members[..at].has(other) }
      }
    }

    invariant every done in relevant.members[..at] { is_right_for(design, id, merged, done) }

    spec earlier = merged
    declared = conditions_for(design, id, trigger)
    add_trigger(edit merged, trigger, declared)
    prove not relevant.members[..at].has(trigger)
    proof becomes_right(design, id, merged, trigger, declared)
    prove every done in relevant.members[..at] { is_right_for(design, id, merged, done) } by {
      stays_right(design, id, earlier, merged, done)
    }
  }

  prove every trigger: Size { is_right_for(design, id, merged, trigger) } by {
    if not relevant.has(trigger) { irrelevant_is_right(design, id, merged, trigger) }
  }

  merged
}

fn modes_in(causes: Set<ModeSet>) -> ModeSet {
  claim every cause in causes { is_subset(cause.members, result.members) }

  ModeSet.of(causes.keys().flat_map(cause => cause.members))
}

fn add_trigger(edit merged: Merged, trigger: Size, declared: [Condition]) {
  proved require every condition in declared { not condition.modes.is_empty() }
  proved require every condition, triggers in merged { triggers_fit(condition, triggers) }
  claim is_merged_in(old merged, merged, trigger, declared)

  for at, condition in declared {
    invariant is_merged_in(old merged, merged, trigger, declared[..at])

    merged.get_or_insert(condition, []).push(trigger)
  }
}
