// Stage 2 of the planner (plan.stet). Decides under which conditions one variable has to be
// declared, when an element switches on one trigger.
part proofs/conditions

import ../design { Design }
import ../meaning { definition }
import ../mode_set { AnyModes, ModeSet, all_but, are_compatible, includes_any, is_subset }
import ../resolve { LoadedVariable, VariableId }
import ./effects { are_all_effects, effects_of, is_alike }

// Declares the variable where these modes are on, as it's defined there. Its rank is the modes of
// that definition's rule, so it beats a weaker rule's condition however many modes that asks for.
// The definition that the trigger has by itself is the weakest, and has the empty rank.
pub data Condition { rank: ModeSet, modes: ModeSet }

// This is the order of the blocks in the sheet, so `rank` has to be the first field.
pub Condition is Ordered

pub spec fn is_on(condition: Condition, active: [Size]) -> Bool {
  is_subset(condition.modes.members, active)
}

pub spec fn any_is_on(conditions: [Condition], active: [Size]) -> Bool {
  any condition in conditions { is_on(condition, active) }
}

pub spec fn ranks_first(condition: Condition, conditions: [Condition], active: [Size]) -> Bool {
  is_on(condition, active) and every other in conditions {
    if is_on(other, active) { other.rank <= condition.rank }
  }
}

// Whether the condition that ranks first is right, or else the trigger changes nothing.
pub spec fn is_served(
  variables: [LoadedVariable],
  id: VariableId,
  trigger: Size,
  conditions: [Condition],
  active: [Size],
) -> Bool {
  opaque
  (every condition in conditions {
    if ranks_first(condition, conditions, active) {
      definition(variables, id, condition.modes.members) == definition(variables, id, active)
    }
  })
    and (any_is_on(conditions, active) or is_alike(variables, id, all_but(active, trigger), active))
}

pub spec fn serves_all(
  design: Design,
  id: VariableId,
  trigger: Size,
  conditions: [Condition],
) -> Bool {
  opaque
  every active: AnyModes {
    if active.modes.has(trigger) and are_compatible(active.modes, design.exclusive) {
      is_served(design.variables, id, trigger, conditions, active.modes)
    }
  }
}

// What stays the same while one variable is planned for one trigger.
type Job { variable: read LoadedVariable, exclusive: [ModeSet], trigger: Size, effects: [ModeSet] }

// Goes through the variable's rules from the weakest up, and gives one condition to each that would
// be wrong somewhere so far. That can't affect where a weaker rule wins, since it asks for all of
// its own rule's modes. So a trigger needs at most one condition for each rule and each anchor.
pub fn conditions_for(design: Design, id: VariableId, trigger: Size) -> List<Condition> {
  proved require design.has_every_cause(), id < design.variables.size
  claim every condition in result { not condition.modes.is_empty() }
  claim serves_all(design, id, trigger, result)

  effects = effects_of(design, id, trigger)
  job = Job { variable: design.variables[id], exclusive: design.exclusive, trigger, effects }
  ranks = job.variable.rules.map(rule => rule.modes).sorted()
  var conditions = job.own_conditions()
  proof starts(job, conditions)
  for at, rank in ranks {
    invariant is_on_track(job, ranks[..at], conditions)

    spec earlier = conditions
    proof comes_next(job, ranks, at)
    if job.where_wrong(rank, conditions) is some(common) {
      // Without the trigger, the others that need this rule in these modes can share the block.
      modes = if rank.has(trigger) { copy common } else { common.without(trigger) }
      conditions.push(Condition { rank, modes })
      proof declares(job, ranks[..at], earlier, conditions[conditions.size - 1], common)
    } else {
      proof passes_over(job, ranks[..at], conditions, rank)
    }
  }

  proof finishes(design, id, job, ranks, conditions)
  conditions
}

// Whether a rule for these modes applies wherever the trigger is on.
fn is_own(modes: ModeSet, trigger: Size) -> Bool { modes.members.all(mode => mode == trigger) }

// Covers the effects in which the variable has the trigger's own definition. Those that have the
// same anchor share a condition, and one for a later anchor can't make an earlier one needless.
fn Job.own_conditions(self) -> List<Condition> {
  proved require every effect in @effects { effect.has(@trigger) }
  claim are_own_conditions(@variable.rules, @trigger, @effects, result)

  own = @effects
    .filter(effect => is_own(@variable.rule_in(effect).modes, @trigger))
    .sorted_by(effect => @anchor(effect))
  var chosen = List<ModeSet>()
  for at, effect in own {
    invariant every modes in chosen { has_own_rule(@variable.rules, @trigger, modes.members) }

    prove has_own_rule(@variable.rules, @trigger, effect.members)
    if effect.has_any_of(chosen) { continue }
    if chosen.last() is some(last) and @anchor(last) == @anchor(effect) {
      common = last.intersection(effect)
      proof rule_survives(@variable.rules, effect.members, common.members)
      spec earlier = chosen
      chosen[chosen.size - 1] = common
      prove every done in own[..at] { includes_any(done.members, chosen) } by {
        stays_included(earlier, chosen, done.members)
      }
    } else {
      chosen.push(effect)
      prove chosen.has(effect) and is_subset(effect.members, effect.members)
    }
  }

  conditions = chosen.map(modes => Condition { rank: ModeSet.empty(), modes })
  prove every effect in own { any_is_on(conditions, effect.members) }
  conditions
}

// The modes that an effect's condition has to keep. Without the latest of the others, the variable
// could be in the trigger's own block, though the trigger doesn't change it alone. Without an
// exclusive one, it could conflict with a mode that the effect never meets.
fn Job.anchor(self, effect: ModeSet) -> (ModeSet, List<Size>) {
  grouped = effect.members.filter(mode => @exclusive.any(group => group.has(mode)))
  (ModeSet.of(grouped), effect.without(@trigger).members.first_items(1))
}

// Returns the modes that are common to all the combinations in which the rule of this rank wins and
// the variable would be wrong, if there are any.
//
// Only a few have to be tried, since any other includes one of these that's wrong in the same way:
// an effect, or the rule's modes with those of a condition that could hide it.
fn Job.where_wrong(self, rank: ModeSet, conditions: [Condition]) -> ModeSet? {
  proved require are_ranked(@variable.rules, @trigger, conditions),
    every effect in @effects { effect.has(@trigger) }
  claim is_searched(self, conditions, rank, result)

  fewest = rank.plus(@trigger)
  if is_own(rank, @trigger) { return none }
  if not fewest.is_declared(@exclusive) or @variable.rule_in(fewest).modes != rank {
    proof never_wins(self, rank, fewest.members)
    return none
  }

  var common: ModeSet? = none
  for at, effect in @effects {
    invariant are_effects_tried(self, conditions, rank, common, @effects[..at])

    if effect.has_all(rank) { @narrow(edit common, rank, conditions, effect) }
  }

  for at, condition in conditions {
    invariant can_be_declared(self, rank, common)
    invariant are_effects_tried(self, conditions, rank, common, @effects)
    invariant every done in conditions[..at] {
      is_rival_tried(self, conditions, rank, common, done)
    }

    if common == fewest { return common }
    active = fewest.union(condition.modes)
    @narrow(edit common, rank, conditions, active)
    proof rival_is_tried(self, conditions, rank, common, condition, active)
  }

  common
}

// Keeps just the active ones of the common modes, if the rule of this rank is missed there.
fn Job.narrow(
  self,
  edit common: ModeSet?,
  rank: ModeSet,
  conditions: [Condition],
  active: ModeSet,
) {
  proved require are_ranked(@variable.rules, @trigger, conditions),
    can_be_declared(self, rank, common)
  proved require active.has(@trigger)
  claim can_be_declared(self, rank, common)
  claim if old common is some(earlier) { is_within(common, earlier.members) }
  claim is_tried(self, conditions, rank, common, active.members)

  if common is some(modes) and active.has_all(modes) { return }
  if not active.is_declared(@exclusive) { return }
  rule = @variable.rule_in(active)
  if rule.modes != rank { return }
  if conditions.last_where(condition => active.has_all(condition.modes)) is some(winner)
      and @variable.rule_in(winner.modes).value == rule.value {
    proof last_ranks_first(@variable.rules, @trigger, conditions, active)
    return
  }

  fewer = if common is some(modes) { modes.intersection(active) } else { copy active }
  proof rule_survives(@variable.rules, active.members, fewer.members)
  common = fewer
}
