// Leaves out the overrides that only repeat what a variable would be anyway. Each would count as a
// cause, and causes multiply along a chain of aliases.
part proofs/repeats

import ./meaning { intended, strongest }
import ./mode_set { AnyModes, ModeSet, are_compatible }
import ./resolve { LoadedVariable, Rule, VariableId }

// Whether each variable has the same definition in both, in every declared combination.
pub spec fn mean_the_same(
  variables: [LoadedVariable],
  others: [LoadedVariable],
  exclusive: [ModeSet],
) -> Bool {
  variables.size == others.size
    and every id, variable in variables { rules_agree(variable.rules, others[id].rules, exclusive) }
}

// So leaving out repeats changes no variable's intended value.
pub proof fn values_are_kept(
  variables: [LoadedVariable],
  others: [LoadedVariable],
  exclusive: [ModeSet],
  id: VariableId,
  active: [Size],
) {
  require mean_the_same(variables, others, exclusive), are_compatible(active, exclusive)
  claim intended(variables, id, active) == intended(others, id, active)

  meaning.only_definitions_matter(variables, active, others, active, id, variables.size)
}

spec fn rules_agree(rules: [Rule], others: [Rule], exclusive: [ModeSet]) -> Bool {
  opaque
  every active: AnyModes {
    if are_compatible(active.modes, exclusive) {
      strongest(rules, active.modes)?.value == strongest(others, active.modes)?.value
    }
  }
}

spec fn has_base(rules: [Rule]) -> Bool {
  any rule in rules { rule.modes.is_empty() }
}

pub fn without_repeats(variable: LoadedVariable, exclusive: [ModeSet]) -> LoadedVariable {
  proved require has_base(variable.rules)
  claim result.name == variable.name and result.kind == variable.kind
  claim has_base(result.rules) and every rule in result.rules { variable.rules.has(rule) }
  claim rules_agree(variable.rules, result.rules, exclusive)

  var kept = copy variable

  // The weakest come first, since a rule may be there just to undo one that's left out.
  for rule in variable.rules.sorted_by(each => each.modes) {
    invariant has_base(kept.rules) and every other in kept.rules { variable.rules.has(other) }

    // Rules go one at a time, so two that repeat each other are never both left out.
    invariant rules_agree(variable.rules, kept.rules, exclusive)

    if rule.modes.is_empty() { continue }
    fewer = LoadedVariable { ..kept, rules: kept.rules.filter(other => other != rule) }
    if is_repeat(rule, kept, fewer, exclusive) {
      proof repeat_can_go(variable.rules, kept.rules, fewer.rules, rule, exclusive)
      kept = fewer
    }
  }

  kept
}

// A rule that hides another value anywhere does so where just the modes of the two are on.
fn is_repeat(
  rule: Rule,
  with_it: LoadedVariable,
  without_it: LoadedVariable,
  exclusive: [ModeSet],
) -> Bool {
  claim if result {
    every other in without_it.rules {
      is_not_hidden(other, rule, with_it.rules, without_it.rules, exclusive)
    }
  }

  for other in without_it.rules {
    if other.value == rule.value { continue }
    both = rule.modes.union(other.modes)
    proof mode_set.subset_is_compatible(
      both.members,
      rule.modes.members + other.modes.members,
      exclusive,
    )
    if not both.is_declared(exclusive) { continue }
    if with_it.rule_in(both).value != without_it.rule_in(both).value { return false }
  }

  true
}
