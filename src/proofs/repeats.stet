part of repeats

import ../causes { rule_survives, some_rule_is_strongest }

// Whether `rule` makes no difference where just its own modes and the other's are on.
spec fn is_not_hidden(
  other: Rule,
  rule: Rule,
  rules: [Rule],
  fewer: [Rule],
  exclusive: [ModeSet],
) -> Bool {
  other.value == rule.value
    or not are_compatible(rule.modes.members + other.modes.members, exclusive)
    or any both: ModeSet {
      both.is_union_of(rule.modes, other.modes)
        and strongest(rules, both.members)?.value == strongest(fewer, both.members)?.value
    }
}

proof fn agrees_in(rules: [Rule], fewer: [Rule], rule: Rule, exclusive: [ModeSet], active: [Size]) {
  require fewer == rules.filter(other => other != rule), has_base(fewer)
  require every other in fewer { is_not_hidden(other, rule, rules, fewer, exclusive) }
  require are_compatible(active, exclusive)
  claim strongest(rules, active)?.value == strongest(fewer, active)?.value

  some_rule_is_strongest(rules, active)
  some_rule_is_strongest(fewer, active)
  if strongest(rules, active) != rule {
    prove strongest(fewer, active) == strongest(rules, active)
  } else if strongest(fewer, active) is some(next) and next.value != rule.value {
    mode_set.subset_is_compatible(rule.modes.members + next.modes.members, active, exclusive)
    prove every both: ModeSet {
      if both.is_union_of(rule.modes, next.modes) {
        strongest(rules, both.members) == rule and strongest(fewer, both.members) == next
      }
    } by {
      rule_survives(rules, active, both.members)
      rule_survives(fewer, active, both.members)
    }
  }
}

proof fn repeat_can_go(
  written: [Rule],
  rules: [Rule],
  fewer: [Rule],
  rule: Rule,
  exclusive: [ModeSet],
) {
  require rules_agree(written, rules, exclusive)
  require fewer == rules.filter(other => other != rule), has_base(fewer)
  require every other in fewer { is_not_hidden(other, rule, rules, fewer, exclusive) }
  claim rules_agree(written, fewer, exclusive)

  prove every active: AnyModes {
    if are_compatible(active.modes, exclusive) {
      strongest(rules, active.modes)?.value == strongest(fewer, active.modes)?.value
    }
  } by {
    agrees_in(rules, fewer, rule, exclusive, active.modes)
  }
}
