part of causes

import ../meaning { applies, definition, is_strongest, strongest }

// The strongest rule stays the strongest when modes that it doesn't need are switched off.
pub proof fn rule_survives(rules: [Rule], active: [Size], fewer: [Size]) {
  require is_subset(fewer, active)
  require if strongest(rules, active) is some(rule) { applies(rule, fewer) }
  claim strongest(rules, fewer) == strongest(rules, active)

  prove every rule in rules {
    if applies(rule, fewer) { applies(rule, active) }
  }

  some_rule_is_strongest(rules, active)
  prove every rule in rules {
    is_strongest(rule, rules, fewer) == is_strongest(rule, rules, active)
  }
}

pub proof fn some_rule_is_strongest(rules: [Rule], active: [Size]) {
  decreases rules.size
  claim (strongest(rules, active) is none) == every rule in rules { not applies(rule, active) }

  if rules.last() is some(last) {
    others = rules[..rules.size - 1]
    some_rule_is_strongest(others, active)
    if strongest(others, active) is some(best) {
      prove is_strongest(best, others, active)
      prove is_strongest(best, rules, active) or is_strongest(last, rules, active)
    }
  }
}

proof fn chain_survives(tokens: [Token], token: Size, active: [Size], fewer: [Size], links: Int) {
  require is_subset(needs(tokens, token, active, links), fewer), is_subset(fewer, active)
  decreases max(links, 0)
  claim follow(tokens, token, fewer, links) == follow(tokens, token, active, links)
  claim needs(tokens, token, fewer, links) == needs(tokens, token, active, links)
  claim if links > 0 {
    rule_of(tokens, token, fewer) == rule_of(tokens, token, active)
  }

  if links > 0 {
    chain_survives(tokens, token, active, fewer, links - 1)
    link = follow(tokens, token, active, links - 1)
    if link < tokens.size { rule_survives(tokens[link].rules, active, fewer) }
  }
}

// Switching off modes that aren't in a token's cause changes nothing about it.
pub proof fn only_the_cause_matters(tokens: [Token], token: Size, active: [Size], fewer: [Size]) {
  require is_subset(cause_in(tokens, token, active), fewer), is_subset(fewer, active)
  claim intended(tokens, token, fewer) == intended(tokens, token, active)
  claim definition(tokens, token, fewer) == definition(tokens, token, active)
  claim cause_in(tokens, token, fewer) == cause_in(tokens, token, active)

  if tokens.size > 0 {
    chain_survives(tokens, token, active, fewer, tokens.size - 1)
    last = follow(tokens, token, active, tokens.size - 1)
    if last < tokens.size { rule_survives(tokens[last].rules, active, fewer) }
  }
}

pub proof fn is_covered(
  tokens: [Token],
  token: Size,
  exclusive: [ModeSet],
  causes: Set<ModeSet>,
  active: [Size],
) {
  require covers_all(tokens, token, exclusive, causes), are_compatible(active, exclusive)
  claim covers(tokens, token, causes, active)
}

pub proof fn order_is_ignored(tokens: [Token], token: Size, set: ModeSet, listed: [Size]) {
  require set.has_just(listed)
  claim intended(tokens, token, set.modes) == intended(tokens, token, listed)
  claim definition(tokens, token, set.modes) == definition(tokens, token, listed)

  only_the_cause_matters(tokens, token, listed, set.modes)
}
