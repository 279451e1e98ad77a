// What a loaded theme means. The claims are written in these terms, and none of this is built.
part proofs/meaning

import ./mode_set { is_subset }
import ./resolve { Rule, Token, Value }

pub spec fn applies(rule: Rule, active: [Size]) -> Bool { is_subset(rule.modes.modes, active) }

// The strongest of the rules that apply.
pub spec fn strongest(rules: [Rule], active: [Size]) -> Rule? {
  rules.first_where(rule => is_strongest(rule, rules, active))
}

pub spec fn is_strongest(rule: Rule, rules: [Rule], active: [Size]) -> Bool {
  applies(rule, active) and every other in rules {
    if applies(other, active) { other.modes <= rule.modes }
  }
}

pub spec fn rule_of(tokens: [Token], token: Size, active: [Size]) -> Rule? {
  if token < tokens.size { strongest(tokens[token].rules, active) } else { none }
}

// The literal or alias that a token is given where these modes are on.
pub spec fn definition(tokens: [Token], token: Size, active: [Size]) -> Value? {
  rule_of(tokens, token, active)?.value
}

// The token that's reached by following this many aliases, or all of them if there are fewer.
pub spec fn follow(tokens: [Token], token: Size, active: [Size], links: Int) -> Size {
  if links <= 0 { return token }
  previous = follow(tokens, token, active, links - 1)
  if definition(tokens, previous, active) is some(:alias(target)) { target } else { previous }
}

// A token's intended value. It has none if its aliases run in a circle, since any other chain has
// fewer aliases than there are tokens.
pub spec fn intended(tokens: [Token], token: Size, active: [Size]) -> Text? {
  last = follow(tokens, token, active, tokens.size - 1)
  if definition(tokens, last, active) is some(:literal(text)) { text } else { none }
}

// In any combination, an alias has the value that its target has there.
pub proof fn alias_follows(tokens: [Token], token: Size, active: [Size]) {
  require intended(tokens, token, active) is not none
  claim definition(tokens, token, active) is some(value) and match value {
    :literal(text) => intended(tokens, token, active) == text
    :alias(target) => intended(tokens, token, active) == intended(tokens, target, active)
  }

  if definition(tokens, token, active) is some(:alias(target)) {
    follow_from_target(tokens, token, target, active, max(tokens.size - 1, 0))
  }
}
