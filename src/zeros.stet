// Finds a formula that would be given a zero without a unit. A browser takes that for a number in a
// calculation, and drops the result.
import ./mode_set { ModeSet }
import ./resolve { Token, follow_aliases }
import ./syntax { lacks_unit }

// When the active modes are on, the token's formula refers to the first of a chain of aliases that
// ends at a zero without a unit.
pub data Zero { token: Size, active: ModeSet, aliases: List<Size> }

// Returns the zero in the weakest combination that has one, so no part of its modes has any.
pub fn weakest_zero(tokens: [Token], causes: [Set<ModeSet>]) -> Zero? {
  var weakest: Zero? = none
  for at, token in tokens {
    if token.kind != :size { continue }
    for cause in causes[at] {
      if weakest is some(found) and found.active <= cause { continue }
      if zero_in(tokens, at, cause) is some(zero) { weakest = zero }
    }
  }

  weakest
}

fn zero_in(tokens: [Token], token: Size, active: ModeSet) -> Zero? {
  :formula(_, targets) = tokens[token].rule_in(active).value else return none
  for target in targets {
    aliases = follow_aliases(tokens, target, active)
    last = tokens[aliases[aliases.size - 1]].rule_in(active).value
    if last is :literal(text) and lacks_unit(text.bytes) { return Zero { token, active, aliases } }
  }

  none
}
