// Works out what a variable is intended to be in a combination of modes.
part proofs/resolve

import ./meaning { chain_stops, definition, follow, intended, is_strongest, strongest }
import ./mode_set { ModeSet }
import ./syntax { Kind, literal_kind }

// An alias holds its target's position among the tokens.
pub type Value = literal(Text) | alias(Size)

// A value that applies wherever all of these modes are on.
pub data Rule { modes: ModeSet, value: Value }

// A variable with every value that the theme gives it. Its base value is a rule with no modes.
pub data Token { name: Text, kind: Kind, rules: List<Rule> }

// The tokens that a lookup passes through, and the literal that the last of them holds.
pub data Resolution { chain: List<Size>, literal: Text }

// When the active modes are on, each token is an alias of the next, and the last is the first
// again.
pub data Cycle { chain: List<Size>, active: ModeSet }

// Returns the strongest of the rules that apply.
pub fn Token.rule_in(self, active: ModeSet) -> read Rule {
  claim strongest(@rules, active.modes) == result
  claim @rules.has(result) and active.has_all(result.modes)
  claim every rule in @rules {
    if active.has_all(rule.modes) { rule.modes <= result.modes }
  }

  var best =
    @rules.find_where(rule => active.has_all(rule.modes)) else panic("a token has a base value")
  for at, rule in @rules {
    invariant best < @rules.size and meaning.applies(@rules[best], active.modes)
    invariant every other in 0..at {
      if meaning.applies(@rules[other], active.modes) { @rules[other].modes <= @rules[best].modes }
    }

    invariant every other in 0..best {
      if meaning.applies(@rules[other], active.modes) { @rules[other].modes < @rules[best].modes }
    }

    if active.has_all(rule.modes) and rule.modes > @rules[best].modes { best = at }
  }

  prove is_strongest(@rules[best], @rules, active.modes)
  prove every other in 0..best { not is_strongest(@rules[other], @rules, active.modes) }
  @rules[best]
}

// Whether each token in the chain is an alias of the next, when these modes are on.
pub spec fn is_alias_chain(tokens: [Token], active: [Size], chain: [Size]) -> Bool {
  every at in 1..chain.size {
    definition(tokens, chain[at - 1], active) is some(:alias(target)) and target == chain[at]
  }
}

pub spec fn is_circle(tokens: [Token], active: [Size], chain: [Size]) -> Bool {
  chain.size >= 2 and chain.first() == chain.last() and is_alias_chain(tokens, active, chain)
}

// Whether the chain is all of the tokens from `start` to a literal.
pub spec fn is_whole_chain(tokens: [Token], start: Size, active: [Size], chain: [Size]) -> Bool {
  1 <= chain.size <= tokens.size
    and definition(tokens, chain[chain.size - 1], active) is some(:literal(_))
    and every links, link in chain { link == follow(tokens, start, active, links) }
}

// Whether the value is a literal of this kind, or an alias of a token of this kind.
pub spec fn has_kind(tokens: [Token], value: Value, kind: Kind) -> Bool {
  match value {
    :literal(text) => literal_kind(text) == kind
    :alias(target) => target < tokens.size and tokens[target].kind == kind
  }
}

pub spec fn kinds_agree(tokens: [Token]) -> Bool {
  every token in tokens {
    every rule in token.rules { has_kind(tokens, rule.value, token.kind) }
  }
}

// Whether each token has a base value, and each alias has a target.
pub spec fn are_complete(tokens: [Token]) -> Bool {
  every token in tokens {
    (any rule in token.rules { rule.modes.modes.size == 0 }) and every rule in token.rules {
      if rule.value is :alias(target) { target < tokens.size }
    }
  }
}

// Follows a token's aliases to a literal.
pub fn resolve(tokens: [Token], start: Size, active: ModeSet) -> Resolution fails Cycle {
  proved require start < tokens.size, are_complete(tokens)
  claim never panics
  claim succeeds == (intended(tokens, start, active.modes) is not none)
  claim if succeeds { intended(tokens, start, active.modes) == result.literal }
  claim if succeeds {
    is_whole_chain(tokens, start, active.modes, result.chain)
      and is_alias_chain(tokens, active.modes, result.chain)
  }

  claim if fails Cycle { chain, active: modes } {
    modes == active and is_circle(tokens, active.modes, chain)
  }

  claim if succeeds and kinds_agree(tokens) { literal_kind(result.literal) == tokens[start].kind }

  var chain: List<Size> = [start]

  // A chain with more links than there are tokens has met one of them twice.
  while chain.size <= tokens.size {
    invariant every links, link in chain { link == follow(tokens, start, active.modes, links) }
    invariant if kinds_agree(tokens) {
      tokens.get(chain[chain.size - 1])?.kind == tokens.get(start)?.kind
    }

    match tokens[chain[chain.size - 1]].rule_in(active).value {
      :literal(literal) => {
        proof chain_stops(tokens, start, active.modes, chain.size - 1, tokens.size - 1)
        return Resolution { chain, literal }
      }
      :alias(target) => chain.push(target)
    }
  }

  proof if chain.all_distinct(link => Int(link)) {
    pigeonhole_in_range(chain, link => Int(link), 0, tokens.size)
  }

  (first, second) = first_repeat(chain)
  fail Cycle { chain: chain[first..second + 1], active }
}

// Returns both positions of the first token that the chain meets twice.
fn first_repeat(chain: [Size]) -> (Size, Size) {
  proved require not chain.all_distinct(link => Int(link))
  claim never panics
  claim result.0 < result.1 < chain.size and chain[result.0] == chain[result.1]

  for second, token in chain {
    if chain[..second].find(token) is some(first) { return (first, second) }
  }

  panic("the chain repeats a token")
}
