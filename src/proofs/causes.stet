part of causes

import ../meaning { applies, chain_stops, definition, is_strongest, strongest }

// The strongest rule stays the strongest when modes that it doesn't need are switched off.
pub proof fn rule_survives(rules: [Rule], active: [Size], fewer: [Size]) {
  require is_subset(fewer, active)
  require if strongest(rules, active) is some(rule) { applies(rule, fewer) }
  claim strongest(rules, fewer) == strongest(rules, active)

  prove every rule in rules {
    if applies(rule, fewer) { applies(rule, active) }
  }

  some_rule_is_strongest(rules, active)
  prove every rule in rules {
    is_strongest(rule, rules, fewer) == is_strongest(rule, rules, active)
  }
}

pub proof fn some_rule_is_strongest(rules: [Rule], active: [Size]) {
  decreases rules.size
  claim (strongest(rules, active) is none) == every rule in rules { not applies(rule, active) }

  if rules.last() is some(last) {
    others = rules[..rules.size - 1]
    some_rule_is_strongest(others, active)
    if strongest(others, active) is some(best) {
      prove is_strongest(best, others, active)
      prove is_strongest(best, rules, active) or is_strongest(last, rules, active)
    }
  }
}

proof fn chain_survives(tokens: [Token], token: Size, active: [Size], fewer: [Size], links: Int) {
  require is_subset(needs(tokens, token, active, links), fewer), is_subset(fewer, active)
  decreases max(links, 0)
  claim follow(tokens, token, fewer, links) == follow(tokens, token, active, links)
  claim needs(tokens, token, fewer, links) == needs(tokens, token, active, links)
  claim if links > 0 {
    rule_of(tokens, token, fewer) == rule_of(tokens, token, active)
  }

  if links > 0 {
    chain_survives(tokens, token, active, fewer, links - 1)
    link = follow(tokens, token, active, links - 1)
    if link < tokens.size { rule_survives(tokens[link].rules, active, fewer) }
  }
}

// Switching off modes that aren't in a token's cause changes nothing about it.
pub proof fn only_the_cause_matters(tokens: [Token], token: Size, active: [Size], fewer: [Size]) {
  require is_subset(cause_in(tokens, token, active), fewer), is_subset(fewer, active)
  claim intended(tokens, token, fewer) == intended(tokens, token, active)
  claim definition(tokens, token, fewer) == definition(tokens, token, active)
  claim cause_in(tokens, token, fewer) == cause_in(tokens, token, active)

  if tokens.size > 0 {
    chain_survives(tokens, token, active, fewer, tokens.size - 1)
    last = follow(tokens, token, active, tokens.size - 1)
    if last < tokens.size { rule_survives(tokens[last].rules, active, fewer) }
  }
}

proof fn needs_are_of_links(tokens: [Token], token: Size, active: [Size], links: Int, mode: Size) {
  decreases max(links, 0)
  claim needs(tokens, token, active, links).has(mode) == any at in 0..links {
    modes_behind(tokens, follow(tokens, token, active, at), active).has(mode)
  }

  if links > 0 { needs_are_of_links(tokens, token, active, links - 1, mode) }
}

proof fn chain_gives_cause(
  tokens: [Token],
  token: Size,
  active: [Size],
  chain: [Size],
  mode: Size,
) {
  require is_whole_chain(tokens, token, active, chain)
  claim cause_in(tokens, token, active).has(mode) == is_behind(tokens, chain, active, mode)

  needs_are_of_links(tokens, token, active, tokens.size, mode)
  prove every at in chain.size..tokens.size {
    follow(tokens, token, active, at) == chain[chain.size - 1]
  }
}

proof fn cause_is_found(
  tokens: [Token],
  token: Size,
  active: [Size],
  chain: [Size],
  cause: ModeSet,
) {
  require is_whole_chain(tokens, token, active, chain)
  require every mode: Size { cause.has(mode) == is_behind(tokens, chain, active, mode) }
  claim is_cause(tokens, token, active, cause)

  prove every mode in cause.modes { cause_in(tokens, token, active).has(mode) } by {
    chain_gives_cause(tokens, token, active, chain, mode)
  }
}

// Whether the search has queued the cause together with the modes of each of these rules.
spec fn is_widened(
  cause: ModeSet,
  rules: [Rule],
  exclusive: [ModeSet],
  queued: Set<ModeSet>,
) -> Bool {
  every rule in rules {
    applies(rule, cause.modes)
      or not are_compatible(cause.modes + rule.modes.modes, exclusive)
      or any wider in queued { wider.is_union_of(cause, rule.modes) }
  }
}

// Whether it has done that for every token on the cause's chain.
spec fn is_explored(
  tokens: [Token],
  token: Size,
  cause: ModeSet,
  exclusive: [ModeSet],
  queued: Set<ModeSet>,
) -> Bool {
  opaque
  every links in 0..tokens.size {
    link = follow(tokens, token, cause.modes, links)
    if link < tokens.size { is_widened(cause, tokens[link].rules, exclusive, queued) }
  }
}

proof fn stays_explored(
  tokens: [Token],
  token: Size,
  cause: ModeSet,
  exclusive: [ModeSet],
  earlier: Set<ModeSet>,
  queued: Set<ModeSet>,
) {
  require is_explored(tokens, token, cause, exclusive, earlier),
    every modes in earlier { queued.has(modes) }
  claim is_explored(tokens, token, cause, exclusive, queued)
}

proof fn becomes_explored(
  tokens: [Token],
  token: Size,
  active: [Size],
  chain: [Size],
  cause: ModeSet,
  exclusive: [ModeSet],
  queued: Set<ModeSet>,
) {
  require is_whole_chain(tokens, token, active, chain), is_cause(tokens, token, active, cause)
  require every link in chain {
    link < tokens.size and is_widened(cause, tokens[link].rules, exclusive, queued)
  }

  claim is_explored(tokens, token, cause, exclusive, queued)

  prove every links in 0..tokens.size { chain.has(follow(tokens, token, cause.modes, links)) } by {
    needs_grow(tokens, token, active, links, tokens.size)
    chain_survives(tokens, token, active, cause.modes, links)
    if links >= chain.size { chain_stops(tokens, token, active, chain.size - 1, links) }
  }
}

proof fn needs_grow(tokens: [Token], token: Size, active: [Size], fewer: Int, links: Int) {
  require 0 <= fewer <= links
  decreases links
  claim is_subset(needs(tokens, token, active, fewer), needs(tokens, token, active, links))

  if fewer < links { needs_grow(tokens, token, active, fewer, links - 1) }
}

spec fn is_finished(
  tokens: [Token],
  token: Size,
  exclusive: [ModeSet],
  causes: Set<ModeSet>,
  queued: Set<ModeSet>,
) -> Bool {
  (any modes in queued { modes.modes.size == 0 })
    and (every modes in queued { covers(tokens, token, causes, modes.modes) })
    and every cause in causes { is_explored(tokens, token, cause, exclusive, queued) }
}

// Whether these of the active modes are enough for the first links of the token's chain.
spec fn agrees_for(
  tokens: [Token],
  token: Size,
  active: [Size],
  modes: ModeSet,
  links: Int,
) -> Bool {
  is_subset(needs(tokens, token, active, links), modes.modes) and is_subset(modes.modes, active)
}

// Where the chain of a smaller cause first departs from the one that's sought, adding the modes of
// the rule that it lacks gives a chain that agrees for one more link.
proof fn one_more_link(
  tokens: [Token],
  token: Size,
  exclusive: [ModeSet],
  queued: Set<ModeSet>,
  active: [Size],
  cause: ModeSet,
  links: Int,
) {
  require is_explored(tokens, token, cause, exclusive, queued), are_compatible(active, exclusive)
  require 0 <= links < tokens.size, agrees_for(tokens, token, active, cause, links)
  claim agrees_for(tokens, token, active, cause, links + 1)
    or any wider in queued { agrees_for(tokens, token, active, wider, links + 1) }

  chain_survives(tokens, token, active, cause.modes, links)
  link = follow(tokens, token, active, links)
  if rule_of(tokens, link, active) is some(rule) {
    prove is_widened(cause, tokens[link].rules, exclusive, queued)
    prove needs(tokens, token, active, links + 1)
      == needs(tokens, token, active, links) + rule.modes.modes
    subset_is_compatible(cause.modes + rule.modes.modes, active, exclusive)
    prove every wider in queued {
      if wider.is_union_of(cause, rule.modes) {
        agrees_for(tokens, token, active, wider, links + 1)
      }
    }
  }
}

proof fn its_cause_agrees(
  tokens: [Token],
  token: Size,
  causes: Set<ModeSet>,
  active: [Size],
  modes: ModeSet,
  links: Int,
) {
  require covers(tokens, token, causes, modes.modes)
  require 0 <= links <= tokens.size, agrees_for(tokens, token, active, modes, links)
  claim any cause in causes {
    agrees_for(tokens, token, active, cause, links) and covers(tokens, token, causes, cause.modes)
  }

  chain_survives(tokens, token, active, modes.modes, links)
  needs_grow(tokens, token, modes.modes, links, tokens.size)
  prove every cause in causes {
    if is_cause(tokens, token, modes.modes, cause) {
      agrees_for(tokens, token, active, cause, links) and covers(tokens, token, causes, cause.modes)
    }
  } by {
    only_the_cause_matters(tokens, token, modes.modes, cause.modes)
  }
}

proof fn search_reaches(
  tokens: [Token],
  token: Size,
  exclusive: [ModeSet],
  causes: Set<ModeSet>,
  queued: Set<ModeSet>,
  active: [Size],
  links: Int,
) {
  require is_finished(tokens, token, exclusive, causes, queued), are_compatible(active, exclusive)
  require 0 <= links <= tokens.size
  decreases links
  claim any cause in causes {
    agrees_for(tokens, token, active, cause, links) and covers(tokens, token, causes, cause.modes)
  }

  prove every modes in queued {
    if agrees_for(tokens, token, active, modes, links) {
      any cause in causes {
        agrees_for(tokens, token, active, cause, links)
          and covers(tokens, token, causes, cause.modes)
      }
    }
  } by {
    its_cause_agrees(tokens, token, causes, active, modes, links)
  }

  if links > 0 {
    search_reaches(tokens, token, exclusive, causes, queued, active, links - 1)
    prove every cause in causes {
      if agrees_for(tokens, token, active, cause, links - 1) {
        agrees_for(tokens, token, active, cause, links)
          or any modes in queued { agrees_for(tokens, token, active, modes, links) }
      }
    } by {
      one_more_link(tokens, token, exclusive, queued, active, cause, links - 1)
    }
  }
}

proof fn no_cause_is_missed(
  tokens: [Token],
  token: Size,
  exclusive: [ModeSet],
  causes: Set<ModeSet>,
  queued: Set<ModeSet>,
) {
  require is_finished(tokens, token, exclusive, causes, queued)
  claim covers_all(tokens, token, exclusive, causes)

  prove every active: AnyModes {
    if are_compatible(active.modes, exclusive) { covers(tokens, token, causes, active.modes) }
  } by {
    search_reaches(tokens, token, exclusive, causes, queued, active.modes, tokens.size)
    prove every cause in causes {
      if agrees_for(tokens, token, active.modes, cause, tokens.size)
          and covers(tokens, token, causes, cause.modes) {
        covers(tokens, token, causes, active.modes)
      }
    } by {
      only_the_cause_matters(tokens, token, active.modes, cause.modes)
    }
  }
}

pub proof fn is_covered(
  tokens: [Token],
  token: Size,
  exclusive: [ModeSet],
  causes: Set<ModeSet>,
  active: [Size],
) {
  require covers_all(tokens, token, exclusive, causes), are_compatible(active, exclusive)
  claim covers(tokens, token, causes, active)
}

pub proof fn order_is_ignored(tokens: [Token], token: Size, set: ModeSet, listed: [Size]) {
  require set.has_just(listed)
  claim intended(tokens, token, set.modes) == intended(tokens, token, listed)
  claim definition(tokens, token, set.modes) == definition(tokens, token, listed)

  only_the_cause_matters(tokens, token, listed, set.modes)
}
