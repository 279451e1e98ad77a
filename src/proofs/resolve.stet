part of resolve

pub proof fn circle_has_no_value(tokens: [Token], active: [Size], chain: [Size]) {
  require is_circle(tokens, active, chain)
  claim chain[0] < tokens.size and intended(tokens, chain[0], active) is none

  stays_in_circle(tokens, active, chain, tokens.size - 1)
}

proof fn stays_in_circle(tokens: [Token], active: [Size], chain: [Size], links: Int) {
  require is_circle(tokens, active, chain), links >= 0
  decreases links
  claim any at in 1..chain.size { follow(tokens, chain[0], active, links) == chain[at - 1] }

  if links > 0 { stays_in_circle(tokens, active, chain, links - 1) }
}
