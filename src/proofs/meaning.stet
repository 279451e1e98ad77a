part of meaning

pub proof fn chain_stops(tokens: [Token], token: Size, active: [Size], end: Int, links: Int) {
  require 0 <= end <= links
  require definition(tokens, follow(tokens, token, active, end), active) is not some(:alias(_))
  decreases links
  claim follow(tokens, token, active, links) == follow(tokens, token, active, end)

  if links > end { chain_stops(tokens, token, active, end, links - 1) }
}

pub proof fn follow_from_target(
  tokens: [Token],
  token: Size,
  target: Size,
  active: [Size],
  links: Int,
) {
  require links >= 0, follow(tokens, token, active, 1) == target
  decreases links
  claim follow(tokens, target, active, links) == follow(tokens, token, active, links + 1)

  if links > 0 { follow_from_target(tokens, token, target, active, links - 1) }
}
