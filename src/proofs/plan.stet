part of plan

import ../cascade { computed, declared_in, declared_on, modes_on, sets, winning_block }
import ../causes { has_value }
import ../meaning { definition, ends_within, intended, intended_texts, targets_of }
import ../trigger as one_mode { is_alike }

// Whether the declaration is one that its token's selectors ask for.
spec fn is_planned(
  design: Design,
  plans: [Selectors],
  modes: ModeSet,
  triggers: ModeSet,
  declaration: Declaration,
) -> Bool {
  declaration.token < plans.size
    and plans[declaration.token].get(modes) is some(listed)
    and triggers.has_just(listed)
    and definition(design.tokens, declaration.token, modes.modes) == declaration.value
}

spec fn has_token(declarations: [Declaration], token: Int) -> Bool {
  any declaration in declarations { declaration.token == token }
}

spec fn groups_are_planned(design: Design, plans: [Selectors], groups: Groups) -> Bool {
  every key, declarations in groups {
    is_selector(key.modes, key.triggers.modes) and every declaration in declarations {
      is_planned(design, plans, key.modes, key.triggers, declaration)
    }
  }
}

spec fn is_grouped(groups: Groups, token: Int, modes: ModeSet) -> Bool {
  any key, declarations in groups { key.modes == modes and has_token(declarations, token) }
}

spec fn all_are_grouped(plans: [Selectors], groups: Groups) -> Bool {
  every token, selectors in plans {
    every modes, _ in selectors { is_grouped(groups, token, modes) }
  }
}

spec fn is_in_block(blocks: [Block], token: Int, modes: ModeSet) -> Bool {
  any block in blocks {
    block.scope.modes == modes and has_token(block.declarations, token)
  }
}

spec fn is_weakest_first(blocks: [Block]) -> Bool {
  every second in 0..blocks.size {
    every first in 0..second { blocks[first].scope.modes <= blocks[second].scope.modes }
  }
}

spec fn blocks_are_planned(design: Design, plans: [Selectors], blocks: [Block]) -> Bool {
  every block in blocks {
    every declaration in block.declarations {
      is_planned(design, plans, block.scope.modes, block.scope.triggers, declaration)
    }
  }
}

spec fn are_blocks_of(groups: Groups, blocks: [Block]) -> Bool {
  (every block in blocks { groups.get(block.scope) == block.declarations })
    and every key, declarations in groups {
      any block in blocks { block.scope == key and block.declarations == declarations }
    }
}

spec fn carries_out(design: Design, plans: [Selectors], blocks: [Block]) -> Bool {
  opaque
  design.has_every_cause()
    and plans.size == design.tokens.size
    and (every token in 0..design.tokens.size { are_right(design, token, plans[token]) })
    and is_weakest_first(blocks)
    and blocks_are_planned(design, plans, blocks)
    and every token, selectors in plans {
      every modes, _ in selectors { is_in_block(blocks, token, modes) }
    }
}

// Specificity never goes against the order of the blocks.
proof fn strongest_block_wins(blocks: [Block], path: [List<Size>], token: Size) {
  require is_weakest_first(blocks)
  decreases blocks.size
  claim if winning_block(blocks, path, token) is some(winner) {
    blocks.has(winner) and sets(winner, path, token) and every block in blocks {
      if sets(block, path, token) { block.scope.modes <= winner.scope.modes }
    }
  } else {
    every block in blocks { not sets(block, path, token) }
  }

  if blocks.last() is some(last) { strongest_block_wins(blocks[..blocks.size - 1], path, token) }
}

proof fn firing_has_block(
  design: Design,
  plans: [Selectors],
  blocks: [Block],
  path: [List<Size>],
  token: Size,
  modes: ModeSet,
  trigger: Size,
) {
  require carries_out(design, plans, blocks), token < plans.size
  require path.size > 0,
    path[path.size - 1].has(trigger),
    fires(plans[token], modes, trigger, modes_on(path))
  claim any block in blocks { block.scope.modes == modes and sets(block, path, token) }

  prove is_in_block(blocks, token, modes) and blocks_are_planned(design, plans, blocks)
  prove are_right(design, token, plans[token])
}

proof fn unmatched_is_alike(
  design: Design,
  plans: [Selectors],
  blocks: [Block],
  path: [List<Size>],
  token: Size,
) {
  require carries_out(design, plans, blocks), token < plans.size
  require path.size > 0, are_compatible(modes_on(path), design.exclusive)
  require every block in blocks {
    if sets(block, path, token) { block.scope.modes.modes.size == 0 }
  }

  claim is_alike(design.tokens, token, modes_on(path[..path.size - 1]), modes_on(path))

  own = path[path.size - 1]
  prove every trigger in own {
    every modes: ModeSet { not fires(plans[token], modes, trigger, modes_on(path)) }
  } by {
    firing_has_block(design, plans, blocks, path, token, modes, trigger)
    prove modes.has(trigger)
  }

  by_token.inheriting_is_right(design, token, plans[token], modes_on(path[..path.size - 1]), own)
}

// An element either declares a token's definition there, or is inside one where it's the same.
proof fn element_is_right(
  design: Design,
  plans: [Selectors],
  blocks: [Block],
  path: [List<Size>],
  token: Size,
) {
  require carries_out(design, plans, blocks), token < design.tokens.size
  require path.size > 0, are_compatible(modes_on(path), design.exclusive)
  claim if declared_on(blocks, path, token) is some(value) {
    definition(design.tokens, token, modes_on(path)) == value
  } else {
    path.size > 1
      and is_alike(design.tokens, token, modes_on(path[..path.size - 1]), modes_on(path))
  }

  prove token < plans.size and are_right(design, token, plans[token])
  prove is_weakest_first(blocks) and blocks_are_planned(design, plans, blocks)

  strongest_block_wins(blocks, path, token)
  if winning_block(blocks, path, token) is some(winner) {
    prove declared_in(winner, token) == definition(design.tokens, token, winner.scope.modes.modes)
    if winner.scope.modes.modes.size == 0 {
      unmatched_is_alike(design, plans, blocks, path, token)
      prove winner.scope.modes.modes == modes_on(path[..path.size - 1])
    } else if winner.scope.triggers.modes.first_where(mode => path[path.size - 1].has(mode))
        is some(trigger) {
      prove every modes: ModeSet {
        if fires(plans[token], modes, trigger, modes_on(path)) { modes <= winner.scope.modes }
      } by {
        firing_has_block(design, plans, blocks, path, token, modes, trigger)
      }

      by_token.winner_is_right(
        design,
        token,
        plans[token],
        winner.scope.modes,
        trigger,
        modes_on(path),
      )
    }
  } else {
    unmatched_is_alike(design, plans, blocks, path, token)
    prove any block in blocks {
      block.scope.modes.modes.size == 0 and has_token(block.declarations, token)
    }
  }
}

proof fn computes_intended(
  design: Design,
  plans: [Selectors],
  blocks: [Block],
  path: [List<Size>],
  token: Size,
  left: Size,
) {
  spec active = modes_on(path)

  require carries_out(design, plans, blocks),
    path.size > 0,
    are_compatible(active, design.exclusive)
  require token < design.tokens.size, ends_within(design.tokens, token, active, left)
  decreases (path.size, left)

  claim computed(blocks, path, token, design.tokens.size, left)
    == intended(design.tokens, token, active)

  count = design.tokens.size
  prove design.has_every_cause()
  element_is_right(design, plans, blocks, path, token)
  has_value(design.tokens, token, design.exclusive, design.causes[token], active)
  if declared_on(blocks, path, token) is some(value) {
    meaning.references_follow(design.tokens, token, active)
    targets = targets_of(value)
    prove every target in targets {
      computed(blocks, path, target, count, left - 1) == intended(design.tokens, target, active)
    } by {
      computes_intended(design, plans, blocks, path, target, left - 1)
    }

    results = targets.map(target => computed(blocks, path, target, count, left - 1))
    prove not results.any(text => text is none)
    prove results.map(text => text else []) == intended_texts(design.tokens, targets, active)
  } else {
    computes_intended(design, plans, blocks, path[..path.size - 1], token, count)
  }
}

proof fn sheet_is_right(design: Design, plans: [Selectors], groups: Groups, blocks: [Block]) {
  require design.has_every_cause(), plans.size == design.tokens.size
  require every token in 0..design.tokens.size { are_right(design, token, plans[token]) }
  require groups_are_planned(design, plans, groups), all_are_grouped(plans, groups)
  require are_blocks_of(groups, blocks), is_weakest_first(blocks)
  claim gives_intended_values(design, blocks)
  claim every block in blocks { is_writable(block) }

  prove blocks_are_planned(design, plans, blocks)

  count = design.tokens.size
  prove every path: List<List<Size>> {
    every token in 0..count {
      if path.size > 0 and are_compatible(modes_on(path), design.exclusive) {
        computed(blocks, path, token, count, count)
          == intended(design.tokens, token, modes_on(path))
      }
    }
  } by {
    has_value(design.tokens, token, design.exclusive, design.causes[token], modes_on(path))
    computes_intended(design, plans, blocks, path, token, count)
  }
}

proof fn is_an_order(blocks: [Block]) { claim is_strict_weak_order(blocks, comes_first) }
