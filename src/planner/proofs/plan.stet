part of plan

import ../../cascade {
  computed, declared_in, declared_on, is_possible, matches, modes_on, sets, winning_block,
}
import ../../causes { has_value }
import ../../meaning { definition, ends_within, intended, intended_texts, targets_of }
import ../effects { is_alike }
import ../scopes { possible_is_declared, right_on_any_element }

// Whether the declaration is one that its variable's scopes ask for.
spec fn is_planned(
  design: Design,
  plans: [List<Scope>],
  scope: Scope,
  declaration: Declaration,
) -> Bool {
  declaration.variable_id < plans.size
    and plans[declaration.variable_id].has(scope)
    and definition(design.variables, declaration.variable_id, scope.condition.modes.members)
      == declaration.value
}

spec fn has_variable(declarations: [Declaration], id: Int) -> Bool {
  any declaration in declarations { declaration.variable_id == id }
}

spec fn groups_are_planned(design: Design, plans: [List<Scope>], groups: Groups) -> Bool {
  every scope, declarations in groups {
    every declaration in declarations { is_planned(design, plans, scope, declaration) }
  }
}

spec fn is_grouped(groups: Groups, id: Int, scope: Scope) -> Bool {
  groups.get(scope) is some(declarations) and has_variable(declarations, id)
}

spec fn all_are_grouped(plans: [List<Scope>], groups: Groups) -> Bool {
  every id, scopes in plans {
    every scope in scopes { is_grouped(groups, id, scope) }
  }
}

spec fn is_in_block(blocks: [Block], id: Int, scope: Scope) -> Bool {
  any block in blocks {
    block.scope == scope and has_variable(block.declarations, id)
  }
}

spec fn is_weakest_first(blocks: [Block]) -> Bool {
  every second in 0..blocks.size {
    every first in 0..second {
      blocks[first].scope.condition <= blocks[second].scope.condition
    }
  }
}

spec fn blocks_are_planned(design: Design, plans: [List<Scope>], blocks: [Block]) -> Bool {
  every block in blocks {
    every declaration in block.declarations { is_planned(design, plans, block.scope, declaration) }
  }
}

spec fn are_blocks_of(groups: Groups, blocks: [Block]) -> Bool {
  (every block in blocks { groups.get(block.scope) == block.declarations })
    and every key, declarations in groups {
      any block in blocks { block.scope == key and block.declarations == declarations }
    }
}

spec fn carries_out(design: Design, plans: [List<Scope>], blocks: [Block]) -> Bool {
  opaque
  design.has_every_cause()
    and plans.size == design.variables.size
    and (every id in 0..design.variables.size { scopes_are_right(design, id, plans[id]) })
    and is_weakest_first(blocks)
    and blocks_are_planned(design, plans, blocks)
    and every id, scopes in plans {
      every scope in scopes { is_in_block(blocks, id, scope) }
    }
}

proof fn strongest_block_wins(
  blocks: [Block],
  matching: [Size],
  path: [List<Size>],
  id: VariableId,
) {
  require is_weakest_first(blocks)
  decreases blocks.size
  claim if winning_block(blocks, matching, path, id) is some(winner) {
    blocks.has(winner) and sets(winner, matching, path, id) and every block in blocks {
      if sets(block, matching, path, id) { block.scope.condition <= winner.scope.condition }
    }
  } else {
    every block in blocks { not sets(block, matching, path, id) }
  }

  if blocks.last() is some(last) {
    strongest_block_wins(blocks[..blocks.size - 1], matching, path, id)
  }
}

// An element either declares a variable's definition there, or is inside one where it's the same.
proof fn blocks_serve_element(
  design: Design,
  plans: [List<Scope>],
  blocks: [Block],
  matching: [Size],
  path: [List<Size>],
  id: VariableId,
) {
  spec active = matching + modes_on(path)

  require carries_out(design, plans, blocks), id < design.variables.size
  require path.size > 0, is_possible(design, matching, modes_on(path))

  claim if declared_on(blocks, matching, path, id) is some(value) {
    definition(design.variables, id, active) == value
  } else {
    path.size > 1
      and is_alike(design.variables, id, matching + modes_on(path[..path.size - 1]), active)
  }

  right_on_any_element(design, id, plans[id], matching, path)

  // Each of the variable's scopes that matches has a block that sets it.
  prove every scope in plans[id] {
    if matches(scope, matching, path) {
      any block in blocks { block.scope == scope and sets(block, matching, path, id) }
    }
  }

  strongest_block_wins(blocks, matching, path, id)
  if winning_block(blocks, matching, path, id) is some(winner) {
    prove declared_in(winner, id)
      == definition(design.variables, id, winner.scope.condition.modes.members)
    prove plans[id].has(winner.scope)
  }
}

proof fn computes_intended(
  design: Design,
  plans: [List<Scope>],
  blocks: [Block],
  matching: [Size],
  path: [List<Size>],
  id: VariableId,
  left: Size,
) {
  spec active = matching + modes_on(path)

  require carries_out(design, plans, blocks),
    path.size > 0,
    is_possible(design, matching, modes_on(path))
  require id < design.variables.size, ends_within(design.variables, id, active, left)
  decreases (path.size, left)

  claim computed(blocks, matching, path, id, design.variables.size, left)
    == intended(design.variables, id, active)

  count = design.variables.size
  prove design.has_every_cause()
  blocks_serve_element(design, plans, blocks, matching, path, id)
  possible_is_declared(design, matching, modes_on(path))
  has_value(design.variables, id, design.exclusive, design.causes[id], active)
  if declared_on(blocks, matching, path, id) is some(value) {
    meaning.references_follow(design.variables, id, active)
    targets = targets_of(value)
    prove every target in targets {
      computed(blocks, matching, path, target, count, left - 1)
        == intended(design.variables, target, active)
    } by {
      computes_intended(design, plans, blocks, matching, path, target, left - 1)
    }

    results = targets.map(target => computed(blocks, matching, path, target, count, left - 1))
    prove not results.any(text => text is none)
    prove results.map(text => text else []) == intended_texts(design.variables, targets, active)
  } else {
    computes_intended(design, plans, blocks, matching, path[..path.size - 1], id, count)
  }
}

proof fn sheet_is_right(design: Design, plans: [List<Scope>], groups: Groups, blocks: [Block]) {
  require design.has_every_cause(), plans.size == design.variables.size
  require every id in 0..design.variables.size { scopes_are_right(design, id, plans[id]) }
  require groups_are_planned(design, plans, groups), all_are_grouped(plans, groups)
  require are_blocks_of(groups, blocks), is_weakest_first(blocks)
  claim gives_intended_values(design, blocks)
  claim every block in blocks { is_writable(block) }

  prove blocks_are_planned(design, plans, blocks)

  count = design.variables.size
  prove every matching: List<Size> {
    every path: List<List<Size>> {
      every id in 0..count {
        if path.size > 0 and is_possible(design, matching, modes_on(path)) {
          computed(blocks, matching, path, id, count, count)
            == intended(design.variables, id, matching + modes_on(path))
        }
      }
    }
  } by {
    possible_is_declared(design, matching, modes_on(path))
    computes_intended(design, plans, blocks, matching, path, id, count)
  }
}

proof fn is_an_order(blocks: [Block]) { claim is_strict_weak_order(blocks, comes_first) }
