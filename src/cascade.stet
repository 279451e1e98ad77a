// How a browser works out variables from a sheet's blocks. Only claims use this.
//
// An element is known by its *path*: the modes that each element's attribute lists, from the root
// down. The *matching* modes are those whose queries match, which is the same for a whole page.
import ./design { Design }
import ./meaning { filled, intended, targets_of, template_of }
import ./mode_set { are_compatible, is_subset }
import ./planner/plan { Block }
import ./planner/scopes { Scope }
import ./resolve { Value, VariableId }

// Whether every variable has its intended value on every element, however its modes are nested and
// whichever queries match.
pub spec fn gives_intended_values(design: Design, blocks: [Block]) -> Bool {
  opaque
  count = design.variables.size
  every matching: List<Size> {
    every path: List<List<Size>> {
      every id in 0..count {
        if path.size > 0 and is_possible(design, matching, modes_on(path)) {
          computed(blocks, matching, path, id, count, count)
            == intended(design.variables, id, matching + modes_on(path))
        }
      }
    }
  }
}

// Any of the queries may match. A page only has to keep its attributes to a declared combination.
pub spec fn is_possible(design: Design, matching: [Size], listed: [Size]) -> Bool {
  (every mode in matching { design.queries.has(mode) }) and are_compatible(listed, design.exclusive)
}

// A mode is on for the element that lists it, and for all that's inside that.
pub spec fn modes_on(path: [List<Size>]) -> [Size] {
  own = path.last() else return []
  modes_on(path[..path.size - 1]) + own
}

// A reference is replaced on the element that declares it, and the result is inherited. An element
// may follow a chain of `limit` declarations before it counts as a circle, and has `left` to go.
pub spec fn computed(
  blocks: [Block],
  matching: [Size],
  path: [List<Size>],
  id: VariableId,
  limit: Size,
  left: Size,
) -> [u8]? {
  decreases (path.size, left)

  if path.is_empty() { return none }
  value = declared_on(blocks, matching, path, id)
    else return computed(blocks, matching, path[..path.size - 1], id, limit, limit)
  if left == 0 { return none }
  results =
    targets_of(value).map(target => computed(blocks, matching, path, target, limit, left - 1))
  if results.any(text => text is none) { return none }
  filled(template_of(value), results.map(text => text else []))
}

pub spec fn declared_on(
  blocks: [Block],
  matching: [Size],
  path: [List<Size>],
  id: VariableId,
) -> Value? {
  if winning_block(blocks, matching, path, id) is some(block) {
    declared_in(block, id)
  } else {
    none
  }
}

// Every selector has the same specificity, so the last block wins.
pub spec fn winning_block(
  blocks: [Block],
  matching: [Size],
  path: [List<Size>],
  id: VariableId,
) -> Block? {
  last = blocks.last() else return none
  if sets(last, matching, path, id) { return last }
  winning_block(blocks[..blocks.size - 1], matching, path, id)
}

pub spec fn sets(block: Block, matching: [Size], path: [List<Size>], id: VariableId) -> Bool {
  matches(block.scope, matching, path) and declared_in(block, id) is not none
}

pub spec fn matches(scope: Scope, matching: [Size], path: [List<Size>]) -> Bool {
  has_modes_on(scope, matching, modes_on(path))
    and if scope.triggers.is_empty() {
      path.size == 1
    } else {
      path.last() is some(own) and any trigger in scope.triggers.members { own.has(trigger) }
    }
}

pub spec fn has_modes_on(scope: Scope, matching: [Size], listed: [Size]) -> Bool {
  is_subset(scope.queried.members, matching)
    and every mode in scope.condition.modes.members { scope.queried.has(mode) or listed.has(mode) }
}

pub spec fn declared_in(block: Block, id: VariableId) -> Value? {
  block.declarations.last_where(declaration => declaration.variable_id == id)?.value
}
