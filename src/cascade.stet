// How a browser works out variables from a sheet's blocks. Only claims use this.
//
// An element is known by its *path*: the modes that each element switches on, from the root down.
import ./design { Design }
import ./meaning { filled, intended, targets_of, template_of }
import ./mode_set { are_compatible, is_subset }
import ./plan { Block }
import ./resolve { Value }

// Whether every variable has its intended value on every element, however its modes are nested.
pub spec fn gives_intended_values(design: Design, blocks: [Block]) -> Bool {
  opaque
  count = design.tokens.size
  every path: List<List<Size>> {
    every token in 0..count {
      if path.size > 0 and are_compatible(modes_on(path), design.exclusive) {
        computed(blocks, path, token, count, count)
          == intended(design.tokens, token, modes_on(path))
      }
    }
  }
}

// A mode is on for the element that lists it, and for all that's inside that.
pub spec fn modes_on(path: [List<Size>]) -> [Size] {
  own = path.last() else return []
  modes_on(path[..path.size - 1]) + own
}

// A reference is replaced on the element that declares it, and the result is inherited. An element
// may follow a chain of `limit` declarations before it counts as a circle, and has `left` to go.
pub spec fn computed(
  blocks: [Block],
  path: [List<Size>],
  token: Size,
  limit: Size,
  left: Size,
) -> [u8]? {
  decreases (path.size, left)

  if path.is_empty() { return none }
  value = declared_on(blocks, path, token)
    else return computed(blocks, path[..path.size - 1], token, limit, limit)
  if left == 0 { return none }
  results = targets_of(value).map(target => computed(blocks, path, target, limit, left - 1))
  if results.any(text => text is none) { return none }
  filled(template_of(value), results.map(text => text else []))
}

pub spec fn declared_on(blocks: [Block], path: [List<Size>], token: Size) -> Value? {
  if winning_block(blocks, path, token) is some(block) { declared_in(block, token) } else { none }
}

// The most specific block wins, and then the last.
pub spec fn winning_block(blocks: [Block], path: [List<Size>], token: Size) -> Block? {
  last = blocks.last() else return none
  earlier = winning_block(blocks[..blocks.size - 1], path, token)
  if not sets(last, path, token) { return earlier }
  if earlier is some(rival) and specificity(rival) > specificity(last) { earlier } else { last }
}

// `:root` counts as much as one mode.
spec fn specificity(block: Block) -> Int { max(block.scope.modes.modes.size, 1) }

pub spec fn sets(block: Block, path: [List<Size>], token: Size) -> Bool {
  matches(block, path) and declared_in(block, token) is not none
}

pub spec fn matches(block: Block, path: [List<Size>]) -> Bool {
  if block.scope.modes.modes.is_empty() { return path.size == 1 }
  is_subset(block.scope.modes.modes, modes_on(path))
    and path.last() is some(own)
    and any trigger in block.scope.triggers.modes { own.has(trigger) }
}

pub spec fn declared_in(block: Block, token: Size) -> Value? {
  block.declarations.last_where(declaration => declaration.token == token)?.value
}
