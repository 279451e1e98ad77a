// Decides which blocks declare each variable. This is the planner's entry, and its last stage.
//
// A browser replaces `var(--x)` on the element that declares it, and descendants inherit the
// result. So an element that switches a mode on has to declare every alias and formula that the
// mode changes. That mode is called the *trigger*, and others may be on already.
//
// Each stage calls the one before it, and its claim is all that the next relies on.
//
//   Stage          For each               It finds
//   1. effects     variable and trigger   the sets of modes in which it can't be inherited
//   2. conditions  variable and trigger   the Conditions under which it's declared
//   3. merge       variable               the triggers that share each Condition
//   4. scopes      variable               each way to meet a Condition, by attributes or queries
//   5. plan        sheet                  a Block for each Scope, with its declarations
//
// Say that the modes a, b and c each override `ink`, and c is listed last. With a as the trigger,
// {a} is an effect. Stage 2 declares a's value where a is on, and then b's where b is and c's where
// c is, since those would otherwise be hidden. The trigger b needs c's value under the same
// condition, so stage 3 gives that one both triggers. With no queries, that's one scope and one
// block, and css.stet writes its selector as "has a or b, and has or is inside c".
part proofs/plan

import ../cascade { gives_intended_values }
import ../design { Design }
import ../resolve { Value, VariableId }
import ../syntax/values { literal_kind }
import ./scopes { Scope, scopes_are_right, scopes_of }

pub data Declaration { variable_id: VariableId, value: Value }

pub data Block { scope: Scope, declarations: List<Declaration> }

// Whether each of the block's literals was checked.
pub spec fn is_writable(block: Block) -> Bool {
  every declaration in block.declarations { is_checked(declaration.value) }
}

pub spec fn is_checked(value: Value) -> Bool {
  if value is :literal(text) { literal_kind(text) is not none }
}

// The declarations for each block's scope.
type Groups = Map<Scope, List<Declaration>>

// Returns the sheet's blocks, weakest first.
pub fn blocks(design: Design) -> List<Block> {
  proved require design.has_every_cause()
  claim gives_intended_values(design, result)
  claim every block in result { is_writable(block) }

  var groups: Groups = Map()
  spec var plans = List<List<Scope>>()
  for id in 0..design.variables.size {
    scopes = scopes_of(design, id)
    spec plans = plans + [scopes]
    group_declarations(edit groups, design, id, scopes, proof_only(plans))
  }

  sorted = sorted_blocks(groups)
  proof sheet_is_right(design, plans, groups, sorted)
  sorted
}

fn group_declarations(
  edit groups: Groups,
  design: Design,
  id: VariableId,
  scopes: [Scope],
  plans: ProofOnly<List<List<Scope>>>,
) {
  proved require plans.size == id + 1, plans[id] == scopes, scopes_are_right(design, id, scopes)
  proved require groups_are_planned(design, plans, groups), all_are_grouped(plans[..id], groups)
  claim groups_are_planned(design, plans, groups), all_are_grouped(plans, groups)

  for at, scope in scopes {
    invariant groups_are_planned(design, plans, groups)
    invariant all_are_grouped(plans[..id], groups)
    invariant every done in scopes[..at] { is_grouped(groups, id, done) }

    declaration = Declaration {
      variable_id: id,
      value: design.variables[id].rule_in(scope.condition.modes).value,
    }

    prove is_planned(design, plans, scope, declaration)
    add_to_group(edit groups, scope, declaration)
  }
}

fn add_to_group(edit groups: Groups, take key: Scope, take declaration: Declaration) {
  claim groups.get(key) is some(declarations)
    and declarations == ((old groups).get(key) else []) + [declaration]
  claim every other: Scope { other == key or groups.get(other) == (old groups).get(other) }

  claim is_grouped(groups, declaration.variable_id, key)
  claim every id: Int {
    every scope: Scope {
      if is_grouped(old groups, id, scope) { is_grouped(groups, id, scope) }
    }
  }

  groups.get_or_insert(key, []).push(declaration)
}

fn sorted_blocks(groups: Groups) -> List<Block> {
  claim are_blocks_of(groups, result), is_weakest_first(result)

  var blocks = groups.map((scope, declarations) => Block { scope, declarations })
  proof is_an_order(blocks)
  blocks.sort_with(comes_first)
  blocks
}

fn comes_first(a: Block, b: Block) -> Bool { a.scope < b.scope }
