// Finds a formula that would be given a zero without a unit. A browser takes that for a number in a
// calculation, and drops the result.
part proofs/zeros

import ./causes { covers_all }
import ./meaning { definition, intended, targets_in }
import ./mode_set { AnyModes, ModeSet, are_compatible, is_subset }
import ./resolve { LoadedVariable, VariableId, follow_aliases, is_whole_chain }
import ./syntax/plain_sizes { lacks_unit }

// When the active modes are on, the variable's formula refers to the first of a chain of aliases
// that ends at a zero without a unit.
pub data Zero { variable_id: VariableId, active: ModeSet, aliases: List<VariableId> }

// However a number is spelled, it ends with a digit unless it has a unit.
spec fn is_bare(variables: [LoadedVariable], id: VariableId, active: [Size]) -> Bool {
  intended(variables, id, active) is some(text) and text.last() is some(byte) and '0' <= byte <= '9'
}

spec fn is_formula(variables: [LoadedVariable], id: VariableId, active: [Size]) -> Bool {
  definition(variables, id, active) is some(:formula(_, _))
}

// Whether the variable is a size's formula, and one of its references resolves to a bare number.
pub spec fn gets_zero(variables: [LoadedVariable], id: VariableId, active: [Size]) -> Bool {
  id < variables.size
    and variables[id].kind == :size
    and is_formula(variables, id, active)
    and any target in targets_in(variables, id, active) { is_bare(variables, target, active) }
}

pub spec fn has_no_zero(variables: [LoadedVariable], exclusive: [ModeSet]) -> Bool {
  opaque
  every active: AnyModes {
    every id: VariableId {
      not are_compatible(active.modes, exclusive) or not gets_zero(variables, id, active.modes)
    }
  }
}

// Whether the variable's formula gets a zero through these aliases.
pub spec fn is_real_in(
  variables: [LoadedVariable],
  id: VariableId,
  active: [Size],
  aliases: [VariableId],
) -> Bool {
  aliases.first() is some(target)
    and gets_zero(variables, id, active)
    and targets_in(variables, id, active).has(target)
    and is_whole_chain(variables, target, active, aliases)
    and is_bare(variables, target, active)
}

pub spec fn is_real(variables: [LoadedVariable], zero: Zero) -> Bool {
  is_real_in(variables, zero.variable_id, zero.active.members, zero.aliases)
}

// Whether it takes all of these modes for any formula to be given a zero.
pub spec fn has_no_zero_in_part(variables: [LoadedVariable], active: ModeSet) -> Bool {
  opaque
  every fewer: ModeSet {
    every id: VariableId {
      if is_subset(fewer.members, active.members) and gets_zero(variables, id, fewer.members) {
        fewer == active
      }
    }
  }
}

// Returns the zero in the weakest combination that has one, so no part of its modes has any.
pub fn weakest_zero(
  variables: [LoadedVariable],
  causes: [Set<ModeSet>],
  exclusive: ProofOnly<List<ModeSet>>,
) -> Zero? {
  proved require are_covered(variables, exclusive, causes)
  claim if result is some(zero) {
    are_compatible(zero.active.members, exclusive)
      and is_real(variables, zero)
      and has_no_zero_in_part(variables, zero.active)
  } else {
    has_no_zero(variables, exclusive)
  }

  var weakest: Zero? = none
  for id, variable in variables {
    invariant if weakest is some(zero) {
      are_compatible(zero.active.members, exclusive) and is_real(variables, zero)
    }

    if variable.kind != :size { continue }
    own = causes[id]
    for cause in own {
      invariant none_is_weaker(variables, causes, id, weakest)

      invariant every other in own {
        _rest.has(other) or is_no_weaker(variables, id, other, weakest)
      }

      if weakest is some(found) and found.active <= cause { continue }
      if zero_in(variables, id, cause) is some(zero) {
        // The zeros that were found before are no weaker than this one.
        proof bound_can_fall(variables, causes, id, weakest, zero)
        weakest = zero
      }
    }
  }

  proof no_zero_is_missed(variables, exclusive, causes, weakest)
  weakest
}

fn zero_in(variables: [LoadedVariable], id: VariableId, active: ModeSet) -> Zero? {
  proved require id < variables.size, variables[id].kind == :size
  proved require intended(variables, id, active.members) is not none
  claim if result is some(zero) {
    zero.active == active and is_real(variables, zero)
  } else {
    not gets_zero(variables, id, active.members)
  }

  :formula(_, targets) = variables[id].rule_in(active).value else return none
  proof meaning.references_follow(variables, id, active.members)
  for target in targets {
    aliases = follow_aliases(variables, target, active)
    proof only_a_literal_is_bare(variables, target, active.members, aliases)
    last = variables[aliases[aliases.size - 1]].rule_in(active).value
    if last is :literal(text) and lacks_unit(text.bytes) {
      return Zero { variable_id: id, active, aliases }
    }
  }

  none
}
