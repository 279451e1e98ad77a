part of zeros

import ../causes { cause_in, chain_survives, is_covered }
import ../meaning { ends_within, filled, intended_texts }

pub spec fn are_covered(
  variables: [LoadedVariable],
  exclusive: [ModeSet],
  causes: [Set<ModeSet>],
) -> Bool {
  causes.size == variables.size
    and every id, found in causes { covers_all(variables, id, exclusive, found) }
}

spec fn is_no_weaker(
  variables: [LoadedVariable],
  id: VariableId,
  cause: ModeSet,
  weakest: Zero?,
) -> Bool {
  not gets_zero(variables, id, cause.members) or (weakest is some(zero) and zero.active <= cause)
}

// Whether that holds for each cause of the first `count` variables.
spec fn none_is_weaker(
  variables: [LoadedVariable],
  causes: [Set<ModeSet>],
  count: Int,
  weakest: Zero?,
) -> Bool {
  opaque
  every id: VariableId {
    if id < count and id < causes.size {
      every cause in causes[id] { is_no_weaker(variables, id, cause, weakest) }
    }
  }
}

proof fn bound_can_fall(
  variables: [LoadedVariable],
  causes: [Set<ModeSet>],
  count: Int,
  weakest: Zero?,
  zero: Zero,
) {
  require none_is_weaker(variables, causes, count, weakest)
  require if weakest is some(earlier) { zero.active <= earlier.active }
  claim none_is_weaker(variables, causes, count, zero)
}

proof fn has_value_in_cause(
  variables: [LoadedVariable],
  id: VariableId,
  exclusive: [ModeSet],
  causes: Set<ModeSet>,
  cause: ModeSet,
) {
  require covers_all(variables, id, exclusive, causes), causes.has(cause)
  claim are_compatible(cause.members, exclusive)
    and intended(variables, id, cause.members) is not none
}

proof fn filling_keeps_the_end(template: [u8], texts: [List<u8>]) {
  require template.last() == ')'
  decreases template.size
  claim filled(template, texts).last() == ')'

  if template.size > 1 and texts.size > 0 {
    filling_keeps_the_end(template[1..], texts)
    filling_keeps_the_end(template[1..], texts[1..])
  }
}

proof fn only_a_literal_is_bare(
  variables: [LoadedVariable],
  start: VariableId,
  active: [Size],
  chain: [VariableId],
) {
  require is_whole_chain(variables, start, active, chain),
    intended(variables, start, active) is not none
  claim is_bare(variables, start, active)
    == (definition(variables, chain[chain.size - 1], active) is some(:literal(text))
      and lacks_unit(text.bytes))

  last = chain[chain.size - 1]
  resolve.aliases_agree(variables, start, active, chain)
  meaning.references_follow(variables, last, active)
  if definition(variables, last, active) is some(:formula(formula, targets)) {
    filling_keeps_the_end(formula.template.bytes, intended_texts(variables, targets, active))
  }
}

spec fn aliases_from(
  variables: [LoadedVariable],
  id: VariableId,
  active: [Size],
  depth: Int,
) -> [VariableId] {
  decreases max(depth, 0)
  claim if ends_within(variables, id, active, depth) {
    is_whole_chain(variables, id, active, result)
  }

  if depth > 0 and definition(variables, id, active) is some(:alias(target)) {
    [id] + aliases_from(variables, target, active, depth - 1)
  } else {
    [id]
  }
}

// The chain to a zero is the same in its cause.
proof fn zero_survives(
  variables: [LoadedVariable],
  id: VariableId,
  active: [Size],
  fewer: [Size],
  aliases: [VariableId],
) {
  spec chain = [id] + aliases

  require is_real_in(variables, id, active, aliases), intended(variables, id, fewer) is not none
  require is_subset(cause_in(variables, chain, active), fewer), is_subset(fewer, active)

  claim gets_zero(variables, id, fewer)

  chain_survives(variables, chain, active, fewer)

  meaning.references_follow(variables, id, fewer)
  only_a_literal_is_bare(variables, aliases[0], fewer, aliases)
}

spec fn has_zero_in_part(
  variables: [LoadedVariable],
  id: VariableId,
  causes: Set<ModeSet>,
  active: [Size],
) -> Bool {
  any cause in causes {
    is_subset(cause.members, active) and gets_zero(variables, id, cause.members)
  }
}

proof fn zero_has_a_cause(
  variables: [LoadedVariable],
  id: VariableId,
  exclusive: [ModeSet],
  causes: Set<ModeSet>,
  active: [Size],
) {
  require covers_all(variables, id, exclusive, causes), are_compatible(active, exclusive)
  require gets_zero(variables, id, active)
  claim has_zero_in_part(variables, id, causes, active)

  if targets_in(variables, id, active).first_where(each => is_bare(variables, each, active))
      is some(target) {
    aliases = aliases_from(variables, target, active, variables.size)
    is_covered(variables, id, exclusive, causes, active, [id] + aliases)
    prove every cause in causes {
      if cause.has_just(cause_in(variables, [id] + aliases, active)) {
        is_subset(cause.members, active) and gets_zero(variables, id, cause.members)
      }
    } by {
      has_value_in_cause(variables, id, exclusive, causes, cause)
      zero_survives(variables, id, active, cause.members, aliases)
    }
  }
}

proof fn no_zero_is_missed(
  variables: [LoadedVariable],
  exclusive: [ModeSet],
  causes: [Set<ModeSet>],
  weakest: Zero?,
) {
  require are_covered(variables, exclusive, causes)
  require if weakest is some(zero) { are_compatible(zero.active.members, exclusive) }
  require none_is_weaker(variables, causes, variables.size, weakest)

  claim if weakest is some(zero) {
    has_no_zero_in_part(variables, zero.active)
  } else {
    has_no_zero(variables, exclusive)
  }

  if weakest is some(zero) {
    prove every fewer: ModeSet {
      every id: VariableId {
        if is_subset(fewer.members, zero.active.members)
            and gets_zero(variables, id, fewer.members) {
          fewer == zero.active
        }
      }
    } by {
      zero_has_a_cause(variables, id, exclusive, causes[id], fewer.members)
      mode_set.subset_is_weaker(fewer, zero.active)
      prove every cause in causes[id] {
        if is_subset(cause.members, fewer.members) { cause <= fewer }
      } by {
        mode_set.subset_is_weaker(cause, fewer)
      }
    }
  } else {
    prove every active: AnyModes {
      every id: VariableId {
        if are_compatible(active.modes, exclusive) { not gets_zero(variables, id, active.modes) }
      }
    } by {
      if gets_zero(variables, id, active.modes) {
        zero_has_a_cause(variables, id, exclusive, causes[id], active.modes)
      }
    }
  }
}
