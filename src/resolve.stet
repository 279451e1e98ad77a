// Works out what a variable is intended to be in a combination of modes.
part proofs/resolve

import ./causes
import ./meaning {
  definition, intended, is_strongest, strongest, targets_in, targets_of, template_of,
}
import ./mode_set { ModeSet }
import ./syntax/formula { Formula }
import ./syntax/values { Kind, hole, literal_kind }
import ./terms { holes_end_terms, is_term }

// A variable's position in the theme.
pub type VariableId = Size

// An alias holds its target, and a formula holds one for each hole.
pub type Value = literal(Text) | alias(VariableId) | formula(Frozen<Formula>, List<VariableId>)

// Returns the leftmost of the variables that the value refers to which passes the test.
pub fn Value.first_target(self, is_wanted: fn(VariableId) -> Bool) -> VariableId? {
  match self {
    :literal(_) => none
    :alias(target) => if is_wanted(target) { target } else { none }
    :formula(_, targets) => targets.first_where(is_wanted)
  }
}

// A value that applies wherever all of these modes are on.
pub data Rule { modes: ModeSet, value: Value }

// A theme's Variable, with every value that the theme gives it. Its base value is a rule with no
// modes.
pub data LoadedVariable { name: Text, kind: Kind, rules: List<Rule> }

// When the active modes are on, each variable refers to the next, and the last is the first again.
pub data Cycle { chain: List<VariableId>, active: ModeSet }

// Returns the strongest of the rules that apply.
pub fn LoadedVariable.rule_in(self, active: ModeSet) -> read Rule {
  claim strongest(@rules, active.members) == result
  claim @rules.has(result) and active.has_all(result.modes)
  claim every rule in @rules {
    if active.has_all(rule.modes) { rule.modes <= result.modes }
  }

  var best =
    @rules.find_where(rule => active.has_all(rule.modes)) else panic("a variable has a base value")
  for at, rule in @rules {
    invariant best < @rules.size and meaning.applies(@rules[best], active.members)
    invariant every other in 0..at {
      if meaning.applies(@rules[other], active.members) {
        @rules[other].modes <= @rules[best].modes
      }
    }

    invariant every other in 0..best {
      if meaning.applies(@rules[other], active.members) { @rules[other].modes < @rules[best].modes }
    }

    if active.has_all(rule.modes) and rule.modes > @rules[best].modes { best = at }
  }

  prove is_strongest(@rules[best], @rules, active.members)
  prove every other in 0..best { not is_strongest(@rules[other], @rules, active.members) }
  @rules[best]
}

// Whether each variable in the chain refers to the next, when these modes are on.
pub spec fn is_chain(variables: [LoadedVariable], active: [Size], chain: [VariableId]) -> Bool {
  every at in 1..chain.size { targets_in(variables, chain[at - 1], active).has(chain[at]) }
}

pub spec fn is_circle(variables: [LoadedVariable], active: [Size], chain: [VariableId]) -> Bool {
  chain.size >= 2 and chain.first() == chain.last() and is_chain(variables, active, chain)
}

// Whether the chain is all of the aliases from `start`, and then the first literal or formula.
pub spec fn is_whole_chain(
  variables: [LoadedVariable],
  start: VariableId,
  active: [Size],
  chain: [VariableId],
) -> Bool {
  chain.size >= 1
    and chain[0] == start
    and (every at in 1..chain.size {
      definition(variables, chain[at - 1], active) is some(:alias(target)) and target == chain[at]
    })
    and definition(variables, chain[chain.size - 1], active) is some(:literal(_) | :formula(_, _))
}

// Whether the value is written as one of this kind, and only refers to variables of this kind.
pub spec fn has_kind(variables: [LoadedVariable], value: Value, kind: Kind) -> Bool {
  is_written_as(value, kind) and every target in targets_of(value) {
    target < variables.size and variables[target].kind == kind
  }
}

pub spec fn is_written_as(value: Value, kind: Kind) -> Bool {
  match value {
    :literal(text) => literal_kind(text) == kind
    :alias(_) => true
    :formula(formula, _) => formula.kind == kind
  }
}

// Whether the text is a literal of this kind, or is worked out from a formula that has this kind.
pub spec fn is_of_kind(variables: [LoadedVariable], active: [Size], text: Str, kind: Kind) -> Bool {
  literal_kind(text) == kind or any id in 0..variables.size {
    definition(variables, id, active) is some(value)
      and value is :formula(_, _)
      and has_kind(variables, value, kind)
      and intended(variables, id, active) == text.bytes
  }
}

pub spec fn kinds_agree(variables: [LoadedVariable]) -> Bool {
  every variable in variables {
    every rule in variable.rules { has_kind(variables, rule.value, variable.kind) }
  }
}

pub spec fn is_well_formed(value: Value) -> Bool {
  is_term(template_of(value)) and (value is :literal(_) or holes_end_terms(template_of(value)))
}

// Whether each variable has a base value, each value is well formed, and each reference has a
// target.
pub spec fn are_complete(variables: [LoadedVariable]) -> Bool {
  every variable in variables {
    (any rule in variable.rules { rule.modes.is_empty() }) and every rule in variable.rules {
      is_well_formed(rule.value)
        and every target in targets_of(rule.value) { target < variables.size }
    }
  }
}

// Follows a variable's aliases to the first literal or formula.
pub fn follow_aliases(
  variables: [LoadedVariable],
  start: VariableId,
  active: ModeSet,
) -> List<VariableId> {
  claim is_whole_chain(variables, start, active.members, result)

  var chain: List<VariableId> = [start]
  while variables[chain[chain.size - 1]].rule_in(active).value is :alias(target) {
    chain.push(target)
  }

  chain
}

// The part of a formula that's still to be written out.
type Rest { template: Str, targets: [VariableId] }

// Returns a variable's value, with each reference replaced by what it resolves to.
pub fn resolve(variables: [LoadedVariable], start: VariableId, active: ModeSet) -> Text {
  proved require intended(variables, start, active.members) is not none, are_complete(variables)
  claim never panics
  claim intended(variables, start, active.members) == result.bytes

  var text = "", next: VariableId? = start, pending = List<Rest>()
  loop {
    invariant if next is some(id) { intended(variables, id, active.members) is not none }
    invariant every rest in pending { have_values(variables, active.members, rest.targets) }
    invariant text_of(variables, active.members, start)
      == text.bytes
        + text_of(variables, active.members, next)
        + unwritten(variables, active.members, pending)

    if next is some(id) {
      proof references_follow(variables, id, active.members)
      proof meaning.alias_follows(variables, id, active.members)
      next = none
      match variables[id].rule_in(active).value {
        :literal(literal) => text.add(literal)
        :alias(target) => next = target
        :formula(formula, targets) => pending.push(Rest { template: formula.template, targets })
      }
    } else {
      rest = pending.pop() else return text
      spec texts = intended_texts(variables, rest.targets, active.members)
      proof meaning.fills_to_first_hole(rest.template.bytes, texts, rest.template.cut(hole).0.size)
      if rest.template.cut(hole) is (before, some(after)) and rest.targets.size > 0 {
        prove texts[1..] == intended_texts(variables, rest.targets[1..], active.members)
        prove rest.template.bytes[before.size..][1..] == after.bytes
        prove filled(rest.template.bytes, texts)
          == before.bytes + texts[0] + filled(after.bytes, texts[1..])
        text.add(before)
        next = rest.targets[0]
        pending.push(Rest { template: after, targets: rest.targets[1..] })
      } else {
        text.add(rest.template)
      }
    }
  }
}

// Fails if a variable's references lead into a circle.
pub fn check_circles(variables: [LoadedVariable], start: VariableId, active: ModeSet) fails Cycle {
  proved require start < variables.size, are_complete(variables)
  claim never panics
  claim succeeds == (intended(variables, start, active.members) is not none)
  claim if fails Cycle { chain, active: modes } {
    modes == active and is_circle(variables, active.members, chain)
  }

  var chain: List<VariableId> = [start], cleared = Set<Size>(), has_branched = false

  // A chain with more links than there are variables has met one of them twice.
  while chain.size <= variables.size {
    invariant is_chain(variables, active.members, chain)
      and every link in chain { link < variables.size }
    invariant if chain.is_empty() { cleared.has(start) } else { chain[0] == start }
    invariant are_cleared(variables, active.members, cleared, cleared.size)
    invariant has_branched
      or (cleared.is_empty()
        and ends_within(variables, start, active.members, variables.size) == ends_within(
          variables,
          chain[chain.size - 1],
          active.members,
          variables.size - chain.size + 1,
        ))

    proof stay_cleared(variables, active.members, cleared)
    last = chain.last() else return
    value = variables[last].rule_in(active).value

    // Most variables have just one chain, and then there's nothing to go back for.
    if value is :literal(_) and not has_branched { return }
    if value is :formula(_, _) { has_branched = true }
    if value.first_target(target => not cleared.has(target)) is some(target) {
      chain.push(target)
    } else {
      prove ends_within(variables, last, active.members, cleared.size + 1)
      cleared.add(last)
      _ = chain.pop()
    }
  }

  proof if chain.all_distinct(link => Int(link)) {
    pigeonhole_in_range(chain, link => Int(link), 0, variables.size)
  }

  proof if ends_within(variables, start, active.members, variables.size) {
    chain_is_short(variables, active.members, chain, variables.size)
  }

  (first, second) = first_repeat(chain)
  fail Cycle { chain: chain[first..second + 1], active }
}

// Returns both positions of the first variable that the chain meets twice.
fn first_repeat(chain: [VariableId]) -> (Size, Size) {
  proved require not chain.all_distinct(link => Int(link))
  claim never panics
  claim result.0 < result.1 < chain.size and chain[result.0] == chain[result.1]

  for second, link in chain {
    if chain[..second].find(link) is some(first) { return (first, second) }
  }

  panic("the chain repeats a variable")
}
