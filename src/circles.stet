// Finds the modes to name when a circle is refused.
import ./mode_set { ModeSet }
import ./resolve { Cycle, LoadedVariable, VariableId }

// Returns the fewest of the active modes that close the same circle. That can be less than its
// cause, since a stronger rule may refer to the same variable as a weaker one.
pub fn closing_modes(variables: [LoadedVariable], cycle: Cycle) -> ModeSet {
  var agenda = Agenda {}
  agenda.add(ModeSet.empty())
  spec var last = ModeSet.empty()
  while agenda.next() is some(modes) {
    // Nothing that's still to come is weaker than what has been tried.
    invariant every later: ModeSet {
      if agenda.has(later) { last <= later }
    }

    spec last = modes
    for rule in variables[first_gap(variables, cycle.chain, modes) else return modes].rules {
      if not cycle.active.has_all(rule.modes) { continue }
      wider = modes.union(rule.modes)
      proof mode_set.subset_is_weaker(modes, wider)
      agenda.add(wider)
    }
  }

  panic("the active modes close the circle")
}

// Returns the first variable in the chain that doesn't refer to the next where these modes are on.
fn first_gap(variables: [LoadedVariable], chain: [VariableId], active: ModeSet) -> VariableId? {
  for at in 1..chain.size {
    value = variables[chain[at - 1]].rule_in(active).value
    if value.first_target(target => target == chain[at]) is none { return chain[at - 1] }
  }

  none
}

// The combinations that are still to be tried. Each comes up once, and the weakest is first, so no
// part of the first one that closes the circle would close it.
type Agenda { seen: Set<ModeSet> = Set(), waiting: Heap<ModeSet> = Heap() }
  claim is_heap(@waiting.items(), is_weaker)

fn Agenda.add(edit self, take modes: ModeSet) {
  claim every other: ModeSet {
    @seen.has(other) == ((old @seen).has(other) or other == modes)
  }

  claim every other: ModeSet {
    @has(other) == ((old self).has(other) or (other == modes and not (old @seen).has(modes)))
  }

  proof is_an_order(@waiting.items() + [modes])
  if @seen.add(modes) { @waiting.push(modes, is_weaker) }
}

fn Agenda.next(edit self) -> ModeSet? {
  claim if result is some(modes) { (old self).has(modes) }
  claim every other: ModeSet {
    if (old self).has(other) { result is some(modes) and modes <= other }
  }

  claim every other: ModeSet { result == other or @has(other) == (old self).has(other) }

  proof is_an_order(@waiting.items())
  @waiting.pop(is_weaker)
}

spec fn Agenda.has(self, modes: ModeSet) -> Bool { @waiting.items().has(modes) }

fn is_weaker(a: ModeSet, b: ModeSet) -> Bool { a < b }

proof fn is_an_order(sets: [ModeSet]) { claim is_strict_weak_order(sets, is_weaker) }
