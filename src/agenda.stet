// The combinations that are still to be visited. Each comes up once, and the weakest is first.
import ./mode_set { ModeSet }

pub type Agenda {
  pub readonly seen: Set<ModeSet>,
  waiting: Heap<ModeSet>,
  pub readonly visited: ProofOnly<List<ModeSet>>,
}
  claim is_heap(@waiting.items(), is_weaker)
  claim every modes in @seen { @waiting.items().has(modes) or @visited.has(modes) }
  claim every modes in @waiting.items() { @seen.has(modes) and is_after(modes, @visited) }

pub spec fn is_after(modes: ModeSet, visited: [ModeSet]) -> Bool {
  every earlier in visited { earlier <= modes }
}

pub fn Agenda.new() -> Agenda {
  Agenda { seen: Set(), waiting: Heap(), visited: proof_only([]) }
}

pub fn Agenda.add(edit self, take modes: ModeSet) {
  proved require is_after(modes, @visited)
  claim every other: ModeSet {
    @seen.has(other) == ((old @seen).has(other) or other == modes)
  }

  proof is_an_order(@waiting.items() + [modes])
  if @seen.add(modes) { @waiting.push(modes, is_weaker) }
}

pub fn Agenda.next(edit self) -> ModeSet? {
  claim if result is some(modes) {
    @seen.has(modes) and @visited == old @visited + [modes] and is_after(modes, @visited)
  } else {
    @visited == old @visited and every added in @seen { @visited.has(added) }
  }

  proof is_an_order(@waiting.items())
  modes = try @waiting.pop(is_weaker)
  @visited = proof_only(@visited + [modes])
  modes
}

fn is_weaker(a: ModeSet, b: ModeSet) -> Bool { a < b }

proof fn is_an_order(sets: [ModeSet]) { claim is_strict_weak_order(sets, is_weaker) }
