// Sets of modes. A mode is known by its position in the theme.
part proofs/mode_set

// Sets are ordered by precedence: a larger set is stronger, and then the one with the later mode.
// That relies on the order of the fields, and on `members` being kept with the latest first.
pub type ModeSet { size: Size, pub readonly members: List<Size> }
  claim @size == @members.size
  claim is_descending(@members)

pub ModeSet is Ordered

pub fn ModeSet.of(modes: [Size]) -> ModeSet {
  claim result.has_just(modes)

  var sorted = modes.sorted()
  sorted.dedup()
  sorted.reverse()
  ModeSet { size: sorted.size, members: sorted }
}

pub fn ModeSet.empty() -> ModeSet { ModeSet { size: 0, members: [] } }

pub fn ModeSet.is_empty(self) -> Bool {
  claim result == (@members.size == 0)

  @members.is_empty()
}

pub fn ModeSet.has(self, mode: Size) -> Bool { @members.has(mode) }

pub fn ModeSet.has_all(self, other: ModeSet) -> Bool {
  claim result == is_subset(other.members, @members)

  other.members.all(mode => @has(mode))
}

// Whether it has all the modes of any of the sets.
pub fn ModeSet.has_any_of(self, sets: [ModeSet]) -> Bool {
  claim result == includes_any(@members, sets)

  sets.any(other => @has_all(other))
}

pub fn ModeSet.union(self, other: ModeSet) -> ModeSet {
  claim result.is_union_of(self, other)

  ModeSet.of(@members + other.members)
}

pub fn ModeSet.intersection(self, other: ModeSet) -> ModeSet {
  claim is_subset(result.members, @members) and is_subset(result.members, other.members)
  claim every mode in @members { result.has(mode) or not other.has(mode) }

  ModeSet.of(@members.filter(mode => other.has(mode)))
}

pub fn ModeSet.plus(self, mode: Size) -> ModeSet {
  claim every other: Size { result.has(other) == (@has(other) or other == mode) }

  ModeSet.of(@members + [mode])
}

pub fn ModeSet.without(self, mode: Size) -> ModeSet {
  claim result.has_just(all_but(@members, mode))

  ModeSet.of(@members.filter(other => other != mode))
}

// Whether the set has at most one mode from each of the exclusive groups.
pub fn ModeSet.is_declared(self, exclusive: [ModeSet]) -> Bool {
  claim result == are_compatible(@members, exclusive)

  exclusive.all(group => @members.count(mode => group.has(mode)) <= 1)
}

// Lets a claim range over lists of modes of any length.
pub spec data AnyModes { modes: List<Size> }

spec fn is_descending(modes: [Size]) -> Bool {
  every second in 0..modes.size {
    every first in 0..second { modes[first] > modes[second] }
  }
}

// Claims take a set of modes as any list of them, in which order and repeats don't matter.
pub spec fn is_subset(inner: [Size], outer: [Size]) -> Bool {
  every mode in inner { outer.has(mode) }
}

pub spec fn includes_any(modes: [Size], sets: [ModeSet]) -> Bool {
  any other in sets { is_subset(other.members, modes) }
}

pub spec fn ModeSet.has_just(self, modes: [Size]) -> Bool {
  is_subset(modes, @members) and is_subset(@members, modes)
}

pub spec fn ModeSet.is_union_of(self, a: ModeSet, b: ModeSet) -> Bool {
  is_subset(a.members, @members)
    and is_subset(b.members, @members)
    and every mode in @members { a.has(mode) or b.has(mode) }
}

pub spec fn all_but(modes: [Size], mode: Size) -> [Size] {
  claim every other: Size { result.has(other) == (modes.has(other) and other != mode) }

  modes.filter(other => other != mode)
}

// Whether no two of the modes are in one exclusive group.
pub spec fn are_compatible(modes: [Size], exclusive: [ModeSet]) -> Bool {
  every group in exclusive { shares_at_most_one(modes, group.members) }
}

spec fn shares_at_most_one(modes: [Size], group: [Size]) -> Bool {
  every one in modes {
    every other in modes { one == other or not group.has(one) or not group.has(other) }
  }
}

// The ranking that README.md promises: more modes win, and a tie goes to the later mode.
pub spec fn ModeSet.outranks(self, other: ModeSet) -> Bool {
  if @members.size != other.members.size { return @members.size > other.members.size }
  any mode in @members { breaks_tie(mode, self, other) }
}

// Whether `mode` is the latest that's in just one of the sets, and it's the winner that has it.
spec fn breaks_tie(mode: Size, winner: ModeSet, loser: ModeSet) -> Bool {
  winner.has(mode)
    and not loser.has(mode)
    and every other in loser.members { other < mode or winner.has(other) }
}

// The order that the code uses is that ranking, and it leaves no two sets tied.
pub proof fn order_is_the_ranking(a: ModeSet, b: ModeSet) {
  claim (a > b) == a.outranks(b)
  claim a == b or a.outranks(b) or b.outranks(a)
}

// Of two single modes, the one that's listed later wins.
pub proof fn later_mode_wins(a: ModeSet, b: ModeSet) {
  require a.members.size == 1, b.members.size == 1
  claim (a > b) == (a.members[0] > b.members[0])
}

// A combination wins over each of its parts.
pub proof fn subset_is_weaker(inner: ModeSet, outer: ModeSet) {
  require is_subset(inner.members, outer.members)
  claim inner == outer or inner.members.size < outer.members.size
  claim inner <= outer

  descending_subset(inner.members, outer.members)
}
