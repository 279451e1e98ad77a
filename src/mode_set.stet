// Sets of modes. A mode is known by its position in the theme.

// Sets are ordered by precedence: a larger set is stronger, and then the one with the later mode.
// That relies on the order of the fields, and on `modes` being kept with the latest first.
pub type ModeSet { size: Size, pub readonly modes: List<Size> }

pub ModeSet is Ordered

pub fn ModeSet.of(modes: [Size]) -> ModeSet {
  var sorted = modes.sorted()
  sorted.dedup()
  sorted.reverse()
  ModeSet { size: sorted.size, modes: sorted }
}

pub fn ModeSet.empty() -> ModeSet { ModeSet { size: 0, modes: [] } }

pub fn ModeSet.is_empty(self) -> Bool { @modes.is_empty() }

pub fn ModeSet.has(self, mode: Size) -> Bool { @modes.has(mode) }

pub fn ModeSet.has_all(self, other: ModeSet) -> Bool {
  claim result == every mode in other.modes { @has(mode) }

  other.modes.all(mode => @has(mode))
}

pub fn ModeSet.union(self, other: ModeSet) -> ModeSet { ModeSet.of(@modes + other.modes) }

pub fn ModeSet.without(self, mode: Size) -> ModeSet {
  ModeSet.of(@modes.filter(other => other != mode))
}

// Whether the set has at most one mode from each of the exclusive groups.
pub fn ModeSet.is_declared(self, exclusive: [ModeSet]) -> Bool {
  exclusive.all(group => @modes.count(mode => group.has(mode)) <= 1)
}
