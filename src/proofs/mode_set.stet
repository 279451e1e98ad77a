part of mode_set

proof fn greater_outranks(a: ModeSet, b: ModeSet) {
  require a > b
  claim a.outranks(b) and not b.outranks(a)

  if a.size == b.size {
    at = first_difference(a.modes, b.modes)
    prove at < a.size and a.modes[at] > b.modes[at]
    prove breaks_tie(a.modes[at], a, b)
  }
}

spec fn first_difference(a: [Size], b: [Size]) -> Int {
  claim 0 <= result <= min(a.size, b.size)
  claim every at in 0..result { a[at] == b[at] }
  claim result == min(a.size, b.size) or a[result] != b[result]

  for at in 0..min(a.size, b.size) {
    if a[at] != b[at] { return at }
  }

  min(a.size, b.size)
}

proof fn descending_subset(inner: [Size], outer: [Size]) {
  require is_descending(inner), is_descending(outer), is_subset(inner, outer)
  decreases outer.size
  claim inner == outer or inner.size < outer.size

  if inner.size > 0 {
    prove outer.has(inner[0])
    if inner[0] == outer[0] {
      descending_subset(inner[1..], outer[1..])
    } else {
      descending_subset(inner, outer[1..])
    }
  }
}

proof fn count_shared(modes: [Size], group: ModeSet) {
  require is_descending(modes)
  claim (modes.count(mode => group.has(mode)) <= 1) == shares_at_most_one(modes, group.modes)
  claim (modes.count(mode => group.has(mode)) == 0) == every mode in modes { not group.has(mode) }

  if modes.size > 0 { count_shared(modes[..modes.size - 1], group) }
}

pub proof fn subset_is_compatible(inner: [Size], outer: [Size], exclusive: [ModeSet]) {
  require is_subset(inner, outer)
  claim if are_compatible(outer, exclusive) { are_compatible(inner, exclusive) }
}
