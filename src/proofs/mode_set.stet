part of mode_set

proof fn descending_subset(inner: [Size], outer: [Size]) {
  require is_descending(inner), is_descending(outer), is_subset(inner, outer)
  decreases outer.size
  claim inner == outer or inner.size < outer.size

  if inner.size > 0 {
    if inner[0] == outer[0] {
      descending_subset(inner[1..], outer[1..])
    } else {
      descending_subset(inner, outer[1..])
    }
  }
}

pub proof fn subset_is_compatible(inner: [Size], outer: [Size], exclusive: [ModeSet]) {
  require is_subset(inner, outer)
  claim if are_compatible(outer, exclusive) { are_compatible(inner, exclusive) }
}
