part of meaning

// A depth that's enough gives the same text as any greater one.
pub proof fn depth_is_ignored(
  variables: [LoadedVariable],
  id: VariableId,
  active: [Size],
  depth: Int,
  more: Int,
) {
  require ends_within(variables, id, active, depth), depth <= more
  decreases max(depth, 0)
  claim ends_within(variables, id, active, more)
  claim text_within(variables, id, active, more) == text_within(variables, id, active, depth)

  targets = targets_in(variables, id, active)
  prove every target in targets {
    ends_within(variables, target, active, more - 1)
      and text_within(variables, target, active, more - 1)
        == text_within(variables, target, active, depth - 1)
  } by {
    depth_is_ignored(variables, target, active, depth - 1, more - 1)
  }
}

pub proof fn only_definitions_matter(
  variables: [LoadedVariable],
  active: [Size],
  others: [LoadedVariable],
  modes: [Size],
  id: VariableId,
  depth: Int,
) {
  require every each: VariableId {
    definition(variables, each, active) == definition(others, each, modes)
  }

  decreases max(depth, 0)
  claim ends_within(variables, id, active, depth) == ends_within(others, id, modes, depth)
  claim text_within(variables, id, active, depth) == text_within(others, id, modes, depth)

  if depth <= 0 { return }
  targets = targets_in(variables, id, active)
  prove every target in targets {
    ends_within(variables, target, active, depth - 1)
        == ends_within(others, target, modes, depth - 1)
      and text_within(variables, target, active, depth - 1)
        == text_within(others, target, modes, depth - 1)
  } by {
    only_definitions_matter(variables, active, others, modes, target, depth - 1)
  }
}

pub proof fn fills_to_first_hole(template: [u8], texts: [List<u8>], end: Int) {
  require 0 <= end <= template.size, every at in 0..end { template[at] != hole }
  decreases end
  claim filled(template, texts) == template[..end] + filled(template[end..], texts)

  if end > 0 { fills_to_first_hole(template[1..], texts, end - 1) }
}
