import ./fixtures { rule, variable }

test "a mode can matter only once another has redirected an alias" {
  variables = [
    variable([rule([], :literal("gray")), rule([0], :alias(1))]),
    variable([rule([], :literal("red")), rule([1], :literal("blue"))]),
    variable([rule([], :literal("tan")), rule([2], :literal("teal"))]),
  ]

  expect causes_of(variables, 0, [])
    == Set.of([ModeSet.empty(), ModeSet.of([0]), ModeSet.of([0, 1])])
}

test "modes that replace each other's value don't multiply" {
  var rules = List.filled_by(70, mode => rule([mode], :literal("{mode}")))
  rules.push(rule([], :literal("base")))
  expect causes_of([variable(rules)], 0, []).size == 71
}

test "a circle that takes two modes is found, unless they're exclusive" {
  variables = [
    variable([rule([], :literal("red")), rule([0], :alias(1))]),
    variable([rule([], :literal("blue")), rule([1], :alias(0))]),
  ]

  expect causes_of(variables, 0, []) fails Cycle { chain: [0, 1, 0], .. }
  expect causes_of(variables, 0, [ModeSet.of([0, 1])]).size == 2
}

test "a mode isn't a cause together with one that hides it" {
  variables = [
    variable([rule([], :literal("gray")), rule([0], :alias(1)), rule([0, 1], :literal("tan"))]),
    variable([rule([], :literal("red")), rule([1, 2], :literal("blue"))]),
  ]

  expect causes_of(variables, 0, [])
    == Set.of([ModeSet.empty(), ModeSet.of([0]), ModeSet.of([0, 1])])
}
