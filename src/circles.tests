import ./fixtures { rule, variable }

test "of the sets of modes that close a circle, the weakest is named, wherever it's listed" {
  variables = [
    variable([
      rule([], :literal("red")),
      rule([0, 1], :alias(0)),
      rule([1], :alias(0)),
      rule([0], :alias(0)),
    ]),
  ]

  cycle = Cycle { chain: [0, 0], active: ModeSet.of([0, 1]) }
  expect closing_modes(variables, cycle) == ModeSet.of([0])
}
