import ./fixtures { rule, variable }

test "the strongest rule that applies wins, wherever it's listed" {
  ink = variable([
    rule([], :literal("base")),
    rule([0, 1], :literal("both")),
    rule([2], :literal("third")),
    rule([0], :literal("first")),
  ])

  expect ink.rule_in(ModeSet.of([1])).value == :literal("base")
  expect ink.rule_in(ModeSet.of([0])).value == :literal("first")
  expect ink.rule_in(ModeSet.of([0, 2])).value == :literal("third")
  expect ink.rule_in(ModeSet.of([0, 1, 2])).value == :literal("both")
}

test "an alias follows its target's override" {
  variables = [
    variable([rule([], :alias(2))]),
    variable([rule([], :literal("red")), rule([0], :literal("blue"))]),
    variable([rule([], :alias(1))]),
  ]

  expect follow_aliases(variables, 0, each(ModeSet.empty(), ModeSet.of([0]))) == [0, 2, 1]
  expect resolve(variables, 0, ModeSet.empty()) == "red"
  expect resolve(variables, 0, ModeSet.of([0])) == "blue"
}

test "a cycle leaves out the aliases that only lead to it" {
  variables = [1, 2, 1, 3].map(target => variable([rule([], :alias(target))]))
  expect check_circles(variables, 0, ModeSet.empty()) fails Cycle { chain: [1, 2, 1], .. }
  expect check_circles(variables, 3, ModeSet.empty()) fails Cycle { chain: [3, 3], .. }
}
