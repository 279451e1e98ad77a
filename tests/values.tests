import themesheet { Change, Combination, Mode, Theme, color, compile, size }

fn sample() -> Theme {
  Theme {
    variables: [color("text", "var(--ink)"), color("ink", " #222 "), size("gap", "8px")],
    modes: [
      Mode { name: "dark", overrides: [("ink", "#ddd")] },
      Mode { name: "sepia", overrides: [("ink", "#432")] },
      Mode { name: "compact", overrides: [("gap", "4px")] },
      Mode { name: "contrast", overrides: [("ink", "black")] },
    ],
    combinations: [Combination { modes: ["contrast", "dark"], overrides: [("ink", "white")] }],
    exclusive: [["dark", "sepia"]],
  }
}

test "an alias follows its target into each mode" {
  sheet = compile(sample())
  expect sheet.value("text") == "#222"
  expect sheet.value("text", ["dark"]) == "#ddd"
  expect sheet.value("text", ["compact"]) == "#222"
  expect sheet.value("gap", ["compact", "dark", "compact"]) == "4px"
}

test "the later mode wins, unless the combination has its own value" {
  sheet = compile(sample())
  expect sheet.value("text", ["contrast", "sepia"]) == "black"
  expect sheet.value("text", ["sepia", "contrast"]) == "black"
  expect sheet.value("text", ["dark", "compact", "contrast"]) == "white"
}

test "a lookup is refused if the theme doesn't cover it" {
  sheet = compile(sample())
  expect sheet.value("txet") fails :unknown_variable("txet")
  expect sheet.value("text", ["Dark"]) fails :unknown_mode("Dark")
  expect sheet.value("text", ["sepia", "dark"]) fails :undeclared_combination(["dark", "sepia"])
}

test "a combination's changes include those that come only through an alias" {
  sheet = compile(sample())
  expect sheet.changes([]).is_empty()
  expect sheet.changes(["dark", "contrast"]) == [
    Change { name: "text", base: "#222", value: "white", is_through_alias: true },
    Change { name: "ink", base: "#222", value: "white", is_through_alias: false },
  ]
  expect sheet.changes(["dark", "sepia"]) fails :undeclared_combination(["dark", "sepia"])
}
