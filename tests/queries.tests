// Modes that come on by a media query.
import themesheet { Change, Mode, Theme, color, compile, size }
import ./refusals { refusal }

const prefers_dark = "(prefers-color-scheme: dark)"

fn sample(take dark: Text? = prefers_dark, take compact: Text? = none) -> Theme {
  Theme {
    variables: [
      color("ink", "#222"),
      color("text", "var(--ink)"),
      size("gap", "8px"),
      size("wide", "calc(var(--gap) * 2)"),
    ],
    modes: [
      Mode { name: "dark", overrides: [("ink", "#ddd")], query: dark },
      Mode { name: "compact", overrides: [("gap", "4px")], query: compact },
    ],
  }
}

test "values and changes are for just the modes that are named" {
  sheet = compile(sample())
  expect sheet.value("text") == "#222" and sheet.value("text", ["dark"]) == "#ddd"
  expect sheet.changes([]).is_empty()
  expect sheet.changes(["dark"]) == [
    Change { name: "ink", base: "#222", value: "#ddd", is_through_alias: false },
    Change { name: "text", base: "#222", value: "#ddd", is_through_alias: true },
  ]
}

test "anything but one feature and its value is refused" {
  text = each(
    "screen",
    " screen ",
    "prefers-color-scheme: dark",
    "(forced-colors)",
    "(width <= 600px)",
    "(pointer: )",
    "(pointer: coarse) and (hover: none)",
    "(a: b) \{} body \{ color: red }",
    "",
  )
  expect refusal(sample(dark: text))
    == "dark needs a media query such as (prefers-color-scheme: dark), not \"{text}\""
}

test "a query is checked even if its mode changes nothing" {
  expect compile(Theme {
    variables: [],
    modes: [Mode { name: "idle", query: "print" }],
  }) fails :invalid_query("idle", "print")
}

test "a mode that has a query can't be exclusive" {
  var theme = sample()
  theme.modes.push(Mode { name: "roomy", overrides: [("gap", "12px")] })
  expect refusal(Theme { ..theme, exclusive: [["compact", "roomy"]] }) == "accepted"

  exclusive: List<List<Text>> =
    each([["roomy", "dark"]], [["dark"]], [["compact", "roomy"], ["dark", "compact"]])
  expect refusal(Theme { ..theme, exclusive }) == "dark has a media query, so it can't be exclusive"
}

test "of two exclusive modes with queries, the one that the theme lists first is reported" {
  theme = Theme { ..sample(compact: "(hover: none)"), exclusive: [["compact", "dark"]] }
  expect compile(theme) fails :exclusive_query("dark")
}
