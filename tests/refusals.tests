// Worked examples of refusals: names first, and then values, circles and wrong kinds. Those that
// are just for colors, formulas or queries are with their subjects' tests.
import themesheet { Combination, Mode, Place, Theme, color, compile, size }
import ./support/outcomes { refusal }

fn with_modes(take modes: List<Mode>) -> Theme {
  Theme { variables: [color("ink", "black"), color("paper", "white"), size("gap", "8px")], modes }
}

fn with_dark(take overrides: List<(Text, Text)>) -> Theme {
  with_modes([Mode { name: "dark", overrides }])
}

test "each problem is reported once those that come before it are mended" {
  var theme = Theme {
    variables: [
      size("gap", "red"),
      color("--ink", "#222"),
      size("wide", "calc(var(--z) * 2)"),
      size("z", "0"),
      color("line", "var(--z)"),
      color("loop", "var(--loop)"),
    ],
    modes: [Mode { name: "dark", query: "screen" }],
    exclusive: [["dim"]],
  }

  expect refusal(theme)
    == "dark needs a media query such as (prefers-color-scheme: dark), not \"screen\""
  theme.modes[0].query = none
  expect refusal(theme) == "there is no mode named dim"
  theme.exclusive = []
  expect refusal(theme) == "\"--ink\" can't begin with --, since the sheet adds that"
  theme.variables[1].name = "ink"
  expect refusal(theme) == "--gap needs a size or an alias, not \"red\""
  theme.variables[0].value = "8px"
  expect refusal(theme) == "--loop refers to itself: --loop -> --loop"
  theme.variables[5].value = "red"
  expect refusal(theme) == "--line is a color but refers to a size: --line -> --z"
  theme.variables[4].value = "red"
  expect refusal(theme) == "--wide calculates with a zero that has no unit: --wide -> --z"
  theme.variables[3].value = "0px"
  expect refusal(theme) == "accepted"
}

test "names have to be valid and distinct" {
  expect refusal(Theme { variables: [color("a;b", "red")] })
    == "\"a;b\" isn't a name: use letters, digits, - and _"
  expect compile(with_modes([Mode { name: "very dark" }])) fails :invalid_name("very dark")
  expect refusal(Theme { variables: [color("a", "red"), size("a", "0")] })
    == "there are two variables named a"
  expect refusal(with_modes([Mode { name: "dark" }, Mode { name: "dark" }]))
    == "there are two modes named dark"
}

test "a variable's name can't begin with the two hyphens that the sheet adds" {
  expect refusal(Theme { variables: [color("--ink", "#222")] })
    == "\"--ink\" can't begin with --, since the sheet adds that"
  expect refusal(Theme { variables: [size("--", "4px")] })
    == "\"--\" can't begin with --, since the sheet adds that"

  // The name is the mistake, and not the reference that misses it.
  expect refusal(Theme { variables: [color("text", "var(--ink)"), color("--ink", "#222")] })
    == "\"--ink\" can't begin with --, since the sheet adds that"
}

test "a name that's invalid or repeated is refused as that, even if it begins with two hyphens" {
  expect refusal(Theme { variables: [color("--a b", "red")] })
    == "\"--a b\" isn't a name: use letters, digits, - and _"
  expect refusal(Theme { variables: [color("--a", "red"), color("--a", "tan")] })
    == "there are two variables named --a"
}

test "hyphens are fine elsewhere in a variable's name, and anywhere in a mode's" {
  expect refusal(Theme { variables: [color(each("-ink", "ink--soft", "-"), "red")] }) == "accepted"
  expect refusal(with_modes([Mode { name: "--dark", overrides: [("ink", "tan")] }])) == "accepted"
}

test "combinations and exclusive groups name modes that exist" {
  theme = with_modes([Mode { name: "dark" }, Mode { name: "sepia" }])
  both = Combination { modes: ["dark", "sepia"], overrides: [] }
  expect refusal(Theme { ..theme, exclusive: [["dark", "dim"]] }) == "there is no mode named dim"
  expect compile(Theme { ..theme, modes: [], combinations: [both] }) fails :unknown_mode("dark")
  expect refusal(Theme { ..theme, combinations: [both], exclusive: [["sepia", "dark"]] })
    == "dark + sepia combines modes that are exclusive"
}

test "an override gives one valid value to a variable that exists" {
  expect refusal(with_dark([("inc", "red")])) == "there is no variable named inc"
  expect refusal(with_dark([("ink", "red"), ("ink", "tan")])) == "--ink in dark has two values"
  expect refusal(with_dark([("ink", "4px")]))
    == "--ink in dark needs a color or an alias, not \"4px\""
  expect refusal(with_dark([("gap", "0;top:0")]))
    == "--gap in dark needs a size or an alias, not \"0;top:0\""
  expect refusal(with_dark([("ink", "var(--chalk)")]))
    == "--ink in dark refers to --chalk, which doesn't exist"
}

test "a combination of no modes is the base, and one that repeats a mode is that mode" {
  red: List<(Text, Text)> = [("ink", "red")]
  var theme = Theme { variables: [color("ink", "#222")], modes: [Mode { name: "dark" }] }
  theme.combinations = [Combination { modes: [], overrides: red }]
  expect refusal(theme) == "--ink has two values"

  theme.combinations = [Combination { modes: ["dark", "dark"], overrides: red }]
  theme.exclusive = each([], [[], ["dark", "dark"]])
  expect compile(theme).value("ink", ["dark"]) == "red"

  theme.modes[0].overrides = red
  expect refusal(theme) == "--ink in dark has two values"
}

test "text that could swallow or end a declaration is refused wherever it's given" {
  piece = each(";", "}", "\{", "/*", "(", ")", ")(", "[", "\"", "'", "\\", "</style>", "!important")
  name = "a{piece}b"
  expect compile(Theme { variables: [color(name, "red")] }) fails :invalid_name(_)
  expect compile(with_modes([Mode { name }])) fails :invalid_name(_)

  text = each(
    "1px{piece}",
    "calc(1px {piece})",
    "var(--gap{piece})",
    "calc(var(--gap) {piece})",
    "calc(var(--gap{piece}))",
  )
  two_modes = with_modes([Mode { name: "dark" }, Mode { name: "bold" }])
  both = Combination { modes: ["dark", "bold"], overrides: [("gap", text)] }
  expect compile(Theme { variables: [size("gap", text)] }) fails :invalid_value(_, _, _)
  expect compile(with_dark([("gap", text)])) fails :invalid_value(_, _, _)
  expect compile(Theme { ..two_modes, combinations: [both] }) fails :invalid_value(_, _, _)
}

test "a value can't hold a URL, which a browser would fetch or read past a parenthesis" {
  images = "light-dark(url(//a.example/day.png), URL(//a.example/night.png))"
  expect compile(with_dark([("paper", images)])) fails :invalid_value(_, _, _)
  expect compile(with_dark([("gap", "calc(url(()))")])) fails :invalid_value(_, _, _)
}

test "a call can't pass a color off as a size, or a size as a color" {
  (name, text) = each(
    ("gap", "env(no-such-inset, red)"),
    ("gap", "calc(Canvas)"),
    ("ink", "light-dark(4px, 8px)"),
    ("ink", "color-mix(in srgb, 4px, red)"),
  )
  expect compile(with_dark([(name, text)])) fails :invalid_value(_, _, _)
}

test "a circle is refused with its chain" {
  expect refusal(Theme { variables: [size("a", "var(--a)")] }) == "--a refers to itself: --a -> --a"
  theme = Theme { variables: [size("a", "var(--b)"), size("b", "var(--c)"), size("c", "var(--b)")] }
  expect compile(theme) fails :circular_alias(Place { variable: "b", modes: [] }, ["b", "c", "b"])
}

test "a circle that only a combination closes is refused with just the modes that close it" {
  theme = with_modes([
    Mode { name: "dark", overrides: [("ink", "var(--paper)")] },
    Mode { name: "compact", overrides: [("gap", "4px")] },
    Mode { name: "sepia", overrides: [("paper", "var(--ink)")] },
  ])

  expect refusal(theme) == "--ink in dark + sepia refers to itself: --ink -> --paper -> --ink"
  expect refusal(Theme { ..theme, exclusive: [["dark", "sepia"]] }) == "accepted"

  way_out = Combination { modes: ["dark", "sepia"], overrides: [("paper", "tan")] }
  expect refusal(Theme { ..theme, combinations: [way_out] }) == "accepted"
}

test "a circle isn't blamed on a mode that it can do without" {
  theme = Theme {
    variables: [color("text", "var(--ink)"), color("ink", "black")],
    modes: [
      Mode { name: "dark", overrides: [("text", "white")] },
      Mode { name: "sepia", overrides: [("ink", "var(--text)")] },
    ],
    combinations: [Combination { modes: ["dark", "sepia"], overrides: [("text", "var(--ink)")] }],
  }

  expect refusal(theme) == "--text in sepia refers to itself: --text -> --ink -> --text"
}

test "a reference of the wrong kind is refused with its chain" {
  variables = [color("border", "var(--gap)"), size("gap", "var(--unit)"), size("unit", "4px")]
  expect refusal(Theme { variables })
    == "--border is a color but refers to a size: --border -> --gap -> --unit"
}

test "the chain of a wrong reference in a mode is the one that it has in that mode" {
  expect refusal(with_dark([("gap", "var(--ink)"), ("ink", "var(--paper)")]))
    == "--gap in dark is a size but refers to a color: --gap -> --ink -> --paper"
}
