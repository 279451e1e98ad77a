// Worked examples of formulas. Each starts from one theme, and changes a little of it.
import themesheet { Change, Combination, Mode, Theme, color, compile, size }
import ./support/browser { Nesting }
import ./support/outcomes { refusal }

fn sample() -> Theme {
  Theme {
    variables: [
      size("gap", "8px"),
      size("edge", "1px"),
      size("pad", "var(--gap)"),
      size("wide", "calc(var(--pad) * 2)"),
      size("box", "calc(var(--wide) + var(--edge))"),
      color("brand", "#06c"),
      color("paper", "#fff"),
      color("hover", "color-mix(in srgb, var(--brand) 80%, var(--paper))"),
    ],
    modes: [
      Mode { name: "dark", overrides: [("paper", "#111")] },
      Mode { name: "compact", overrides: [("gap", "4px")] },
      Mode { name: "contrast", overrides: [("edge", "2px")] },
    ],
  }
}

fn Theme.with_base(take self, name: Str, value: Str) -> Theme {
  for edit variable in @variables {
    if variable.name == name { variable.value = value }
  }

  self
}

// A mode that the theme lacks is added last.
fn Theme.with_override(take self, mode_name: Str, name: Str, value: Str) -> Theme {
  if not @modes.any(mode => mode.name == mode_name) { @modes.push(Mode { name: mode_name }) }
  for edit mode in @modes {
    if mode.name != mode_name { continue }
    mode.overrides.retain(override => override.0 != name)
    mode.overrides.push((name, value))
  }

  self
}

// Returns the names that each block after the base declares.
fn declared_names(theme: Theme) -> List<Text> {
  blocks = browser.parse(compile(theme).css())
  blocks[1..].map(block => block.declarations.map(declaration => declaration.0).join(" "))
}

// Checks a lookup, and the sheet with the two modes on one element and nested either way.
fn expect_box(theme: Theme, one: Str, other: Str, expected: Str) {
  sheet = compile(theme)
  expect sheet.value("box", [one, other]) == expected
  paths: List<Nesting> = [[[one, other]], [[], [one, other]], [[one], [other]], [[other], [one]]]
  for path in paths {
    expect browser.style(browser.parse(sheet.css()), path)["box"].computed == expected
  }
}

test "modes that change different inputs each redeclare a formula, with no combined selector" {
  css = compile(sample()).css()
  expect declared_names(sample()) == ["paper hover", "gap pad wide box", "edge box"]
  expect not css.contains(":is(") and not css.contains(":where(")
  expect css.ends_with(
    "[data-theme~=\"contrast\"] \{\n  --edge: 2px;\n  --box: calc(var(--wide) + var(--edge));\n}\n"
  )
}

test "a lookup replaces each reference, and does no arithmetic" {
  sheet = compile(sample())
  expect sheet.value("box") == "calc(calc(8px * 2) + 1px)"
  expect sheet.value("hover", ["dark"]) == "color-mix(in srgb, #06c 80%, #111)"
  expect_box(sample(), "compact", "contrast", "calc(calc(4px * 2) + 2px)")
}

test "a formula whose inputs change is a change through an alias" {
  changes = compile(sample()).changes(["compact"])
  expect changes.map(change => change.name) == ["gap", "pad", "wide", "box"]
  expect changes.map(change => change.is_through_alias) == [false, true, true, true]
  expect changes[2] == Change {
    name: "wide",
    base: "calc(8px * 2)",
    value: "calc(4px * 2)",
    is_through_alias: true,
  }
}

test "a mode can give a formula, which the sheet spells as it's given" {
  theme = sample().with_override("touch", "wide", " max(44px, VAR( --gap ))\n")
  expect compile(theme).css().contains("  --wide: max(44px, VAR( --gap ));\n")
  expect_box(theme, "compact", "touch", "calc(max(44px, 4px) + 1px)")
}

test "a mode can replace a formula with a plain value" {
  expect_box(
    sample().with_override("touch", "wide", "44px"),
    "compact",
    "touch",
    "calc(44px + 1px)",
  )
}

test "a formula isn't redeclared for an input that's only written another way" {
  theme = sample().with_override("touch", "wide", each("calc(8px * 2)", "calc(var(--gap) * 2)"))
  expect declared_names(theme)[3] == "wide"
  expect compile(theme).changes(["touch"]).is_empty()
}

test "a formula that's pinned to its base result hides a change of its inputs" {
  theme = sample().with_override("touch", "wide", "calc(8px * 2)")
  expect_box(theme, "compact", "touch", "calc(calc(8px * 2) + 1px)")
}

test "a mode can't work a variable out from itself" {
  expect refusal(sample().with_override("compact", "gap", "calc(var(--gap) / 2)"))
    == "--gap in compact refers to itself: --gap -> --gap"
}

test "a circle through formulas is refused if a declared combination has it" {
  theme = sample()
    .with_override("compact", "gap", "calc(var(--edge) * 4)")
    .with_override("contrast", "edge", "calc(var(--wide) / 8)")
  expect refusal(theme)
    == "--gap in compact + contrast refers to itself: --gap -> --edge -> --wide -> --pad -> --gap"
  expect refusal(Theme { ..theme, exclusive: [["compact", "contrast"]] }) == "accepted"
}

test "a formula's wrong reference is refused with the chain to a value or a formula" {
  mix = "color-mix(in srgb, var(--brand) var(--pad), white)"
  expect refusal(sample().with_override("dark", "hover", mix))
    == "--hover in dark is a color but refers to a size: --hover -> --pad -> --gap"
  text = each("calc(var(--gap) + var(--hover))", "min(var(--hover), var(--brand))")
  expect refusal(sample().with_base("wide", text))
    == "--wide is a size but refers to a color: --wide -> --hover"
}

test "a formula's references have to exist" {
  expect refusal(sample().with_base("wide", "calc(var(--Gap) * 2)"))
    == "--wide refers to --Gap, which doesn't exist"
}

test "an invalid formula is refused as that, even if its reference doesn't exist" {
  expect refusal(Theme { variables: [size("wide", "calc(-var(--gone))")] })
    == "--wide needs a size or an alias, not \"calc(-var(--gone))\""
  expect refusal(Theme { variables: [size("wide", "calc(-1 * var(--gone))")] })
    == "--wide refers to --gone, which doesn't exist"
}

test "a size's formula is accepted, and any other use of a reference is an invalid value" {
  accepted = each(
    "env(safe-area-inset-top, var(--gap))",
    "calc((var(--gap) + 1px) / 2)",
    "clamp(var(--edge),2vw,calc(3*var(--gap)))",
  )
  expect refusal(sample().with_base("wide", accepted)) == "accepted"

  text = each(
    "calc(-var(--gap))",
    "calc(var(--gap)px)",
    "calc(var(--gap, 1px) * 2)",
    "calc(var(--gap) + red)",
    "env(var(--gap))",
    "var(--gap) * 2",
    "calc(var(--gap));",
    "light-dark(var(--gap), var(--gap))",
  )
  expect refusal(sample().with_base("wide", text))
    == "--wide needs a size or an alias, not \"{text}\""
}

test "a color's formula is accepted, but not with a reference in a channel" {
  accepted = "light-dark(var(--brand), color-mix(in srgb, var(--brand), white))"
  expect refusal(sample().with_base("hover", accepted)) == "accepted"

  text = each(
    "rgb(var(--brand))",
    "light-dark(rgb(from var(--brand) r g b), white)",
    "calc(var(--brand))",
  )
  expect compile(sample().with_base("hover", text)) fails :invalid_value(_, :color, _)
}

test "a formula can't be given a zero without a unit, however that's spelled" {
  zero = each("0", "-0.0", "+0", "00", ".0", "0e5", "0E-5", "1e-999", " 0 ")
  expect refusal(sample().with_override("compact", "gap", zero))
    == "--wide in compact calculates with a zero that has no unit: --wide -> --pad -> --gap"
  expect refusal(sample().with_base("edge", zero))
    == "--box calculates with a zero that has no unit: --box -> --edge"
}

test "a zero is fine if it has a unit, or if no formula reaches it" {
  zero = each("0px", "0%", "0e0Q", "calc(0px)")
  expect refusal(sample().with_override("compact", "gap", zero)) == "accepted"

  theme = sample().with_override("compact", "gap", "0").with_override("compact", "wide", "2px")
  expect refusal(theme) == "accepted"
  expect compile(theme).value("pad", ["compact"]) == "0"
}

test "a zero that only a combination gives is refused for that combination" {
  both = Combination { modes: ["dark", "contrast"], overrides: [("edge", "0")] }
  expect refusal(Theme { ..sample(), combinations: [both] })
    == "--box in dark + contrast calculates with a zero that has no unit: --box -> --edge"
}

test "a zero and a formula from two modes meet, unless those are exclusive" {
  theme = sample()
    .with_override("compact", "gap", "0")
    .with_override("compact", "wide", "2px")
    .with_override("touch", "wide", "env(inset, var(--gap))")
  expect refusal(theme)
    == "--wide in compact + touch calculates with a zero that has no unit: --wide -> --gap"
  expect refusal(Theme { ..theme, exclusive: [["compact", "touch"]] }) == "accepted"
}

test "a zero is blamed on the fewest modes, even if an earlier variable has one with more" {
  both = Combination { modes: ["dark", "contrast"], overrides: [("gap", "0")] }
  theme = Theme { ..sample().with_override("contrast", "edge", "0"), combinations: [both] }
  expect refusal(theme)
    == "--box in contrast calculates with a zero that has no unit: --box -> --edge"
}

test "zeros are ranked by their modes, then by their variables, and then from the left" {
  theme = Theme {
    variables: [
      size("x", "1px"),
      size("y", "1px"),
      size("sum", "calc(var(--y) + var(--x))"),
      size("twice", "calc(var(--x) * 2)"),
    ],
  }

  expect refusal(theme.with_override("flat", "x", "0").with_override("flat", "y", "0"))
    == "--sum in flat calculates with a zero that has no unit: --sum -> --y"
  expect refusal(theme.with_override("one", "x", "0").with_override("two", "y", "0"))
    == "--sum in one calculates with a zero that has no unit: --sum -> --x"
}
