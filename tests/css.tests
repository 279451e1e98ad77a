import themesheet { Combination, Mode, Theme, Variable, color, compile, size }
import ./support/outcomes { blocks, override_blocks }

const dark_in_bold = `[data-theme~="dark"]:where([data-theme~="bold"], [data-theme~="bold"] *)`
const bold_in_dark = `[data-theme~="bold"]:where([data-theme~="dark"], [data-theme~="dark"] *)`

fn with_modes(
  take variables: List<Variable>,
  take dark: List<(Text, Text)>,
  take bold: List<(Text, Text)>,
) -> Theme {
  modes: List<Mode> = [
    Mode { name: "dark", overrides: dark },
    Mode { name: "bold", overrides: bold },
  ]
  Theme { variables, modes }
}

fn text_and_ink() -> List<Variable> {
  [color("text", "var(--ink)"), color("ink", "gray"), size("gap", "8px")]
}

test "an empty theme has an empty sheet" { expect compile(Theme { variables: [] }).css() == "" }

test "a mode redeclares the aliases that depend on its overrides, and nothing else" {
  theme = Theme {
    variables: text_and_ink(),
    modes: [Mode { name: "dark", overrides: [("ink", "tan")] }],
  }

  expect compile(theme).css() == """
    :root \{
      --text: var(--ink);
      --ink: gray;
      --gap: 8px;
    }

    [data-theme~="dark"] \{
      --text: var(--ink);
      --ink: tan;
    }

    """
}

test "modes that don't interact get no combined selector" {
  expect override_blocks(with_modes(text_and_ink(), [("text", "tan")], [("gap", "9px")]))
    == [`[data-theme~="dark"] { --text: tan; }`, `[data-theme~="bold"] { --gap: 9px; }`]
}

test "modes that agree get no combined selector" {
  expect override_blocks(with_modes(text_and_ink(), [("gap", "9px")], [("gap", "9px")]))
    == [`[data-theme~="dark"] { --gap: 9px; }`, `[data-theme~="bold"] { --gap: 9px; }`]
}

test "a combined block settles a conflict, and leaves the aliases to the single blocks" {
  expect override_blocks(with_modes(text_and_ink(), [("ink", "tan")], [("ink", "black")]))[2..]
    == ["{dark_in_bold} \{ --ink: black; }"]
}

test "the modes that lose to a later one share its combined block" {
  theme = Theme {
    variables: [color("ink", "#222")],
    modes: [
      Mode { name: "a", overrides: [("ink", "red")] },
      Mode { name: "b", overrides: [("ink", "tan")] },
      Mode { name: "c", overrides: [("ink", "blue")] },
    ],
  }

  expect override_blocks(theme) == [
    `[data-theme~="a"] { --ink: red; }`,
    `[data-theme~="b"] { --ink: tan; }`,
    `[data-theme~="c"] { --ink: blue; }`,
    `[data-theme~="a"]:where([data-theme~="b"], [data-theme~="b"] *) { --ink: tan; }`,
    `:is([data-theme~="a"], [data-theme~="b"]):where([data-theme~="c"], [data-theme~="c"] *) { --ink: blue; }`,
  ]
}

test "a redeclared alias doesn't undo another mode's override of it" {
  expect override_blocks(with_modes(text_and_ink(), [("text", "tan")], [("ink", "black")]))[2..]
    == ["{bold_in_dark} \{ --text: tan; }"]
}

test "an alias that only exists in one mode follows the other mode inside it" {
  variables: List<Variable> = [color("line", "silver"), color("ink", "gray")]
  expect override_blocks(with_modes(variables, [("line", "var(--ink)")], [("ink", "black")])) == [
    `[data-theme~="dark"] { --line: var(--ink); }`,
    `[data-theme~="bold"] { --ink: black; }`,
    "{bold_in_dark} \{ --line: var(--ink); }",
  ]
}

test "an override that repeats the base is only written where it undoes another" {
  expect override_blocks(with_modes(text_and_ink(), [], [("ink", "gray")])).is_empty()
  expect override_blocks(with_modes(text_and_ink(), [("ink", "tan")], [("ink", "gray")])) == [
    `[data-theme~="dark"] { --text: var(--ink); --ink: tan; }`,
    "{bold_in_dark} \{ --text: var(--ink); --ink: gray; }",
    "{dark_in_bold} \{ --ink: gray; }",
  ]
}

test "an alias that's pinned to its old value is declared, for a mode on the root element" {
  expect override_blocks(with_modes(text_and_ink(), [("ink", "tan"), ("text", "gray")], []))
    == [`[data-theme~="dark"] { --text: gray; --ink: tan; }`]
}

test "an alias is written in one way, and a formula as it's given" {
  theme = Theme {
    variables: [
      size("gap", "8px"),
      size("pad", "VAR( --gap )"),
      size("wide", "calc(var(--gap) * 2)"),
    ],
    modes: [
      Mode { name: "same", overrides: [("pad", "var(--gap)"), ("wide", "calc(var( --gap ) * 2)")] },
    ],
  }

  expect blocks(theme)[0].contains("\n  --pad: var(--gap);\n")
  expect override_blocks(theme) == [`[data-theme~="same"] { --wide: calc(var( --gap ) * 2); }`]
  expect compile(theme).changes(["same"]).is_empty()
}

test "modes that override an alias whose target another changes only interact in pairs" {
  var modes =
    List.filled_by(12, at => Mode { name: "brand-{at}", overrides: [("text", "rgb({at} 0 0)")] })
  modes.push(Mode { name: "dark", overrides: [("ink", "tan")] })
  css = compile(Theme { variables: text_and_ink(), modes }).css()
  expect css.lines().all(line => line.count(":where(") <= 1)

  // Each brand has one combined block, which dark and the earlier brands share.
  expect css.count("}") == 1 + 13 + 12
}

test "a mode gets no combined selector for a conflict that only its exclusive rivals could have" {
  names: List<Text> = ["sea", "sky", "dark", "bold"]
  theme = Theme {
    variables: text_and_ink(),
    modes: names.map(name => Mode { name })
      + [Mode { name: "print", overrides: [("text", "black")] }],
    combinations: names[..2].map(brand => Combination {
      modes: [brand, "dark", "bold"],
      overrides: [("ink", "tan")],
    }),
    exclusive: [["sea", "sky", "print"]],
  }

  expect compile(theme).css().count("print") == 1
}
