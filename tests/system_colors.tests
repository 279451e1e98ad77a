import themesheet { Change, Combination, Mode, Theme, color, compile, size }
import ./support/browser
import ./support/drawn_colors { system_colors }
import ./support/outcomes { refusal }

fn with_ink(ink: Str) -> Theme {
  Theme {
    variables: [
      color("paper", "#fff"),
      color("ink", ink),
      color("text", "var(--ink)"),
      size("gap", "8px"),
    ],
  }
}

fn with_contrast(take overrides: List<(Text, Text)>) -> Theme {
  Theme { ..with_ink("#222"), modes: [Mode { name: "contrast", overrides }] }
}

test "a mode can use system colors, and aliases follow them" {
  sheet = compile(with_contrast([("paper", "Canvas"), ("ink", "CanvasText")]))
  expect sheet.css() == """
    :root \{
      --paper: #fff;
      --ink: #222;
      --text: var(--ink);
      --gap: 8px;
    }

    [data-theme~="contrast"] \{
      --paper: Canvas;
      --ink: CanvasText;
      --text: var(--ink);
    }

    """
  expect sheet.value("text", ["contrast"]) == "CanvasText"
  expect sheet.changes(["contrast"]) == [
    Change { name: "paper", base: "#fff", value: "Canvas", is_through_alias: false },
    Change { name: "ink", base: "#222", value: "CanvasText", is_through_alias: false },
    Change { name: "text", base: "#222", value: "CanvasText", is_through_alias: true },
  ]
}

test "a combination's system color applies however its modes are nested" {
  theme = Theme {
    ..with_ink("#222"),
    modes: [
      Mode { name: "dark", overrides: [("ink", "#ddd")] },
      Mode { name: "contrast", overrides: [("ink", "black")] },
    ],
    combinations: [
      Combination { modes: ["dark", "contrast"], overrides: [("ink", "HighlightText")] },
    ],
  }

  rules = browser.parse(compile(theme).css())
  expect browser.style(rules, [["contrast"], ["dark"]]).get("text")?.computed == "HighlightText"
  expect browser.style(rules, [["dark"], ["contrast"]]).get("text")?.computed == "HighlightText"
  expect browser.style(rules, [["dark", "contrast"]]).get("text")?.computed == "HighlightText"
  expect browser.style(rules, [["contrast"]]).get("text")?.computed == "black"
}

test "a system color keeps its spelling" {
  name = each(system_colors)
  spelling = each(name, name.lower_ascii(), name.upper_ascii())
  expect compile(with_ink(spelling)).value("text") == spelling
}

test "a system color loses the spaces around it" {
  expect compile(with_ink(" linktext ")).value("text") == "linktext"
}

test "system colors are compared as they're written" {
  modes: List<Mode> = [
    Mode { name: "same", overrides: [("ink", " Mark ")] },
    Mode { name: "lower", overrides: [("ink", "mark")] },
  ]
  sheet = compile(Theme { ..with_ink("Mark"), modes })
  expect sheet.changes(["same"]).is_empty()
  expect sheet.changes(["lower"]).map(change => change.name) == ["ink", "text"]
}

test "a system color isn't a size, even through an alias" {
  expect refusal(with_contrast([("gap", "Canvas")]))
    == "--gap in contrast needs a size or an alias, not \"Canvas\""
  expect refusal(with_contrast([("ink", "CanvasText"), ("gap", "var(--text)")]))
    == "--gap in contrast is a size but refers to a color: --gap -> --text -> --ink"
}

test "a misspelled or deprecated system color is refused, as is a calculated channel" {
  text =
    each("CanvasTxt", "Canvas Text", "Canvas;", "Canvas()", "WindowText", "rgb(calc(10 + 5) 0 0)")
  expect refusal(with_ink(text)) == "--ink needs a color or an alias, not \"{text}\""
}
