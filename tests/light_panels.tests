// The two limits of README.md's advice on light panels, and the way out of each.
import themesheet { Combination, Mode, Theme, color, compile }
import ./support/outcomes { shown }

fn with_light() -> Theme {
  Theme {
    variables: [color("ink", "#222")],
    modes: [
      Mode { name: "dark", overrides: [("ink", "#ddd")] },
      Mode { name: "contrast", overrides: [("ink", "black")] },
      Mode { name: "light", overrides: [("ink", "#222")] },
    ],
    combinations: [Combination { modes: ["dark", "contrast"], overrides: [("ink", "white")] }],
  }
}

test "dark's attribute only works on a light system if light has no query" {
  light_system: List<Text> = ["(prefers-color-scheme: light)"]
  dark_system: List<Text> = ["(prefers-color-scheme: dark)"]
  var theme = with_light()
  theme.modes[0].query = dark_system[0]
  expect shown(theme, "ink", [["dark"]], light_system) == "#ddd"
  expect shown(theme, "ink", [[], ["light"]], dark_system) == "#222"

  theme.modes[2].query = light_system[0]
  expect shown(theme, "ink", [["dark"]], light_system) == "#222"
}

test "a value for dark with contrast wins in a light panel, until light with contrast has one" {
  var theme = with_light()
  expect compile(theme).value("ink", ["dark", "contrast", "light"]) == "white"
  expect shown(theme, "ink", [["dark", "contrast"], ["light"]], []) == "white"

  overrides: List<(Text, Text)> = [("ink", "black")]
  theme.combinations.push(Combination { modes: ["light", "contrast"], overrides })
  expect compile(theme).value("ink", ["dark", "contrast", "light"]) == "black"
  expect shown(theme, "ink", [["dark", "contrast"], ["light"]], []) == "black"
}
