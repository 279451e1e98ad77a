// Modes that come on by a media query.
import themesheet { Change, Combination, Mode, Theme, color, compile, size }
import ./support/browser { Nesting }
import ./support/outcomes { blocks, override_blocks, refusal, shown }

const prefers_dark = "(prefers-color-scheme: dark)"
const narrow = "(max-width: 37.5em)"
const more_contrast = "(prefers-contrast: more)"

fn sample(take dark: Text? = prefers_dark, take compact: Text? = none) -> Theme {
  Theme {
    variables: [
      color("ink", "#222"),
      color("text", "var(--ink)"),
      size("gap", "8px"),
      size("wide", "calc(var(--gap) * 2)"),
    ],
    modes: [
      Mode { name: "dark", overrides: [("ink", "#ddd")], query: dark },
      Mode { name: "compact", overrides: [("gap", "4px")], query: compact },
    ],
  }
}

const dark_block = """
  @media (prefers-color-scheme: dark) \{
    :root \{
      --ink: #ddd;
      --text: var(--ink);
    }
  }
  """

test "a query adds one block, after its mode's own" {
  var expected = blocks(sample(dark: none))
  expect expected.size == 3
  expected.insert(2, dark_block)
  expect blocks(sample()) == expected
}

test "a mode is on for every element while its query matches" {
  path: Nesting = List.filled(each(1..4), [])
  expect shown(sample(), "text", path, [prefers_dark]) == "#ddd"
  expect shown(sample(), "text", path, []) == "#222"
}

test "the attribute switches a mode on whether or not its query matches" {
  matching: List<Text> = each([], [prefers_dark])
  expect shown(sample(), "text", [[], ["dark"]], matching) == "#ddd"
}

test "modes that don't interact each follow their own query, with no combined block" {
  theme = sample(compact: narrow)
  expect blocks(theme)
    == blocks(sample()) + [
      """
        @media (max-width: 37.5em) \{
          :root \{
            --gap: 4px;
            --wide: calc(var(--gap) * 2);
          }
        }
        """,
    ]

  expect shown(theme, "text", [[], []], [prefers_dark, narrow]) == "#ddd"
  expect shown(theme, "wide", [[], []], [prefers_dark, narrow]) == "calc(4px * 2)"
  expect shown(theme, "text", [[], []], [narrow]) == "#222"
  expect shown(theme, "wide", [[], []], [narrow]) == "calc(4px * 2)"
}

test "the sheet writes a query with just one space" {
  expect compile(sample(compact: " ( pointer :coarse ) "))
    .css()
    .contains("\n@media (pointer: coarse) \{\n")
}

test "a mode that changes nothing gets no block for its query" {
  var theme = sample()
  theme.modes.push(Mode { name: "touch", query: "(hover: none)" })
  expect blocks(theme) == blocks(sample())
}

fn with_contrast(take query: Text?, take both: List<(Text, Text)> = []) -> Theme {
  var theme = sample()
  theme.modes.push(Mode { name: "contrast", overrides: [("ink", "black")], query })
  theme.combinations.push(Combination { modes: ["dark", "contrast"], overrides: both })
  theme
}

test "the later mode or the pair's own value wins, however each of the two comes on" {
  (path, matching): (Nesting, List<Text>) = each(
    ([[]], [prefers_dark, more_contrast]),
    ([["contrast"]], [prefers_dark]),
    ([[], ["contrast"]], [prefers_dark]),
    ([["dark"]], [more_contrast]),
    ([[], ["dark"]], [more_contrast]),
    ([[], ["dark"]], [prefers_dark, more_contrast]),
  )
  expect shown(with_contrast(more_contrast), "text", path, matching) == "black"
  expect shown(with_contrast(more_contrast, [("ink", "white")]), "text", path, matching) == "white"
}

test "a conflict only needs a combined block where the earlier mode is a panel's" {
  combined =
    blocks(with_contrast(more_contrast)).filter(block => block.contains("--ink: black;\n  }"))
  expect combined == [
    """
      @media (prefers-contrast: more) \{
        [data-theme~="dark"] \{
          --ink: black;
        }
      }
      """,
  ]
}

test "a query's redeclared alias doesn't undo another query's override of it" {
  var theme = with_contrast(more_contrast)
  theme.modes[0].overrides = [("text", "tan")]
  expect shown(theme, "text", [[]], [prefers_dark, more_contrast]) == "tan"
}

test "a query's redeclared alias doesn't undo an override by the root's attribute" {
  theme = Theme {
    variables: [color("ink", "#222"), color("text", "var(--ink)")],
    modes: [
      Mode { name: "print", overrides: [("text", "gray")] },
      Mode { name: "dark", overrides: [("ink", "#ddd")], query: prefers_dark },
    ],
  }

  expect blocks(theme).size == 6
  expect override_blocks(theme).last_items(2) == [
    `[data-theme~="dark"]:where([data-theme~="print"], [data-theme~="print"] *) { --text: gray; }`,
    `@media (prefers-color-scheme: dark) { :root:where([data-theme~="print"]) { --text: gray; } }`,
  ]
}

test "a block that needs two queries names both, unless they're the same" {
  (query, condition) = each(
    (more_contrast, "{prefers_dark} and {more_contrast}"),
    ("(prefers-color-scheme:dark)", prefers_dark),
  )
  expect blocks(with_contrast(query, [("ink", "white")])).last()
    == "@media {condition} \{\n  :root \{\n    --ink: white;\n  }\n}"
}

test "values and changes are for just the modes that are named" {
  sheet = compile(sample())
  expect sheet.value("text") == "#222" and sheet.value("text", ["dark"]) == "#ddd"
  expect sheet.changes([]).is_empty()
  expect sheet.changes(["dark"]) == [
    Change { name: "ink", base: "#222", value: "#ddd", is_through_alias: false },
    Change { name: "text", base: "#222", value: "#ddd", is_through_alias: true },
  ]
}

test "anything but one feature and its value is refused" {
  text = each(
    "screen",
    " screen ",
    "prefers-color-scheme: dark",
    "(forced-colors)",
    "(width <= 600px)",
    "(pointer: )",
    "(pointer: coarse) and (hover: none)",
    "(a: b) \{} body \{ color: red }",
    "",
  )
  expect refusal(sample(dark: text))
    == "dark needs a media query such as (prefers-color-scheme: dark), not \"{text}\""
}

test "a query is checked even if its mode changes nothing" {
  expect compile(Theme {
    variables: [],
    modes: [Mode { name: "idle", query: "print" }],
  }) fails :invalid_query("idle", "print")
}

test "a mode that has a query can't be exclusive" {
  var theme = sample()
  theme.modes.push(Mode { name: "roomy", overrides: [("gap", "12px")] })
  expect refusal(Theme { ..theme, exclusive: [["compact", "roomy"]] }) == "accepted"

  exclusive: List<List<Text>> =
    each([["roomy", "dark"]], [["dark"]], [["compact", "roomy"], ["dark", "compact"]])
  expect refusal(Theme { ..theme, exclusive }) == "dark has a media query, so it can't be exclusive"
}

test "of two exclusive modes with queries, the one that the theme lists first is reported" {
  theme = Theme { ..sample(compact: "(hover: none)"), exclusive: [["compact", "dark"]] }
  expect compile(theme) fails :exclusive_query("dark")
}
