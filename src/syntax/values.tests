test "an alias is one var() with no fallback" {
  expect alias_target(each("var(--Ink)", "VAR( --Ink )")) == "Ink"
  expect alias_target(each("ink", "var(ink)", "var(--)", "var(--a, red)", "var(--a) var(--b)"))
    is none
}

test "colors are recognized" {
  text = each(
    "#FFF",
    "#11223344",
    "RebeccaPurple",
    "transparent",
    "currentColor",
    "rgb(0 128 255 / 50%)",
    "oklch(70% 0.1 200)",
    "color-mix(in srgb, red 40%, rgb(0 0 0))",
  )
  expect literal_kind(text) == :color
}

test "sizes are recognized" {
  text = each(
    "0",
    "-0.0",
    "4px",
    "-.5rem",
    "+1.25EM",
    "2ex",
    "1e3px",
    "1e-2em",
    "50%",
    "100dvh",
    "clamp(1rem, 2vw + 1px, 2rem)",
    "calc((1px + 2em) * 3)",
  )
  expect literal_kind(text) == :size
}

test "a misspelled value has no kind" {
  text = each(
    "",
    "12",
    "px",
    "4 px",
    "4pxx",
    "1.px",
    "1e",
    "-+1px",
    "infpx",
    "#12",
    "redd",
    "calc()",
    "calc(1px) calc(2px)",
    "url(a.png)",
    "inherit",
  )
  expect literal_kind(text) is none
}

test "a value can't leave its declaration or hide a reference" {
  text = each(
    "red; top: 0",
    "red}",
    "red !important",
    "rgb(0 0 0",
    "calc((1px)",
    "calc(1px /* )",
    "calc(1px))(",
    "calc([1px)",
    "calc(</style>)",
    "calc(var(--gap) * 2)",
    `calc(v\61r(-\-gap))`,
  )
  expect literal_kind(text) is none
}
