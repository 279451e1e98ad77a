// Themes with many modes that conflict, where only some pairs have a value of their own.
import random { Rng }
import themesheet { Combination, Mode, Theme, color, compile }
import ./support/browser { Nesting }
import ./support/drawn { with_queries }
import ./support/intent { declared_combinations }
import ./support/outcomes { expect_declarations_are_needed, is_as_intended }

// Every brand has a value with dark, and every other one has a value with contrast.
fn brands(colors: Int = 1) -> Theme {
  var theme = Theme { variables: [] }
  for at in 0..colors {
    theme.variables += [color("ink{at}", "#222"), color("text{at}", "var(--ink{at})")]
  }

  theme.modes.push(Mode { name: "dark", overrides: inks(colors, "#ddd") })
  theme.modes.push(Mode { name: "contrast", overrides: inks(colors, "black") })
  for brand in 0..30 {
    name = "b{brand}"
    theme.modes.push(Mode { name, overrides: inks(colors, "rgb({brand} 0 1)") })
    add_pair(edit theme, name, "dark", inks(colors, "rgb({brand} 0 2)"))
    if brand % 2 == 0 {
      add_pair(edit theme, name, "contrast", inks(colors, "rgb({brand} 0 3)"))
    }
  }

  theme
}

fn inks(colors: Int, value: Str) -> List<(Text, Text)> {
  List.filled_by(colors, at => ("ink{at}", copy value))
}

fn add_pair(edit theme: Theme, one: Str, other: Str, take overrides: List<(Text, Text)>) {
  theme.combinations.push(Combination { modes: [one, other], overrides })
}

test "thirty brands, some with their own contrast, get a small sheet" {
  (colors, limit) = each((1, 1_000_000), (20, 2_000_000))
  css = compile(brands(colors)).css()
  expect css.size < limit

  rules = browser.parse(css)
  cases: List<(Nesting, Text)> = [
    ([["b7", "contrast"]], "rgb(7 0 1)"),
    ([["b7", "contrast"], ["b4"]], "rgb(4 0 3)"),
    ([["b7", "contrast"], ["b4"], ["dark"]], "rgb(7 0 2)"),
    ([["b7"], ["b4"]], "rgb(7 0 1)"),
  ]

  for (path, value) in cases {
    style = browser.style(rules, path)
    for at in 0..colors { expect style["text{at}"].computed == value }
  }
}

test "so do those brands when dark and contrast have queries" {
  queries: List<Text> = ["(prefers-color-scheme: dark)", "(prefers-contrast: more)"]
  var theme = brands()
  for at, query in queries { theme.modes[at].query = query }
  css = compile(theme).css()
  expect css.size < 1_000_000

  rules = browser.parse(css)
  expect browser.style(rules, [["b4"]], queries[..1])["text0"].computed == "rgb(4 0 2)"
  expect browser.style(rules, [["b4"], ["contrast"]], queries[..1])["text0"].computed
    == "rgb(4 0 3)"
  expect browser.style(rules, [[]], queries)["text0"].computed == "black"
}

test "twenty modes with values for a third of their pairs get a small sheet" {
  var theme = Theme { variables: [color("ink0", "#222")] }
  for later in 0..20 {
    theme.modes.push(Mode { name: "m{later}", overrides: inks(1, "rgb({later} 0 0)") })
    for earlier in 0..later {
      if (earlier + later) % 3 != 0 { continue }
      add_pair(edit theme, "m{earlier}", "m{later}", inks(1, "rgb({earlier} {later} 1)"))
    }
  }

  css = compile(theme).css()
  expect css.size < 1_000_000

  rules = browser.parse(css)
  cases: List<(List<Text>, Text)> = [
    (["m1", "m4"], "rgb(4 0 0)"),
    (["m1", "m2", "m5"], "rgb(1 5 1)"),
    (["m1", "m2", "m19"], "rgb(2 19 1)"),
  ]

  for (modes, value) in cases {
    // Each of up to three modes goes on each of three levels.
    for levels in 0..27 {
      var path: Nesting = [[], [], []]
      for at, mode in modes { path[levels / 3.pow(at) % 3].push(mode) }
      expect browser.style(rules, path)["ink0"].computed == value
    }
  }
}

// Any share of the modes and of their pairs has a value, and those may all differ or often agree.
fn random_pairs(edit rng: Rng, modes: Int) -> Theme {
  var theme = Theme { variables: [color("ink0", "rgb(0 0 0)"), color("text0", "var(--ink0)")] }
  shades = [2, 3, 1000][rng.below(3)]
  (mode_share, pair_share) = ([0.0, 0.5, 1.0][rng.below(3)], 0.6 * rng.float())
  for later in 0..modes {
    count = if rng.chance(mode_share) { 1 } else { 0 }
    overrides = inks(count, "rgb({rng.below(shades)} 0 0)")
    theme.modes.push(Mode { name: "m{later}", overrides })
    for earlier in 0..later {
      if not rng.chance(pair_share) { continue }
      add_pair(edit theme, "m{earlier}", "m{later}", inks(1, "rgb({rng.below(shades)} 0 0)"))
    }
  }

  theme
}

test "a mode costs a variable at most one declaration for each value and each mode" (seed: u64) {
  var rng = random.new(seed)
  modes = 8 + rng.below(7)
  theme = random_pairs(edit rng, modes)
  css = compile(theme).css()
  values = 1 + theme.modes.sum(mode => mode.overrides.size) + theme.combinations.size
  expect css.count("--ink0:") <= 1 + modes * (values + modes)
  expect css.count("--text0:") <= 1 + modes * (1 + modes)
}

test "every variable is as intended in a deep nesting, whichever pairs have values" (seed: u64) {
  var rng = random.new(seed)
  modes = 8 + rng.below(7)
  plain = random_pairs(edit rng, modes)
  var theme = with_queries(edit rng, plain)
  for edit mode in theme.modes {
    if rng.chance(0.7) { mode.query = none }
  }

  rules = browser.parse(compile(theme).css())
  matching = theme.modes.filter_map(mode => mode.query).filter(_ => rng.chance(0.5))
  var path: Nesting = []
  for _ in 0..4 {
    path.push(theme.modes.map(mode => mode.name).filter(_ => rng.chance(0.1)))
    expect is_as_intended(theme, rules, path, matching)
  }
}

test "no declaration can be left out, whichever pairs have values" (seed: u64) {
  var rng = random.new(seed)
  theme = random_pairs(edit rng, 5)
  rules = browser.parse(compile(theme).css())

  // Only a page with no modes is sure to miss a declaration of the base.
  var paths: List<Nesting> = [[[]]]
  for page in declared_combinations(theme) {
    for mode in theme.modes {
      if not page.has(mode.name) { paths.push([page, [mode.name]]) }
    }
  }

  for block in 0..rules.size { expect_declarations_are_needed(theme, rules, block, paths) }
}
