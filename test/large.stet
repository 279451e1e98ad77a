// Compiles themes far larger than a real one, whose combinations couldn't all be tried.
import themesheet { Combination, Mode, Theme, color, size }

data WrongCount { theme: Text, blocks: Int, declarations: Int }
data WrongSelectors { combined: Text }
data OverBudget { theme: Text, bytes: Int, time: Duration }

fn check(name: Str, theme: Theme, blocks: Int, declarations: Int) -> Text {
  started = Clock.monotonic()
  css = themesheet.compile(theme).css()
  Console.print("{name}: {css.size} bytes in {Clock.monotonic() - started}")
  if css.count("}") != blocks or css.count(";") != declarations {
    fail WrongCount { theme: name, blocks: css.count("}"), declarations: css.count(";") }
  }

  css
}

// Adds a variable, and a chain of aliases that leads to it.
fn add_chain(edit theme: Theme, name: Str, aliases: Int) {
  theme.variables.push(size("{name}-0", "0"))
  for link in 0..aliases {
    theme.variables.push(size("{name}-{link + 1}", "var(--{name}-{link})"))
  }
}

fn add_queries(edit theme: Theme) {
  for at in 0..theme.modes.size { theme.modes[at].query = "(min-width: {at}em)" }
}

fn independent_modes() {
  var theme = Theme { variables: [] }
  for mode in 0..100 {
    add_chain(edit theme, "v{mode}", 99)
    theme.modes.push(Mode { name: "m{mode}", overrides: [("v{mode}-0", "1px")] })
  }

  _ = check("100 independent modes", theme, blocks: 101, declarations: 20_000)

  // A block under a query has two closing braces.
  add_queries(edit theme)
  _ = check("100 independent queries", theme, blocks: 101 + 2 * 100, declarations: 30_000)
}

// Every brand overrides the same 100 variables, each of which has 9 aliases.
fn brands(value_of: fn(Int) -> Text) -> Theme {
  var theme = Theme { variables: [] }
  for chain in 0..100 { add_chain(edit theme, "v{chain}", 9) }
  for brand in 0..30 {
    overrides = List.filled_by(100, chain => ("v{chain}-0", value_of(brand)))
    theme.modes.push(Mode { name: "b{brand}", overrides })
  }

  theme
}

fn many_brands() {
  _ = check("30 brands that change nothing", brands(_ => "0"), blocks: 1, declarations: 1000)

  var theme = brands(brand => "{brand + 1}px")

  // Each brand but the first has one combined block, which the earlier ones share.
  _ = check("30 brands that conflict", theme, blocks: 31 + 29, declarations: 31_000 + 100 * 29)
  theme.exclusive = [theme.modes.map(mode => mode.name)]
  _ = check("30 exclusive brands", theme, blocks: 31, declarations: 31_000)
}

// Each combined block is repeated once, for the earlier modes' attributes under the later's query.
fn many_breakpoints() {
  var theme = brands(brand => "{brand + 1}px")
  add_queries(edit theme)
  _ = check(
    "30 queries that conflict",
    theme,
    blocks: 31 + 29 + 2 * (30 + 29),
    declarations: 61_000 + 200 * 29,
  )
}

fn check_budget(name: Str, theme: Theme, bytes: Int) {
  started = Clock.monotonic()
  css = themesheet.compile(theme).css()
  time = Clock.monotonic() - started
  Console.print("{name}: {css.size} bytes in {time}")
  if css.size >= bytes or time > 10s { fail OverBudget { theme: name, bytes: css.size, time } }
}

// Each of 32 modes overrides 20 variables that have an alias each, and so do the chosen pairs.
fn with_pairs(has_value: fn(Int, Int) -> Bool) -> Theme {
  var theme = Theme { variables: [] }
  for chain in 0..20 { add_chain(edit theme, "v{chain}", 1) }
  for later in 0..32 {
    own = List.filled_by(20, chain => ("v{chain}-0", "{later + 1}px"))
    theme.modes.push(Mode { name: "m{later}", overrides: own })
    for earlier in 0..later {
      if not has_value(earlier, later) { continue }
      overrides = List.filled_by(20, chain => ("v{chain}-0", "{earlier}.{later}em"))
      theme.combinations.push(Combination { modes: ["m{earlier}", "m{later}"], overrides })
    }
  }

  theme
}

fn some_pairs() {
  var theme = with_pairs((earlier, later) => later > 1 and earlier <= (later + 1) % 2)
  check_budget("30 brands in two schemes", theme, 100_000)
  for at in 0..2 { theme.modes[at].query = "(min-width: {at}em)" }
  check_budget("30 brands in two schemes with queries", theme, 200_000)
  theme = with_pairs((earlier, later) => (earlier + later) % 3 == 0)
  check_budget("32 modes with a third of their pairs", theme, 300_000)
}

// Each of the modes can be on in two ways.
fn wide_combination() {
  names = List.filled_by(12, at => "m{at}")
  var theme = Theme {
    variables: [size("v", "1px")],
    modes: names.map(name => Mode { name }),
    combinations: [Combination { modes: names, overrides: [("v", "2px")] }],
  }

  add_queries(edit theme)
  _ = check("a combination of 12 queries", theme, blocks: 2 + 2 * 4095, declarations: 2 + 4095)
}

fn long_chain() {
  var theme = Theme { variables: [], modes: [Mode { name: "m", overrides: [("v-0", "1px")] }] }
  add_chain(edit theme, "v", 1999)
  _ = check("a chain of 2,000", theme, blocks: 2, declarations: 4000)
}

// Each size after the second is the sum of the two before it.
fn add_scale(edit theme: Theme, steps: Int) {
  theme.variables += [size("step-0", "4px"), size("step-1", "8px")]
  for at in 2..steps {
    theme.variables.push(size("step-{at}", "calc(var(--step-{at - 2}) + var(--step-{at - 1}))"))
  }

  theme.modes.push(Mode { name: "compact", overrides: [("step-0", "2px"), ("step-1", "3px")] })
}

// Adds 20 colors, and modes that each override them all.
fn add_palette(edit theme: Theme, name: Str, modes: [Text]) {
  for at in 0..20 { theme.variables.push(color("{name}-{at}", "rgb({at} 0 0)")) }
  for mode, mode_name in modes {
    overrides = List.filled_by(20, at => ("{name}-{at}", "rgb({at} {mode + 1} 0)"))
    theme.modes.push(Mode { name: mode_name, overrides })
  }
}

fn many_mixes() {
  names = List.filled_by(30, brand => "b{brand}")
  var theme = Theme { variables: [], exclusive: [names] }
  add_palette(edit theme, "accent", names)
  add_palette(edit theme, "surface", ["dark", "contrast"])
  for mix in 0..400 {
    text = "color-mix(in srgb, var(--accent-{mix / 20}) 80%, var(--surface-{mix % 20}))"
    theme.variables.push(color("mix-{mix}", text))
    for alias in 0..3 {
      theme.variables.push(color("mix-{mix}-{alias}", "var(--mix-{mix})"))
    }
  }

  add_scale(edit theme, 12)

  // Beyond the base and each mode's own block, there's just the one that settles the surfaces.
  css = check("400 mixes", theme, blocks: 35, declarations: 1652 + 32 * 1620 + 12 + 20)
  combined = css.lines().filter(line => line.contains(":where("))
  if combined
      != [`[data-theme~="dark"]:where([data-theme~="contrast"], [data-theme~="contrast"] *) {`] {
    fail WrongSelectors { combined: combined.join("\n") }
  }
}

// The inputs' modes would have 2^200 combinations, if they were tried together.
fn wide_formula() {
  var theme = Theme { variables: [] }
  for at in 0..200 {
    theme.variables.push(size("v{at}", "1px"))
    theme.modes.push(Mode { name: "m{at}", overrides: [("v{at}", "2px")] })
  }

  inputs = theme.variables.map(variable => "var(--{variable.name})")
  theme.variables.push(size("most", "max({inputs.join(", ")})"))
  _ = check("a formula of 200 independent inputs", theme, blocks: 201, declarations: 601)
}

fn deep_formulas() {
  var theme = Theme { variables: [size("v0", "1px")] }
  theme.modes.push(Mode { name: "m", overrides: [("v0", "2px")] })
  for at in 1..2000 {
    theme.variables.push(size("v{at}", "calc(var(--v{at - 1}) + 1px)"))
  }

  _ = check("a chain of 2,000 formulas", theme, blocks: 2, declarations: 4000)

  theme = Theme { variables: [] }
  add_scale(edit theme, 28)
  _ = check("a scale of 28 sums", theme, blocks: 2, declarations: 56)
}

fn main() {
  independent_modes()
  many_brands()
  many_breakpoints()
  some_pairs()
  wide_combination()
  long_chain()
  many_mixes()
  wide_formula()
  deep_formulas()
}
