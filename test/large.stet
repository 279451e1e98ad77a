// Compiles themes far larger than a real one, whose combinations couldn't all be tried.
import themesheet { Mode, Theme, size }

data WrongCount { theme: Text, blocks: Int, declarations: Int }

fn check(name: Str, theme: Theme, blocks: Int, declarations: Int) {
  started = Clock.monotonic()
  css = themesheet.compile(theme).css()
  Console.print("{name}: {css.size} bytes in {Clock.monotonic() - started}")
  if css.count("}") != blocks or css.count(";") != declarations {
    fail WrongCount { theme: name, blocks: css.count("}"), declarations: css.count(";") }
  }
}

// Adds a variable, and a chain of aliases that leads to it.
fn add_chain(edit theme: Theme, name: Str, aliases: Int) {
  theme.variables.push(size("{name}-0", "0"))
  for link in 0..aliases {
    theme.variables.push(size("{name}-{link + 1}", "var(--{name}-{link})"))
  }
}

fn independent_modes() {
  var theme = Theme { variables: [] }
  for mode in 0..100 {
    add_chain(edit theme, "v{mode}", 99)
    theme.modes.push(Mode { name: "m{mode}", overrides: [("v{mode}-0", "1px")] })
  }

  check("100 independent modes", theme, blocks: 101, declarations: 20_000)
}

// Every brand overrides the same 100 variables, each of which has 9 aliases.
fn brands(value_of: fn(Int) -> Text) -> Theme {
  var theme = Theme { variables: [] }
  for chain in 0..100 { add_chain(edit theme, "v{chain}", 9) }
  for brand in 0..30 {
    overrides = List.filled_by(100, chain => ("v{chain}-0", value_of(brand)))
    theme.modes.push(Mode { name: "b{brand}", overrides })
  }

  theme
}

fn many_brands() {
  check("30 brands that change nothing", brands(_ => "0"), blocks: 1, declarations: 1000)

  var theme = brands(brand => "{brand + 1}px")
  pairs = 30 * 29 / 2
  check("30 brands that conflict", theme, blocks: 31 + pairs, declarations: 31_000 + 100 * pairs)
  theme.exclusive = [theme.modes.map(mode => mode.name)]
  check("30 exclusive brands", theme, blocks: 31, declarations: 31_000)
}

fn long_chain() {
  var theme = Theme { variables: [], modes: [Mode { name: "m", overrides: [("v-0", "1px")] }] }
  add_chain(edit theme, "v", 1999)
  check("a chain of 2,000", theme, blocks: 2, declarations: 4000)
}

fn main() {
  independent_modes()
  many_brands()
  long_chain()
}
