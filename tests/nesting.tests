// Compares what the model browser makes of a sheet with what its theme intends.
import random
import themesheet { Theme, compile }
import ./browser { Nesting, StyleRule }
import ./drawn { Shape, theme_without_circle }
import ./intent { declared_combinations, intended, is_declared }

// With this few modes, every page can be tried with every panel.
const small = Shape { max_modes: 4 }

fn modes_on(path: Nesting) -> List<Text> { path.flat_map(own => own) }

// Every way to put modes on a page and on a panel inside it.
fn pages_with_a_panel(theme: Theme) -> List<Nesting> {
  var paths = List<Nesting>()
  for page in declared_combinations(theme) {
    for panel in declared_combinations(theme) {
      if is_declared(theme, page + panel) { paths.push([page, panel]) }
    }
  }

  paths
}

fn is_as_intended(theme: Theme, rules: [StyleRule], path: Nesting) -> Bool {
  browser.style(rules, path) == intended(theme, modes_on(path))
}

test "every variable is as intended in any panel of any page" (seed: u64) {
  var rng = random.new(seed)
  theme = theme_without_circle(edit rng, small)
  rules = browser.parse(compile(theme).css())
  for path in pages_with_a_panel(theme) { expect is_as_intended(theme, rules, path) }
}

test "every variable is as intended at each level of a deep nesting" (seed: u64) {
  var rng = random.new(seed)
  theme = theme_without_circle(edit rng)
  rules = browser.parse(compile(theme).css())
  for active in declared_combinations(theme) {
    var path: Nesting = []
    for _ in 0..6 {
      path.push(active.filter(_ => rng.chance(0.3)))
      expect is_as_intended(theme, rules, path)
    }
  }
}

test "no declaration can be left out" (seed: u64) {
  var rng = random.new(seed)
  theme = theme_without_circle(edit rng, small)
  rules = browser.parse(compile(theme).css())
  paths = pages_with_a_panel(theme)
  for block, rule in rules {
    // Only an element that the block matches can be the first to miss it.
    matched = paths.filter(path => not browser.style([rule], path).is_empty())
    for declaration in 0..rule.declarations.size {
      var fewer = copy rules
      _ = fewer[block].declarations.remove(declaration)
      expect matched.any(path => not is_as_intended(theme, fewer, path))
    }
  }
}

test "no selector combines the modes of two themes that share nothing" (seed: u64) {
  var rng = random.new(seed)
  left = theme_without_circle(edit rng, Shape { prefix: "left" })
  right = theme_without_circle(edit rng, Shape { prefix: "right" })
  both = Theme {
    variables: left.variables + right.variables,
    modes: left.modes + right.modes,
    combinations: left.combinations + right.combinations,
    exclusive: left.exclusive + right.exclusive,
  }

  for rule in browser.parse(compile(both).css()) {
    selectors = rule.selectors.join(",")
    expect not (selectors.contains("left") and selectors.contains("right"))
  }
}
