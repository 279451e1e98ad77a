// Compares a sheet's lookups and changes with what its theme intends.
import random
import themesheet { Change, Theme, Variable, compile }
import ./support/drawn { Shape, jumbled, theme_without_circle }
import ./support/intent { declared_combinations, intended, is_declared }

test "a lookup gives the intended value" (seed: u64) {
  var rng = random.new(seed)
  theme = theme_without_circle(edit rng)
  sheet = compile(theme)
  for active in declared_combinations(theme) {
    for name, property in intended(theme, active) else panic("the theme has no circle") {
      expect sheet.value(name, jumbled(edit rng, active)) == property.computed
    }
  }
}

test "what a variable resolves to would be accepted as a plain value of its kind" (seed: u64) {
  var rng = random.new(seed)
  theme = theme_without_circle(edit rng, Shape { max_modes: 3, calls: 0.5 })
  sheet = compile(theme)
  for active in declared_combinations(theme) {
    variables =
      theme.variables.map(each => Variable { ..each, value: sheet.value(each.name, active) })
    expect not compile(Theme { variables }).css().contains("var(")
  }
}

fn intended_changes(theme: Theme, active: [Text]) -> List<Change> {
  base = intended(theme, []) else panic("the theme has no circle")
  inside = intended(theme, active) else panic("the theme has no circle")
  theme.variables
    .map(variable => Change {
      name: variable.name,
      base: base[variable.name].computed,
      value: inside[variable.name].computed,
      is_through_alias: inside[variable.name].declared == base[variable.name].declared,
    })
    .filter(change => change.value != change.base)
}

test "the changes are exactly the variables that differ from the base" (seed: u64) {
  var rng = random.new(seed)
  theme = theme_without_circle(edit rng)
  sheet = compile(theme)
  for active in declared_combinations(theme) {
    expect sheet.changes(jumbled(edit rng, active)) == intended_changes(theme, active)
  }
}

test "every set of modes that has two from an exclusive group is refused" (seed: u64) {
  var rng = random.new(seed)
  theme = theme_without_circle(edit rng)
  sheet = compile(theme)
  for active in declared_combinations(Theme { ..theme, exclusive: [] }) {
    if is_declared(theme, active) { continue }
    asked = jumbled(edit rng, active)
    expect sheet.changes(asked) fails :undeclared_combination(named) and named == active
    for variable in theme.variables {
      expect sheet.value(variable.name, asked) fails :undeclared_combination(_)
    }
  }
}
