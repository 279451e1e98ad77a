import random
import ./tests/support/drawn { theme_without_circle }
import ./tests/support/intent { declared_combinations }

// Each rule that's kept multiplies the work for every alias that leads to it.
test "a sheet keeps no override that it could do without" (seed: u64) {
  var rng = random.new(seed)
  theme = theme_without_circle(edit rng)
  loaded = compile(theme).design
  combinations = declared_combinations(theme).map(names => loaded.combination(names))
  for variable in loaded.variables {
    for rule in variable.rules {
      if rule.modes.is_empty() { continue }
      fewer = resolve.LoadedVariable {
        ..variable,
        rules: variable.rules.filter(other => other != rule),
      }

      expect combinations.any(
        active => fewer.rule_in(active).value != variable.rule_in(active).value
      )
    }
  }
}
