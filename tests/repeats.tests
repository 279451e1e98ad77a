// Design tools export a value for every variable in a mode, even if it only repeats the base's.
import themesheet { Mode, Theme, compile, size }

// Six tiers of five variables, each an alias of one in the tier below. A tier has five exclusive
// modes, and each of those changes one of its variables.
fn tiers(with_repeats: Bool) -> Theme {
  var theme = Theme { variables: [] }
  for tier in 0..6 {
    for at in 0..5 {
      theme.variables.push(size("v{tier}-{at}", value_in(tier, at)))
    }

    theme.exclusive.push(List.filled_by(5, mode => "m{tier}-{mode}"))
    for mode in 0..5 {
      var overrides: List<(Text, Text)> = [("v{tier}-{mode}", value_in(tier, (mode + 1) % 5))]
      for at in 0..5 {
        if with_repeats and at != mode { overrides.push(("v{tier}-{at}", value_in(tier, at))) }
      }

      theme.modes.push(Mode { name: "m{tier}-{mode}", overrides })
    }
  }

  theme
}

fn value_in(tier: Int, at: Int) -> Text {
  if tier == 0 { "{at}px" } else { "var(--v{tier - 1}-{at})" }
}

test "modes that repeat their base values give the same sheet, without a long wait" {
  expect compile(tiers(with_repeats: true)).css() == compile(tiers(with_repeats: false)).css()
}
