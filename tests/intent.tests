// A plain model of what a theme means, which tries every combination, and random themes to try.
import random
import themesheet { Combination, Mode, Theme, size }
import ./browser { Property }

pub fn declared_combinations(theme: Theme) -> List<List<Text>> {
  var all: List<List<Text>> = [[]]
  for mode in theme.modes { all += all.map(others => others + [mode.name]) }
  all.filter(active => is_declared(theme, active))
}

pub fn is_declared(theme: Theme, active: [Text]) -> Bool {
  theme.exclusive.all(group => group.count(mode => active.has(mode)) < 2)
}

// Applies each layer of overrides on top of the last. It takes the theme's combinations to be
// listed from the weakest to the strongest.
pub fn definitions(theme: Theme, active: [Text]) -> Map<Text, Text> {
  var texts = Map.of(theme.variables, variable => (variable.name, variable.value))
  singles = theme.modes.map(mode => Combination { modes: [mode.name], overrides: mode.overrides })
  for layer in singles + theme.combinations {
    if not layer.modes.all(mode => active.has(mode)) { continue }
    for (name, text) in layer.overrides { texts[name] = text }
  }

  texts
}

// Returns none if some aliases run in a circle.
pub fn intended(theme: Theme, active: [Text]) -> Map<Text, Property>? {
  texts = definitions(theme, active)
  var properties = Map<Text, Property>()
  for name, declared in texts {
    var computed = declared, seen = Set<Text>()
    while texts.get(computed.trim_prefix("var(--").trim_suffix(")")) is some(next) {
      if not seen.add(next) { return none }
      computed = next
    }

    properties[name] = Property { declared, computed }
  }

  properties
}

const variable_count = 5
const mode_names = "abcd"

const combined_names: List<Text> = [
  "ab", "ac", "bc", "ad", "bd", "cd", "abc", "abd", "acd", "bcd", "abcd",
]

pub fn random_theme(edit rng: random.Rng) -> Theme {
  var theme = Theme {
    variables: List.filled_by(variable_count, at => size("v{at}", random_value(edit rng, at))),
  }

  for name in letters(mode_names) {
    theme.modes.push(Mode { name, overrides: random_overrides(edit rng) })
  }

  for names in combined_names {
    if rng.chance(0.03) { theme.exclusive.push(letters(names)) }
  }

  for names in combined_names {
    if rng.chance(0.15) and is_declared(theme, letters(names)) {
      theme.combinations.push(Combination {
        modes: letters(names),
        overrides: random_overrides(edit rng),
      })
    }
  }

  theme
}

fn letters(text: Str) -> List<Text> { text.char_list().map(letter => "{letter}") }

fn random_overrides(edit rng: random.Rng) -> List<(Text, Text)> {
  var overrides = List<(Text, Text)>()
  for at in 0..variable_count {
    if rng.chance(0.3) { overrides.push(("v{at}", random_value(edit rng, at))) }
  }

  overrides
}

// There are few literals, so that values often coincide. Most aliases point back, so that most
// themes have no circle.
fn random_value(edit rng: random.Rng, variable: Int) -> Text {
  if rng.chance(0.07) { return "var(--v{rng.below(variable_count)})" }
  if variable > 0 and rng.chance(0.6) {
    "var(--v{rng.below(variable)})"
  } else {
    "{rng.below(3)}px"
  }
}
