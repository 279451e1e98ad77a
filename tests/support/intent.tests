// A plain model of what a theme means, which tries every combination.
import themesheet { Combination, Theme }
import ./browser { Property, split_references }

pub fn declared_combinations(theme: Theme) -> List<List<Text>> {
  var all: List<List<Text>> = [[]]
  for mode in theme.modes { all += all.map(others => others + [mode.name]) }
  all.filter(active => is_declared(theme, active))
}

pub fn is_declared(theme: Theme, active: [Text]) -> Bool {
  theme.exclusive.all(group => Set.of(group).count(mode => active.has(mode)) < 2)
}

// Every set of the theme's queries that could match at once.
pub fn query_sets(theme: Theme) -> List<List<Text>> {
  var all: List<List<Text>> = [[]]
  for query in Set.of(theme.modes.filter_map(mode => mode.query)) {
    all += all.map(others => others + [query])
  }

  all
}

// The modes that are on for the whole page while these queries match.
pub fn modes_matching(theme: Theme, matching: [Text]) -> List<Text> {
  theme.modes.filter(mode => matching.any(query => mode.query == query)).map(mode => mode.name)
}

// More modes win, and then later ones: each mode outweighs all of those before it.
fn strength(theme: Theme, modes: [Text]) -> (Int, Int) {
  var count = 0, weight = 0
  for at, mode in theme.modes {
    if not modes.has(mode.name) { continue }
    count += 1
    weight += 1 << at
  }

  (count, weight)
}

// Returns the layers of overrides that apply, from the weakest to the strongest.
pub fn layers(theme: Theme, active: [Text]) -> List<Combination> {
  singles = theme.modes.map(mode => Combination { modes: [mode.name], overrides: mode.overrides })
  (singles + theme.combinations)
    .filter(layer => layer.modes.all(mode => active.has(mode)))
    .sorted_by(layer => strength(theme, layer.modes))
}

// Applies each layer of overrides on top of the last.
pub fn definitions(theme: Theme, active: [Text]) -> Map<Text, Text> {
  var texts = Map.of(theme.variables, variable => (variable.name, variable.value))
  for layer in layers(theme, active) {
    for (name, text) in layer.overrides { texts[name] = text }
  }

  texts
}

// Returns the names that a value refers to, from left to right.
pub fn references(text: Str) -> List<Text> {
  parts = split_references(text)
  List.filled_by(parts.size / 2, at => parts[2 * at + 1])
}

// Works out each variable whose references are known, until none is left. Returns none if some
// references run in a circle.
pub fn intended(theme: Theme, active: [Text]) -> Map<Text, Property>? {
  texts = definitions(theme, active)
  var properties = Map<Text, Property>()
  while properties.size < texts.size {
    known = properties.size
    for name, declared in texts {
      if properties.has(name) or not references(declared).all(each => properties.has(each)) {
        continue
      }

      var parts = split_references(declared)
      for at in 1..parts.size by 2 { parts[at] = properties[parts[at]].computed }
      properties[name] = Property { declared, computed: parts.join("") }
    }

    if properties.size == known { return none }
  }

  properties
}

pub fn has_circle(theme: Theme) -> Bool {
  declared_combinations(theme).any(active => intended(theme, active) is none)
}
