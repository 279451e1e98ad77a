// Draws random themes. Nothing in one is listed in an order that the code could rely on.
import random { Rng }
import themesheet { Combination, Kind, Mode, Theme, Variable }
import ./intent { has_circle, is_declared }

pub data Shape {
  max_modes: Int = 7,
  max_variables: Int = 9,
  // The chance that a reference takes no notice of its target's kind.
  careless_aliases: F64 = 0.0,
  // The chance that a value is a call. If it's none, it's drawn for each theme.
  calls: F64? = none,
  // The chance that a plain size is a zero without a unit.
  bare_zeros: F64 = 0.0,
  // Every name starts with this.
  prefix: Text = "",
}

// Draws a theme that has no circle in any declared combination.
pub fn theme_without_circle(edit rng: Rng, shape: Shape = Shape {}) -> Theme {
  loop {
    theme = random_theme(edit rng, shape)
    if not has_circle(theme) { return theme }
  }
}

pub fn random_theme(edit rng: Rng, given: Shape = Shape {}) -> Theme {
  shape = Shape { ..given, calls: given.calls else [0.0, 0.2, 0.5][rng.below(3)] }
  color_share = [0.0, 0.5, 0.5, 1.0][rng.below(4)]
  var variables = random_names(edit rng, shape.prefix, shape.max_variables).map(name => {
    kind: Kind = if rng.chance(color_share) { :color } else { :size }
    Variable { name, kind, value: "" }
  })

  for at in 0..variables.size {
    variables[at].value = random_value(edit rng, shape, variables, at)
  }

  var theme = Theme { variables }
  rng.shuffle(edit theme.variables)
  names = random_names(edit rng, shape.prefix, shape.max_modes)
  for name in names {
    overrides = random_overrides(edit rng, shape, variables)

    // A combination of one mode is another way to write that mode's overrides.
    own = if rng.chance(0.1) { rng.below(overrides.size + 1) } else { overrides.size }
    theme.modes.push(Mode { name, overrides: overrides[..own] })
    if own < overrides.size {
      theme.combinations.push(Combination { modes: [name], overrides: overrides[own..] })
    }
  }

  while rng.chance(0.3) { theme.exclusive.push(random_subset(edit rng, names)) }

  var combined = Set<List<Text>>()
  for _ in 0..rng.below(2 * names.size + 1) {
    modes = random_subset(edit rng, names)
    distinct = names.filter(name => modes.has(name))
    if distinct.size < 2 or not is_declared(theme, modes) or not combined.add(distinct) { continue }
    overrides = random_overrides(edit rng, shape, variables)
    theme.combinations.push(Combination { modes, overrides })
  }

  rng.shuffle(edit theme.combinations)
  theme
}

// Gives a query to most of the modes that can have one. Each shares an earlier mode's by this
// chance.
pub fn with_queries(edit rng: Rng, take theme: Theme, sharing: F64 = 0.25) -> Theme {
  for at in 0..theme.modes.size {
    is_exclusive = theme.exclusive.any(group => group.has(theme.modes[at].name))
    if is_exclusive or rng.chance(0.3) { continue }
    width = if rng.chance(sharing) { rng.below(at + 1) } else { at }
    theme.modes[at].query = "(max-width: {width}.5em)"
  }

  theme
}

pub fn pick(edit rng: Rng, choices: [Text]) -> Text { choices[rng.below(choices.size)] }

pub fn in_random_case(edit rng: Rng, text: Str) -> Text {
  text.char_list()
    .map(c => if rng.chance(0.5) { "{c}".upper_ascii() } else { "{c}".lower_ascii() })
    .join("")
}

// Returns the same names in any order, now and then with one repeated.
pub fn jumbled(edit rng: Rng, names: [Text]) -> List<Text> {
  var all = names + names.filter(_ => rng.chance(0.1))
  rng.shuffle(edit all)
  all
}

fn random_subset(edit rng: Rng, names: [Text]) -> List<Text> {
  chosen = names.filter(_ => rng.chance(0.45))
  jumbled(edit rng, chosen)
}

// Modes and variables draw from the same names, some of which start alike or differ only in case.
const all_names: List<Text> = ["a", "A", "ab", "a-b", "-a", "_", "2xl", "größe", "root", "var"]

// The count leans toward the limit, and may be 0.
fn random_names(edit rng: Rng, prefix: Str, limit: Int) -> List<Text> {
  var names = all_names.map(name => prefix + name)
  rng.shuffle(edit names)
  names[..max(rng.below(limit + 1), rng.below(limit + 1))]
}

fn random_overrides(edit rng: Rng, shape: Shape, variables: [Variable]) -> List<(Text, Text)> {
  var overrides = List<(Text, Text)>()
  for at, variable in variables {
    if rng.chance(0.3) {
      overrides.push((variable.name, random_value(edit rng, shape, variables, at)))
    }
  }

  rng.shuffle(edit overrides)
  overrides
}

// There are few calls, so that a formula often has the same result as one that's written otherwise.
fn random_value(edit rng: Rng, shape: Shape, variables: [Variable], at: Int) -> Text {
  if not rng.chance(shape.calls else 0.0) { return random_word(edit rng, shape, variables, at) }
  left = random_word(edit rng, shape, variables, at)
  right = if rng.chance(0.2) {
    random_value(edit rng, shape, variables, at)
  } else {
    random_word(edit rng, shape, variables, at)
  }

  match variables[at].kind {
    :color => "light-dark({left},{right})"
    :size => "calc({left} + {right})"
  }
}

// There are few literals, so that values often coincide. Most references point back, so that most
// themes have no circle.
fn random_word(edit rng: Rng, shape: Shape, variables: [Variable], at: Int) -> Text {
  kind = variables[at].kind
  is_careless = rng.chance(shape.careless_aliases)
  reach = if rng.chance(0.1) { variables.size } else { at }
  targets = variables[..reach].filter(target => is_careless or target.kind == kind)
  if rng.chance(0.6) and rng.choice(targets) is some(target) { return "var(--{target.name})" }
  match kind {
    :color => "#00{rng.below(3)}"
    :size => if rng.chance(shape.bare_zeros) { "0" } else { "{rng.below(3)}px" }
  }
}

fn has_formula(theme: Theme) -> Bool {
  texts = theme.variables.map(variable => variable.value)
    + theme.modes.flat_map(mode => mode.overrides.map(override => override.1))
  texts.any(text => text.contains("var(") and not text.starts_with("var("))
}

test "the drawn themes are varied enough to be worth trying" {
  var rng = random.new(1)
  themes = List.filled_by(300, _ => random_theme(edit rng))
  expect Set.of(themes.map(theme => theme.modes.size)).size == 8
  expect Set.of(themes.map(theme => theme.variables.size)).size == 10
  expect 30 <= themes.count(has_circle) <= 200
  expect themes.count(theme => theme.combinations.size >= 3) >= 60
  expect 60 <= themes.count(has_formula) <= 200
  expect themes.count(theme => theme.exclusive.any(group => Set.of(group).size >= 3)) >= 10
  expect themes.count(theme => Set.of(theme.variables.map(variable => variable.kind)).size == 2)
    >= 60
}
