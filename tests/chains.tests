// Checks which drawn themes are refused, and that the chain in each refusal is the real one.
import random
import themesheet { Kind, Place, Theme, compile }
import ./drawn { Shape, random_theme, theme_without_circle }
import ./intent { declared_combinations, definitions, has_circle, is_declared, layers }

const careless = Shape { careless_aliases: 0.3 }

fn kind_of(theme: Theme, name: Str) -> Kind? {
  theme.variables.first_where(variable => variable.name == name)?.kind
}

fn target_of(text: Str) -> Str? { (try text.strip_prefix("var(--")).strip_suffix(")") }

fn mixes_kinds(theme: Theme) -> Bool {
  declared_combinations(theme).any(active => definitions(theme, active).any((name, text) => {
    target_of(text) is some(target) and kind_of(theme, target) != kind_of(theme, name)
  }))
}

fn expect_real_chain(theme: Theme, place: Place, chain: [Text]) {
  expect is_declared(theme, place.modes)
  expect chain.size > 1 and chain.first() == place.variable
  expect is_chain_in(theme, place.modes, chain)
}

fn is_chain_in(theme: Theme, active: [Text], chain: [Text]) -> Bool {
  texts = definitions(theme, active)
  for at in 1..chain.size {
    if texts.get(chain[at - 1]) != "var(--{chain[at]})" { return false }
  }

  true
}

// Returns the modes of the overrides that define these variables, in the theme's order.
fn modes_behind(theme: Theme, active: [Text], names: [Text]) -> List<Text> {
  applied = layers(theme, active)
  needed = names.flat_map(name => {
    winner = applied.last_where(layer => layer.overrides.any(override => override.0 == name))
    copy winner?.modes else []
  })

  theme.modes.map(mode => mode.name).filter(mode => needed.has(mode))
}

test "a theme is refused exactly when it has a circle, and the chain is a real one" (seed: u64) {
  var rng = random.new(seed)
  theme = random_theme(edit rng)
  _ = compile(theme) catch :circular_alias(place, chain) {
    expect_real_chain(theme, place, chain)
    expect chain.last() == place.variable and Set.of(chain).size == chain.size - 1
    expect place.modes == modes_behind(theme, place.modes, chain)
    return
  }

  expect not has_circle(theme)
}

test "a circle isn't closed by only some of the modes that are named for it" (seed: u64) {
  var rng = random.new(seed)

  // Few themes close one circle in two ways, so each run tries many small ones.
  for _ in 0..30 {
    theme = random_theme(edit rng, Shape { max_variables: 3 })
    _ = compile(theme) catch :circular_alias(place, chain) {
      for fewer in declared_combinations(theme) {
        if not fewer.all(mode => place.modes.has(mode)) { continue }
        expect is_chain_in(theme, fewer, chain) == (fewer == place.modes)
      }
    }
  }
}

test "a theme is refused exactly when it mixes kinds, with the chain to a value" (seed: u64) {
  var rng = random.new(seed)
  theme = theme_without_circle(edit rng, careless)
  _ = compile(theme) catch :wrong_kind(place, kind, chain) {
    expect_real_chain(theme, place, chain)
    expect kind_of(theme, chain[0]) == kind and kind_of(theme, chain[1]) != kind
    expect target_of(definitions(theme, place.modes)[chain[chain.size - 1]]) is none
    expect place.modes == modes_behind(theme, place.modes, [place.variable])
    return
  }

  expect not mixes_kinds(theme)
}

test "a circle is refused as one, even in a theme that mixes kinds" (seed: u64) {
  var rng = random.new(seed)
  theme = random_theme(edit rng, careless)
  if has_circle(theme) { expect compile(theme) fails :circular_alias(_, _) }
}
