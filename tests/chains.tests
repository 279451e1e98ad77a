// Checks which drawn themes are refused, and that the chain in each refusal is the real one.
import random
import themesheet { Kind, Place, Theme, compile }
import ./support/drawn { Shape, random_theme, theme_without_circle }
import ./support/intent {
  declared_combinations, definitions, has_circle, intended, is_declared, layers, references,
}

const careless = Shape { careless_aliases: 0.3 }

fn kind_of(theme: Theme, name: Str) -> Kind? {
  theme.variables.first_where(variable => variable.name == name)?.kind
}

fn target_of(text: Str) -> Str? { (try text.strip_prefix("var(--")).strip_suffix(")") }

fn aliases_from(texts: Map<Text, Text>, name: Str) -> List<Text> {
  target = target_of(texts[name]) else return [copy name]
  [copy name] + aliases_from(texts, target)
}

fn mixes_kinds(theme: Theme) -> Bool {
  declared_combinations(theme).any(active => definitions(theme, active).any((name, text) => {
    references(text).any(target => kind_of(theme, target) != kind_of(theme, name))
  }))
}

fn expect_real_chain(theme: Theme, place: Place, chain: [Text]) {
  expect is_declared(theme, place.modes)
  expect chain.size > 1 and chain.first() == place.variable
  expect is_chain_in(theme, place.modes, chain)
}

fn is_chain_in(theme: Theme, active: [Text], chain: [Text]) -> Bool {
  texts = definitions(theme, active)
  for at in 1..chain.size {
    if not references(texts[chain[at - 1]]).has(chain[at]) { return false }
  }

  true
}

// Returns the modes of the overrides that define these variables, in the theme's order.
fn modes_behind(theme: Theme, active: [Text], names: [Text]) -> List<Text> {
  applied = layers(theme, active)
  needed = names.flat_map(name => {
    winner = applied.last_where(layer => layer.overrides.any(override => override.0 == name))
    copy winner?.modes else []
  })

  theme.modes.map(mode => mode.name).filter(mode => needed.has(mode))
}

test "a theme is refused exactly when it has a circle, and the chain is a real one" (seed: u64) {
  var rng = random.new(seed)
  theme = random_theme(edit rng)
  _ = compile(theme) catch :circular_alias(place, chain) {
    expect_real_chain(theme, place, chain)
    expect chain.last() == place.variable and Set.of(chain).size == chain.size - 1
    expect place.modes == modes_behind(theme, place.modes, chain)
    return
  }

  expect not has_circle(theme)
}

test "a circle isn't closed by only some of the modes that are named for it" (seed: u64) {
  var rng = random.new(seed)

  // Few themes close one circle in two ways, so each run tries many small ones.
  for _ in 0..30 {
    theme = random_theme(edit rng, Shape { max_variables: 3 })
    _ = compile(theme) catch :circular_alias(place, chain) {
      for fewer in declared_combinations(theme) {
        if not fewer.all(mode => place.modes.has(mode)) { continue }
        expect is_chain_in(theme, fewer, chain) == (fewer == place.modes)
      }
    }
  }
}

test "a theme is refused exactly when it mixes kinds, with the chain to a value" (seed: u64) {
  var rng = random.new(seed)
  theme = theme_without_circle(edit rng, careless)
  _ = compile(theme) catch :wrong_kind(place, kind, chain) {
    expect_real_chain(theme, place, chain)
    texts = definitions(theme, place.modes)
    expect kind_of(theme, chain[0]) == kind
    expect references(texts[chain[0]]).first_where(name => kind_of(theme, name) != kind) == chain[1]
    expect chain[1..] == aliases_from(texts, chain[1])
    expect place.modes == modes_behind(theme, place.modes, [place.variable])
    return
  }

  expect not mixes_kinds(theme)
}

test "a circle is refused as one, even in a theme that mixes kinds" (seed: u64) {
  var rng = random.new(seed)
  theme = random_theme(edit rng, careless)
  if has_circle(theme) { expect compile(theme) fails :circular_alias(_, _) }
}

// Returns each variable whose formula is given a bare zero, with the reference that gives it.
fn zeros_in(theme: Theme, active: [Text]) -> List<(Text, Text)> {
  properties = intended(theme, active) else panic("the theme has no circle")
  var zeros = List<(Text, Text)>()
  for name, property in properties {
    if target_of(property.declared) is not none { continue }
    for target in references(property.declared) {
      if properties[target].computed == "0" { zeros.push((name, target)) }
    }
  }

  zeros
}

test "a theme is refused exactly when a formula gets a bare zero, for the fewest modes" (
  seed: u64,
) {
  var rng = random.new(seed)
  theme = theme_without_circle(edit rng, Shape { calls: 0.25, bare_zeros: 0.15 })
  with_zeros = declared_combinations(theme).filter(active => not zeros_in(theme, active).is_empty())
  _ = compile(theme) catch :unitless_zero(place, chain) {
    expect_real_chain(theme, place, chain)
    expect zeros_in(theme, place.modes).has((chain[0], chain[1]))
    expect chain[1..] == aliases_from(definitions(theme, place.modes), chain[1])
    expect with_zeros.all(active => active.size >= place.modes.size)
    return
  }

  expect with_zeros.is_empty()
}
