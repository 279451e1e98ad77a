// Compares what the model browser makes of a sheet with what its theme intends.
import random
import themesheet { Theme, compile }
import html/specificity
import ./support/browser { Nesting }
import ./support/drawn { Shape, theme_without_circle, with_queries }
import ./support/intent { declared_combinations, intended, is_declared, query_sets }
import ./support/outcomes { expect_declarations_are_needed, is_as_intended }

// With this few modes, every page can be tried with every panel.
const small = Shape { max_modes: 4 }

// Every way to put modes on a page and on a panel inside it.
fn pages_with_a_panel(theme: Theme) -> List<Nesting> {
  var paths = List<Nesting>()
  for page in declared_combinations(theme) {
    for panel in declared_combinations(theme) {
      if is_declared(theme, page + panel) { paths.push([page, panel]) }
    }
  }

  paths
}

test "every variable is as intended in any panel of any page" (seed: u64) {
  var rng = random.new(seed)
  theme = theme_without_circle(edit rng, small)
  rules = browser.parse(compile(theme).css())
  for path in pages_with_a_panel(theme) { expect is_as_intended(theme, rules, path) }
}

test "every variable is as intended at each level of a deep nesting" (seed: u64) {
  var rng = random.new(seed)
  theme = theme_without_circle(edit rng)
  rules = browser.parse(compile(theme).css())
  for active in declared_combinations(theme) {
    var path: Nesting = []
    for _ in 0..6 {
      path.push(active.filter(_ => rng.chance(0.3)))
      expect is_as_intended(theme, rules, path)
    }
  }
}

test "every variable is as intended on any page and in any panel, whichever queries match" (
  seed: u64,
) {
  var rng = random.new(seed)
  plain = theme_without_circle(edit rng, Shape { max_modes: 3 })
  theme = with_queries(edit rng, plain)
  rules = browser.parse(compile(theme).css())
  paths = pages_with_a_panel(theme)
  for matching in query_sets(theme) {
    for path in paths { expect is_as_intended(theme, rules, path, matching) }
  }
}

test "every variable is as intended in a deep nesting, while some queries match" (seed: u64) {
  var rng = random.new(seed)
  plain = theme_without_circle(edit rng)
  theme = with_queries(edit rng, plain)
  rules = browser.parse(compile(theme).css())
  for active in declared_combinations(theme) {
    matching = theme.modes.filter_map(mode => mode.query).filter(_ => rng.chance(0.3))
    var path: Nesting = []
    for _ in 0..4 {
      path.push(active.filter(_ => rng.chance(0.3)))
      expect is_as_intended(theme, rules, path, matching)
    }
  }
}

test "queries only add blocks under @media, and change no lookup" (seed: u64) {
  var rng = random.new(seed)
  theme = theme_without_circle(edit rng)
  (plain, queried) = (compile(theme), compile(with_queries(edit rng, theme)))
  expect browser.parse(queried.css()).filter(rule => rule.queries.is_empty())
    == browser.parse(plain.css())
  for active in declared_combinations(theme) {
    expect queried.changes(active) == plain.changes(active)
    for variable in theme.variables {
      expect queried.value(variable.name, active) == plain.value(variable.name, active)
    }
  }
}

test "no declaration can be left out" (seed: u64) {
  var rng = random.new(seed)
  theme = theme_without_circle(edit rng, small)
  rules = browser.parse(compile(theme).css())
  paths = pages_with_a_panel(theme)
  for block in 0..rules.size { expect_declarations_are_needed(theme, rules, block, paths) }
}

fn queried_theme(edit rng: random.Rng) -> Theme {
  plain = theme_without_circle(edit rng, small)
  with_queries(edit rng, plain, sharing: 0.0)
}

test "no declaration of a combined block under a query can be left out" (seed: u64) {
  var rng = random.new(seed)
  theme = queried_theme(edit rng)
  rules = browser.parse(compile(theme).css())
  paths = pages_with_a_panel(theme)
  for block, rule in rules {
    is_single = rule.queries.size == 1 and rule.selectors == [":root"]
    if rule.queries.is_empty() or is_single { continue }
    expect_declarations_are_needed(theme, rules, block, paths)
  }
}

test "a single mode's query has a block with just what its attribute's has" (seed: u64) {
  var rng = random.new(seed)
  theme = queried_theme(edit rng)
  rules = browser.parse(compile(theme).css())
  for mode in theme.modes {
    query = mode.query else continue
    by_query = rules.filter(rule => rule.queries == [query] and rule.selectors == [":root"])
    by_attribute = rules.filter(rule => {
      rule.queries.is_empty() and rule.selectors == ["[data-theme~=\"{mode.name}\"]"]
    })

    expect by_query.map(rule => rule.declarations) == by_attribute.map(rule => rule.declarations)
  }
}

test "a mode's own block has just what that mode changes by itself" (seed: u64) {
  var rng = random.new(seed)
  theme = theme_without_circle(edit rng)
  rules = browser.parse(compile(theme).css())
  base = intended(theme, []) else panic("it has no circle")
  for mode in theme.modes {
    alone = intended(theme, [mode.name]) else panic("it has no circle")
    changed =
      theme.variables.map(variable => variable.name).filter(name => alone[name] != base[name])
    own = rules.filter(rule => rule.selectors == ["[data-theme~=\"{mode.name}\"]"])
    expect own.flat_map(rule => rule.declarations)
      == changed.map(name => (name, alone[name].declared))
  }
}

fn merged(left: Theme, right: Theme) -> Theme {
  Theme {
    variables: left.variables + right.variables,
    modes: left.modes + right.modes,
    combinations: left.combinations + right.combinations,
    exclusive: left.exclusive + right.exclusive,
  }
}

test "no selector combines the modes of two themes that share nothing" (seed: u64) {
  var rng = random.new(seed)
  left = theme_without_circle(edit rng, Shape { prefix: "left" })
  right = theme_without_circle(edit rng, Shape { prefix: "right" })
  for rule in browser.parse(compile(merged(left, right)).css()) {
    selectors = rule.selectors.join(",")
    expect not (selectors.contains("left") and selectors.contains("right"))
  }
}

test "no block combines the queries and modes of two themes that share nothing" (seed: u64) {
  var rng = random.new(seed)
  left = theme_without_circle(edit rng, Shape { prefix: "left" })
  right = theme_without_circle(edit rng, Shape { prefix: "right" })
  var both = merged(left, right)
  for at in 0..both.modes.size {
    if both.exclusive.any(group => group.has(both.modes[at].name)) { continue }
    side = if at < left.modes.size { "left" } else { "right" }
    both.modes[at].query = "({side}: {at})"
  }

  for rule in browser.parse(compile(both).css()) {
    conditions = (rule.queries + rule.selectors).join(",")
    expect not (conditions.contains("left") and conditions.contains("right"))
  }
}

// The proofs' model of a browser relies on this.
test "every selector has the specificity of :root" (seed: u64) {
  var rng = random.new(seed)
  plain = theme_without_circle(edit rng)
  for rule in browser.parse(compile(with_queries(edit rng, plain)).css()) {
    expect rule.selectors.all(selector => specificity.of(selector) == specificity.of(":root"))
  }
}
