// Checks a caller's Theme, and replaces its names with positions.
import ../themesheet { Theme }
import ./causes { cause_of, causes_of }
import ./mode_set { ModeSet }
import ./problem { Place, Problem }
import ./resolve { Resolution, Rule, Token, Value, kinds_agree, resolve }
import ./syntax

pub type Design {
  pub readonly tokens: List<Token> = [],
  pub readonly exclusive: List<ModeSet> = [],
  // For each token, the combinations that its values come from.
  pub readonly causes: List<Set<ModeSet>> = [],
  mode_names: List<Text> = [],
  token_positions: Map<Text, Size> = Map(),
}
  claim every token in @tokens {
    every rule in token.rules {
      if rule.value is :literal(text) { syntax.literal_kind(text) == token.kind }
    }
  }
  claim every name, at in @token_positions { at < @tokens.size and @tokens[at].name == name }

pub fn Design.load(theme: Theme) -> Design fails Problem {
  claim if succeeds { kinds_agree(result.tokens) }

  var design = Design {}
  for mode in theme.modes { design.add_mode(mode.name) }
  design.exclusive = theme.exclusive.map(group => design.mode_set(group))

  // Every name is added before any value, since an alias may come before its target.
  for variable in theme.variables { design.add_token(variable.name, variable.kind) }
  for variable in theme.variables {
    design.add_rule(variable.name, ModeSet.empty(), variable.value)
  }

  for mode in theme.modes { design.add_overrides([mode.name], mode.overrides) }
  for combined in theme.combinations { design.add_overrides(combined.modes, combined.overrides) }
  design.causes = List.filled_by(design.tokens.size, token => design.find_causes(token))
  design.check_kinds()
  design
}

fn Design.add_mode(edit self, name: Str) {
  if not syntax.is_name(name) { fail Problem.invalid_name(name) }
  if @mode_names.has(name) { fail Problem.duplicate_mode(name) }
  @mode_names.push(name)
}

fn Design.add_token(edit self, name: Str, kind: syntax.Kind) {
  if not syntax.is_name(name) { fail Problem.invalid_name(name) }
  if @token_positions.has(name) { fail Problem.duplicate_variable(name) }
  @token_positions[name] = @tokens.size
  @tokens.push(Token { name, kind, rules: [] })
}

fn Design.add_overrides(edit self, mode_names: [Text], overrides: [(Text, Text)]) {
  modes = @combination(mode_names)
  for (name, text) in overrides { @add_rule(name, modes, text) }
}

fn Design.add_rule(edit self, name: Str, modes: ModeSet, text: Str) {
  token = @token_named(name)
  if @tokens[token].rules.any(rule => rule.modes == modes) {
    fail Problem.duplicate_override(@place(token, modes))
  }

  value = @parse_value(token, modes, text.trim())
  @tokens[token].rules.push(Rule { modes, value })
}

fn Design.parse_value(self, token: Size, modes: ModeSet, text: Str) -> Value {
  if syntax.alias_target(text) is some(name) {
    target = @token_positions.get(name) else fail Problem.unknown_target(@place(token, modes), name)
    return :alias(target)
  }

  kind = @tokens[token].kind
  if syntax.literal_kind(text) != kind {
    fail Problem.invalid_value(@place(token, modes), kind, text)
  }

  :literal(text)
}

fn Design.find_causes(self, token: Size) -> Set<ModeSet> {
  causes_of(@tokens, token, @exclusive) catch cycle {
    place = @place(cycle.chain[0], cause_of(@tokens, cycle.chain, cycle.active))
    fail Problem.circular_alias(place, @chain_names(cycle.chain))
  }
}

fn Design.check_kinds(self) {
  claim if succeeds { kinds_agree(@tokens) }

  for at, token in @tokens {
    for rule in token.rules {
      if rule.value is :alias(target) and @tokens[target].kind != token.kind {
        // A rule is the strongest that applies when just its own modes are on.
        chain = @chain_names(@resolve(at, rule.modes).chain)
        fail Problem.wrong_kind(@place(at, rule.modes), token.kind, chain)
      }
    }
  }
}

fn Design.chain_names(self, chain: [Size]) -> List<Text> { chain.map(link => @tokens[link].name) }

pub fn Design.token_named(self, name: Str) -> Size fails Problem {
  @token_positions.get(name) else fail :unknown_variable(name)
}

// Returns the declared combination of the modes that have these names.
pub fn Design.combination(self, names: [Text]) -> ModeSet fails Problem {
  modes = @mode_set(names)
  if not modes.is_declared(@exclusive) { fail :undeclared_combination(@names_of(modes)) }
  modes
}

fn Design.mode_set(self, names: [Text]) -> ModeSet {
  ModeSet.of(names.map(name => @mode_names.find(name) else fail Problem.unknown_mode(name)))
}

// Returns the modes' names, in the theme's order.
pub fn Design.names_of(self, modes: ModeSet) -> List<Text> {
  modes.modes.reversed().map(mode => @mode_names[mode])
}

fn Design.place(self, token: Size, modes: ModeSet) -> Place {
  Place { variable: @tokens[token].name, modes: @names_of(modes) }
}

pub fn Design.resolve(self, token: Size, active: ModeSet) -> Resolution {
  resolve(@tokens, token, active) catch _ { panic("no declared combination has a cycle") }
}
