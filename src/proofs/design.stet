part of design

proof fn bases_are_loaded(design: Design, theme: Theme) {
  require has_variables(design.tokens, theme.variables), design.entries == entries_of(theme)
  require design.entries_are_in(design.tokens)
  claim are_complete(design.tokens)

  prove every at, token in design.tokens {
    any rule in token.rules { rule.modes.modes.size == 0 }
  } by {
    prove design.entries[at].name == token.name and design.entries[at].modes.size == 0
    prove design.token_positions.get(token.name) == at
    prove positions(design.entries[at].modes, design.mode_names).size == 0
  }
}
