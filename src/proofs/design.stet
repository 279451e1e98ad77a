part of design

proof fn bases_are_loaded(design: Design, theme: Theme) {
  require has_variables(design.tokens, theme.variables), design.entries == entries_of(theme)
  require design.entries_are_in(design.tokens)
  claim are_complete(design.tokens)

  prove every at, token in design.tokens {
    any rule in token.rules { rule.modes.modes.size == 0 }
  } by {
    prove design.entries[at].name == token.name and design.entries[at].modes.size == 0
    prove design.token_positions.get(token.name) == at
    base_is_kept(design.entries, design.tokens, design.token_positions, design.mode_names, at)
  }
}

proof fn base_is_kept(
  entries: [Entry],
  tokens: [Token],
  token_positions: Map<Text, Size>,
  mode_names: [Text],
  at: Size,
) {
  require none_is_lost(entries, tokens, token_positions, mode_names)
  require at < entries.size, at < tokens.size
  require entries[at].modes.size == 0, token_positions.get(entries[at].name) == at
  claim any rule in tokens[at].rules { rule.modes.modes.size == 0 }

  prove positions(entries[at].modes, mode_names).size == 0
}
