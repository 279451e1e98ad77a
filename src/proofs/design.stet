part of design

proof fn bases_are_loaded(design: Design, theme: Theme) {
  require has_variables(design.tokens, theme.variables), design.entries == entries_of(theme)
  require design.entries_are_in(design.tokens)
  claim are_complete(design.tokens)

  prove every id, variable in design.tokens {
    any rule in variable.rules { rule.modes.modes.size == 0 }
  } by {
    prove design.entries[id].name == variable.name and design.entries[id].modes.size == 0
    prove design.ids.get(variable.name) == id
    base_is_kept(design.entries, design.tokens, design.ids, design.mode_names, id)
  }
}

proof fn base_is_kept(
  entries: [Entry],
  tokens: [Token],
  ids: Map<Text, VariableId>,
  mode_names: [Text],
  id: VariableId,
) {
  require none_is_lost(entries, tokens, ids, mode_names)
  require id < entries.size, id < tokens.size
  require entries[id].modes.size == 0, ids.get(entries[id].name) == id
  claim any rule in tokens[id].rules { rule.modes.modes.size == 0 }

  prove positions(entries[id].modes, mode_names).size == 0
}
