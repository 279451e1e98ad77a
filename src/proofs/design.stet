part of design

proof fn bases_are_loaded(design: Design, theme: Theme) {
  require has_variables(design.variables, theme.variables), design.entries == entries_of(theme)
  require design.entries_are_in(design.variables)
  claim are_complete(design.variables)

  prove every id, variable in design.variables {
    any rule in variable.rules { rule.modes.is_empty() }
  } by {
    prove design.entries[id].name == variable.name and design.entries[id].modes.size == 0
    prove design.ids.get(variable.name) == id
    base_is_kept(design.entries, design.variables, design.ids, design.mode_names, id)
  }
}

proof fn base_is_kept(
  entries: [Entry],
  variables: [LoadedVariable],
  ids: Map<Text, VariableId>,
  mode_names: [Text],
  id: VariableId,
) {
  require none_is_lost(entries, variables, ids, mode_names)
  require id < entries.size, id < variables.size
  require entries[id].modes.size == 0, ids.get(entries[id].name) == id
  claim any rule in variables[id].rules { rule.modes.is_empty() }
}
