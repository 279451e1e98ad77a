// What it means for variables to hold just what a theme says. Only claims use this.
import ../themesheet { Combination, Mode, Theme, Variable }
import ./resolve { LoadedVariable, Rule, Value, VariableId }
import ./syntax/values { alias_target }

// One value that a theme gives a variable, for when all of these modes are on.
pub spec data Entry { modes: List<Text>, name: Text, text: Text }

pub spec fn entries_of(theme: Theme) -> [Entry] {
  base_entries(theme.variables) + mode_entries(theme.modes) + combined_entries(theme.combinations)
}

pub spec fn base_entries(variables: [Variable]) -> [Entry] {
  variables.map(variable => Entry { modes: [], name: variable.name, text: variable.value })
}

pub spec fn mode_entries(modes: [Mode]) -> [Entry] {
  modes.flat_map(mode => override_entries([mode.name], mode.overrides))
}

pub spec fn combined_entries(combinations: [Combination]) -> [Entry] {
  combinations.flat_map(combined => override_entries(combined.modes, combined.overrides))
}

pub spec fn override_entries(modes: [Text], overrides: [(Text, Text)]) -> [Entry] {
  overrides.map(((name, text)) => Entry { modes, name, text })
}

// Where the theme lists the modes that have these names.
pub spec fn positions(names: [Text], mode_names: [Text]) -> [Size] {
  claim every mode: Size {
    result.has(mode) == any name in names { mode_names.find(name) == mode }
  }

  names.filter_map(name => if mode_names.find(name) is some(at) { Size.of(at) } else { none })
}

pub spec fn is_read_as(text: Str, value: Value, ids: Map<Text, VariableId>) -> Bool {
  opaque
  match value {
    :literal(literal) => literal == text
    :alias(target) =>
      text.size <= Size.max_items() and alias_target(text) is some(name) and ids.get(name) == target
    :formula(formula, targets) => formula.written == text
      and targets.size == formula.names.size
      and every at, name in formula.names { ids.get(name) == targets[at] }
  }
}

pub spec fn is_rule_for(
  entry: Entry,
  rule: Rule,
  ids: Map<Text, VariableId>,
  mode_names: [Text],
) -> Bool {
  rule.modes.has_just(positions(entry.modes, mode_names))
    and is_read_as(entry.text.trim(), rule.value, ids)
}

pub spec fn none_is_lost(
  entries: [Entry],
  variables: [LoadedVariable],
  ids: Map<Text, VariableId>,
  mode_names: [Text],
) -> Bool {
  every entry in entries {
    ids.get(entry.name) is some(id)
      and id < variables.size
      and any rule in variables[id].rules { is_rule_for(entry, rule, ids, mode_names) }
  }
}

pub spec fn none_is_made_up(
  entries: [Entry],
  variables: [LoadedVariable],
  ids: Map<Text, VariableId>,
  mode_names: [Text],
) -> Bool {
  every variable in variables {
    every rule in variable.rules {
      any entry in entries {
        entry.name == variable.name and is_rule_for(entry, rule, ids, mode_names)
      }
    }
  }
}
