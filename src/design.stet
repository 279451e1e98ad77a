// A theme that has been checked, with positions in place of its names. This file says what always
// holds of one. design/load.stet makes it, and design/lookups.stet reads it.
part design/load, design/checks, design/lookups, proofs/design

import ../themesheet { Mode, Theme, Variable }
import ./causes { covers_all }
import ./entries { Entry, entries_of, none_is_lost, none_is_made_up, positions }
import ./mode_set { ModeSet, are_compatible }
import ./problem { Place, Problem }
import ./repeats { mean_the_same }
import ./resolve { LoadedVariable, Rule, VariableId, are_complete, is_written_as, kinds_agree }
import ./syntax/names { is_word }
import ./syntax/query
import ./zeros { has_no_zero }

pub type Design {
  pub readonly variables: List<LoadedVariable> = [],
  pub readonly exclusive: List<ModeSet> = [],
  // For each variable, the combinations that its values come from.
  pub readonly causes: List<Set<ModeSet>> = [],
  pub readonly mode_names: List<Text> = [],
  // The media query of each mode that has one, as the sheet writes it.
  pub readonly queries: Map<Size, Text> = Map(),
  ids: Map<Text, VariableId> = Map(),
  // The theme's values that have been added so far.
  entries: ProofOnly<List<Entry>> = proof_only([]),
}
  // Every name, query and literal that can reach the sheet has been checked.
  claim every name in @mode_names { is_word(name.bytes) }
  claim every variable in @variables { is_word(variable.name.bytes) }
  claim every _, text in @queries { query.is_enclosed(text.bytes) }
  claim every variable in @variables {
    every rule in variable.rules { is_written_as(rule.value, variable.kind) }
  }
  claim every variable in @variables {
    every rule in variable.rules { are_compatible(rule.modes.members, @exclusive) }
  }
  // No query can switch on a mode that's ruled out.
  claim every group in @exclusive {
    every mode in group.members { not @queries.has(mode) }
  }
  // No value is hidden by another for the same modes, and no mode by another of the same name.
  claim every variable in @variables {
    every rule in variable.rules {
      every other in variable.rules { rule.modes != other.modes or rule == other }
    }
  }
  claim every at, name in @mode_names { @mode_names.find(name) == at }
  claim every name, id in @ids { id < @variables.size and @variables[id].name == name }
  claim every id, variable in @variables { @ids.get(variable.name) == id }

// Whether the design has just the theme's modes, queries, variables and exclusive groups, and its
// rules mean the same as just the theme's values would.
pub spec fn Design.is_of(self, theme: Theme) -> Bool {
  @mode_names == theme.modes.map(mode => mode.name)
    and has_queries(@queries, theme.modes)
    and has_variables(@variables, theme.variables)
    and @entries == entries_of(theme)
    and (any written: List<LoadedVariable> {
      has_variables(written, theme.variables)
        and @entries_are_in(written)
        and mean_the_same(written, @variables, @exclusive)
    })
    and @exclusive.size == theme.exclusive.size
    and every at, group in @exclusive {
      group.has_just(positions(theme.exclusive[at], @mode_names))
    }
}

// Whether each mode that the theme refers to exists. is_of passes over those that don't.
pub spec fn Design.has_modes_of(self, theme: Theme) -> Bool {
  (every combined in theme.combinations { @has_modes(combined.modes) })
    and every group in theme.exclusive { @has_modes(group) }
}

spec fn Design.entries_are_in(self, variables: [LoadedVariable]) -> Bool {
  none_is_lost(@entries, variables, @ids, @mode_names)
    and none_is_made_up(@entries, variables, @ids, @mode_names)
}

// Whether each variable has a value in every declared combination, and `causes` says why.
pub spec fn Design.has_every_cause(self) -> Bool {
  are_complete(@variables)
    and @causes.size == @variables.size
    and every id, found in @causes { covers_all(@variables, id, @exclusive, found) }
}

spec fn has_queries(queries: Map<Size, Text>, modes: [Mode]) -> Bool {
  (every at, _ in queries { at < modes.size }) and every at, mode in modes {
    if mode.query is some(text) {
      queries.has(at) and queries.get(at) == query.parse(text)
    } else {
      not queries.has(at)
    }
  }
}

spec fn has_variables(variables: [LoadedVariable], given: [Variable]) -> Bool {
  variables.size == given.size and every id, variable in variables {
    variable.name == given[id].name and variable.kind == given[id].kind
  }
}
