// Goes from names to positions and back, and finds a variable's value.
part of design

import ../causes { has_value }
import ../meaning { definition, intended }
import ../mode_set { subset_is_compatible }
import ../resolve { resolve }

pub fn Design.id_of(self, name: Str) -> VariableId fails Problem {
  claim succeeds == @variables.any(variable => variable.name == name)
  claim if succeeds { result < @variables.size and @variables[result].name == name }

  @ids.get(name) else fail :unknown_variable(name)
}

// Whether these are all names of modes, and no two of them are exclusive.
pub spec fn Design.declares(self, names: [Text]) -> Bool {
  @has_modes(names) and are_compatible(positions(names, @mode_names), @exclusive)
}

spec fn Design.has_modes(self, names: [Text]) -> Bool {
  every name in names { @mode_names.has(name) }
}

// Returns the declared combination of the modes that have these names.
pub fn Design.combination(self, names: [Text]) -> ModeSet fails Problem {
  claim never panics
  claim succeeds == @declares(names)
  claim if succeeds { are_compatible(result.members, @exclusive) }
  claim if succeeds { result.has_just(positions(names, @mode_names)) }

  modes = @mode_set(names)
  proof subset_is_compatible(positions(names, @mode_names), modes.members, @exclusive)
  if not modes.is_declared(@exclusive) { fail :undeclared_combination(@names_of(modes)) }
  modes
}

fn Design.mode_set(self, names: [Text]) -> ModeSet {
  claim succeeds == @has_modes(names)
  claim if succeeds { result.has_just(positions(names, @mode_names)) }

  ModeSet.of(names.map(name => @mode_names.find(name) else fail Problem.unknown_mode(name)))
}

// Returns the modes' names, in the theme's order.
pub fn Design.names_of(self, modes: ModeSet) -> List<Text> {
  claim every name in result { is_word(name.bytes) }
  claim modes.has_just(positions(result, @mode_names))

  modes.members.reversed().map(mode => @mode_names[mode])
}

// Returns the modes' queries, in the theme's order and without repeats.
pub fn Design.queries_of(self, modes: ModeSet) -> List<Text> {
  claim every text in result { query.is_enclosed(text.bytes) }

  Set.of(modes.members.reversed().map(mode => @queries[mode])).keys()
}

pub fn Design.resolve(self, id: VariableId, active: ModeSet) -> Text {
  proved require @has_every_cause(),
    id < @variables.size,
    are_compatible(active.members, @exclusive)
  claim never panics
  claim intended(@variables, id, active.members) == result.bytes

  // The search for causes has ruled out a circle, so the lookup ends.
  proof has_value(@variables, id, @exclusive, @causes[id], active.members)
  resolve(@variables, id, active)
}

// Whether the variable is given the same literal, alias or formula in these modes as in the base.
pub fn Design.keeps_definition(self, id: VariableId, active: ModeSet) -> Bool {
  proved require are_complete(@variables), id < @variables.size
  claim never panics
  claim result == (definition(@variables, id, active.members) == definition(@variables, id, []))

  @variables[id].rule_in(active).value == @variables[id].rule_in(ModeSet.empty()).value
}
