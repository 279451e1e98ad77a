// Reads a caller's Theme into a Design, and refuses a name or a value that's wrong by itself.
part of design

import ../../themesheet { Combination }
import ../entries { base_entries, combined_entries, is_read_as, mode_entries, override_entries }
import ../repeats { without_repeats }
import ../resolve { Value }
import ../syntax/formula { Formula }
import ../syntax/names { is_name }
import ../syntax/values { Kind, alias_target, literal_kind }

// Fails with the first problem that it finds, so the order of its steps is the order in which
// problems are reported.
pub fn Design.load(theme: Theme) -> Design fails Problem {
  claim if succeeds { result.is_of(theme) }
  claim if succeeds { result.has_modes_of(theme) }
  claim if succeeds { kinds_agree(result.variables) and result.has_every_cause() }
  claim if succeeds { has_no_zero(result.variables, result.exclusive) }
  claim if succeeds {
    every variable in theme.variables { not variable.name.starts_with("--") }
  }

  var design = Design {}

  // Every name is added before any value, since a reference may come before its target.
  design.add_modes(theme.modes)
  design.exclusive = theme.exclusive.map(group => design.exclusive_group(group))
  design.add_variables(theme.variables)
  check_leading_hyphens(theme.variables)

  design.add_base_values(theme.variables)
  design.add_mode_values(theme.modes)
  design.add_combined_values(theme.combinations)
  proof bases_are_loaded(design, theme)
  design.drop_repeats()

  // Finding the causes refuses circles, so that the last two checks can follow a chain to its end.
  design.causes = List.filled_by(design.variables.size, id => design.find_causes(id))
  design.check_kinds()
  design.check_zeros()
  design
}

fn Design.add_modes(edit self, modes: [Mode]) {
  proved require @entries.is_empty(),
    @exclusive.is_empty(),
    @mode_names.is_empty(),
    @queries.is_empty()
  claim if succeeds {
    @mode_names == modes.map(mode => mode.name) and has_queries(@queries, modes)
  }

  for at, mode in modes {
    @add_mode(mode.name)
    if mode.query is some(text) {
      @queries[at] = query.parse(text) else fail Problem.invalid_query(mode.name, text)
    }
  }
}

fn Design.add_mode(edit self, name: Str) {
  proved require @entries.is_empty()
  claim if succeeds { @mode_names == old @mode_names + [name] }

  if not is_name(name) { fail Problem.invalid_name(name) }
  if @mode_names.has(name) { fail Problem.duplicate_mode(name) }
  @mode_names.push(name)
}

// A page can keep two attributes apart, but it has no say in when a query matches.
fn Design.exclusive_group(self, names: [Text]) -> ModeSet {
  claim if succeeds {
    @has_modes(names) and result.has_just(positions(names, @mode_names))
  }

  claim if succeeds {
    every mode in result.members { not @queries.has(mode) }
  }

  group = @mode_set(names)
  if group.members.last_where(mode => @queries.has(mode)) is some(mode) {
    fail Problem.exclusive_query(@mode_names[mode])
  }

  group
}

fn Design.add_variables(edit self, given: [Variable]) {
  proved require @entries.is_empty(), @variables.is_empty()
  claim if succeeds { has_variables(@variables, given) }
  claim every added in @variables { added.rules.is_empty() }

  for variable in given { @add_variable(variable.name, variable.kind) }
}

fn Design.add_variable(edit self, name: Str, kind: Kind) {
  proved require @entries.is_empty()
  claim if succeeds {
    @variables == old @variables + [LoadedVariable { name, kind, rules: [] }]
  }

  if not is_name(name) { fail Problem.invalid_name(name) }
  if @ids.has(name) { fail Problem.duplicate_variable(name) }
  @ids[name] = @variables.size
  @variables.push(LoadedVariable { name, kind, rules: [] })
}

// This is a step of its own, so that any name that's invalid or repeated is reported as that first.
// It comes before the values, or `var(--ink)` would be blamed for missing a variable named `--ink`.
fn check_leading_hyphens(variables: [Variable]) {
  claim succeeds == every variable in variables { not variable.name.starts_with("--") }

  if variables.first_where(variable => variable.name.starts_with("--")) is some(prefixed) {
    fail Problem.leading_hyphens(prefixed.name)
  }
}

fn Design.add_base_values(edit self, given: [Variable]) {
  proved require @entries_are_in(@variables)
  claim have_same_variables(@variables, old @variables), @entries_are_in(@variables)
  claim if succeeds { @entries == old @entries + base_entries(given) }

  for variable in given {
    @add_rule(variable.name, ModeSet.empty(), variable.value, proof_only([]))
  }
}

fn Design.add_mode_values(edit self, modes: [Mode]) {
  proved require @entries_are_in(@variables)
  claim have_same_variables(@variables, old @variables), @entries_are_in(@variables)
  claim if succeeds { @entries == old @entries + mode_entries(modes) }

  for mode in modes { @add_overrides([mode.name], mode.overrides) }
}

fn Design.add_combined_values(edit self, combinations: [Combination]) {
  proved require @entries_are_in(@variables)
  claim have_same_variables(@variables, old @variables), @entries_are_in(@variables)
  claim if succeeds { @entries == old @entries + combined_entries(combinations) }
  claim if succeeds {
    every combined in combinations { @has_modes(combined.modes) }
  }

  for combined in combinations { @add_overrides(combined.modes, combined.overrides) }
}

fn Design.add_overrides(edit self, mode_names: [Text], overrides: [(Text, Text)]) {
  proved require @entries_are_in(@variables)
  claim have_same_variables(@variables, old @variables), @entries_are_in(@variables)
  claim if succeeds { @has_modes(mode_names) }
  claim if succeeds {
    @entries == old @entries + override_entries(mode_names, overrides)
  }

  modes = @combination(mode_names)
  for (name, text) in overrides { @add_rule(name, modes, text, proof_only(mode_names)) }
}

// The proof records the entry that the rule came from, which has its modes by name.
fn Design.add_rule(
  edit self,
  name: Str,
  modes: ModeSet,
  text: Str,
  mode_names: ProofOnly<List<Text>>,
) {
  proved require modes.has_just(positions(mode_names, @mode_names))
  proved require are_compatible(modes.members, @exclusive)
  proved require @entries_are_in(@variables)
  claim have_same_variables(@variables, old @variables), @entries_are_in(@variables)
  claim if succeeds {
    @entries == old @entries + [Entry { modes: mode_names, name, text }]
  }

  id = @id_of(name)
  if @variables[id].rules.any(rule => rule.modes == modes) {
    fail Problem.duplicate_override(@place(id, modes))
  }

  value = @parse_value(id, modes, text.trim())
  @variables[id].rules.push(Rule { modes, value })
  @entries = proof_only(@entries + [Entry { modes: mode_names, name, text }])
}

fn Design.parse_value(self, id: VariableId, modes: ModeSet, text: Str) -> Value {
  proved require id < @variables.size
  claim if succeeds { is_read_as(text, result, @ids) }
  claim if succeeds { is_written_as(result, @variables[id].kind) }

  if alias_target(text) is some(name) { return :alias(@target_named(name, id, modes)) }
  kind = @variables[id].kind
  if literal_kind(text) == kind { return :literal(text) }
  if Formula.parse(text) is some(formula) and formula.kind == kind {
    targets = formula.names.map(name => @target_named(name, id, modes))
    return :formula(Frozen.of(formula), targets)
  }

  fail Problem.invalid_value(@place(id, modes), kind, text)
}

fn Design.target_named(self, name: Str, id: VariableId, modes: ModeSet) -> VariableId {
  claim if succeeds { @ids.get(name) == result }

  @ids.get(name) else fail Problem.unknown_target(@place(id, modes), name)
}

fn Design.drop_repeats(edit self) {
  proved require are_complete(@variables)
  claim have_same_variables(@variables, old @variables), are_complete(@variables)
  claim mean_the_same(old @variables, @variables, @exclusive)

  @variables = @variables.map(variable => without_repeats(variable, @exclusive))
}

spec fn have_same_variables(variables: [LoadedVariable], others: [LoadedVariable]) -> Bool {
  variables.size == others.size and every id, variable in variables {
    variable.name == others[id].name and variable.kind == others[id].kind
  }
}
