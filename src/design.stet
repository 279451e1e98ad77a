// Checks a caller's Theme, and replaces its names with positions.
part proofs/design

import ../themesheet { Mode, Theme, Variable }
import ./causes { causes_of, closing_modes, covers_all, has_value }
import ./entries {
  Entry, base_entries, combined_entries, entries_of, is_read_as, mode_entries, none_is_lost,
  none_is_made_up, override_entries, positions,
}
import ./meaning { definition, intended, targets_of }
import ./mode_set { ModeSet, are_compatible, subset_is_compatible }
import ./problem { Place, Problem }
import ./repeats { mean_the_same, without_repeats }
import ./resolve {
  Cycle, LoadedVariable, Rule, Value, VariableId, are_complete, follow_aliases, is_circle,
  is_whole_chain, is_written_as, kinds_agree, resolve,
}
import ./syntax/formula { Formula }
import ./syntax/names { is_name, is_word }
import ./syntax/query
import ./syntax/values { Kind, alias_target, literal_kind }
import ./zeros { Zero, has_no_zero, weakest_zero }

pub type Design {
  pub readonly variables: List<LoadedVariable> = [],
  pub readonly exclusive: List<ModeSet> = [],
  // For each variable, the combinations that its values come from.
  pub readonly causes: List<Set<ModeSet>> = [],
  pub readonly mode_names: List<Text> = [],
  // The media query of each mode that has one, as the sheet writes it.
  pub readonly queries: Map<Size, Text> = Map(),
  ids: Map<Text, VariableId> = Map(),
  // The theme's values that have been added so far.
  entries: ProofOnly<List<Entry>> = proof_only([]),
}
  // Every name, query and literal that can reach the sheet has been checked.
  claim every name in @mode_names { is_word(name.bytes) }
  claim every variable in @variables { is_word(variable.name.bytes) }
  claim every _, text in @queries { query.is_enclosed(text.bytes) }
  claim every variable in @variables {
    every rule in variable.rules { is_written_as(rule.value, variable.kind) }
  }
  claim every variable in @variables {
    every rule in variable.rules { are_compatible(rule.modes.members, @exclusive) }
  }
  // No query can switch on a mode that's ruled out.
  claim every group in @exclusive {
    every mode in group.members { not @queries.has(mode) }
  }
  // No value is hidden by another for the same modes, and no mode by another of the same name.
  claim every variable in @variables {
    every rule in variable.rules {
      every other in variable.rules { rule.modes != other.modes or rule == other }
    }
  }
  claim every at, name in @mode_names { @mode_names.find(name) == at }
  claim every name, id in @ids { id < @variables.size and @variables[id].name == name }
  claim every id, variable in @variables { @ids.get(variable.name) == id }

// Whether the design has just the theme's modes, queries, variables and exclusive groups, and its
// rules mean the same as just the theme's values would.
pub spec fn Design.is_of(self, theme: Theme) -> Bool {
  @mode_names == theme.modes.map(mode => mode.name)
    and has_queries(@queries, theme.modes)
    and has_variables(@variables, theme.variables)
    and @entries == entries_of(theme)
    and (any written: List<LoadedVariable> {
      has_variables(written, theme.variables)
        and @entries_are_in(written)
        and mean_the_same(written, @variables, @exclusive)
    })
    and @exclusive.size == theme.exclusive.size
    and every at, group in @exclusive {
      group.has_just(positions(theme.exclusive[at], @mode_names))
    }
}

// Whether each mode that the theme refers to exists. is_of passes over those that don't.
pub spec fn Design.has_modes_of(self, theme: Theme) -> Bool {
  (every combined in theme.combinations { @has_modes(combined.modes) })
    and every group in theme.exclusive { @has_modes(group) }
}

spec fn Design.entries_are_in(self, variables: [LoadedVariable]) -> Bool {
  none_is_lost(@entries, variables, @ids, @mode_names)
    and none_is_made_up(@entries, variables, @ids, @mode_names)
}

// Whether each variable has a value in every declared combination, and `causes` says why.
pub spec fn Design.has_every_cause(self) -> Bool {
  are_complete(@variables)
    and @causes.size == @variables.size
    and every id, found in @causes { covers_all(@variables, id, @exclusive, found) }
}

spec fn has_queries(queries: Map<Size, Text>, modes: [Mode]) -> Bool {
  (every at, _ in queries { at < modes.size }) and every at, mode in modes {
    if mode.query is some(text) {
      queries.has(at) and queries.get(at) == query.parse(text)
    } else {
      not queries.has(at)
    }
  }
}

spec fn has_variables(variables: [LoadedVariable], given: [Variable]) -> Bool {
  variables.size == given.size and every id, variable in variables {
    variable.name == given[id].name and variable.kind == given[id].kind
  }
}

spec fn have_same_variables(variables: [LoadedVariable], others: [LoadedVariable]) -> Bool {
  variables.size == others.size and every id, variable in variables {
    variable.name == others[id].name and variable.kind == others[id].kind
  }
}

pub fn Design.load(theme: Theme) -> Design fails Problem {
  claim if succeeds { result.is_of(theme) }
  claim if succeeds { result.has_modes_of(theme) }
  claim if succeeds { kinds_agree(result.variables) and result.has_every_cause() }
  claim if succeeds { has_no_zero(result.variables, result.exclusive) }
  claim if succeeds {
    every variable in theme.variables { not variable.name.starts_with("--") }
  }

  var design = Design {}
  for at, mode in theme.modes {
    invariant design.mode_names == theme.modes[..at].map(done => done.name)
    invariant has_queries(design.queries, theme.modes[..at])

    design.add_mode(mode.name)
    if mode.query is some(text) {
      design.queries[at] = query.parse(text) else fail Problem.invalid_query(mode.name, text)
    }
  }

  design.exclusive = theme.exclusive.map(group => design.exclusive_group(group))

  // Every name is added before any value, since a reference may come before its target.
  for at, variable in theme.variables {
    invariant has_variables(design.variables, theme.variables[..at])
    invariant every added in design.variables { added.rules.is_empty() }

    design.add_variable(variable.name, variable.kind)
  }

  if theme.variables.first_where(variable => variable.name.starts_with("--")) is some(prefixed) {
    fail Problem.leading_hyphens(prefixed.name)
  }

  for at, variable in theme.variables {
    invariant has_variables(design.variables, theme.variables)
    invariant design.entries_are_in(design.variables)
    invariant design.entries == base_entries(theme.variables[..at])

    design.add_rule(variable.name, ModeSet.empty(), variable.value, [])
  }

  for at, mode in theme.modes {
    invariant has_variables(design.variables, theme.variables)
    invariant design.entries_are_in(design.variables)
    invariant design.entries == base_entries(theme.variables) + mode_entries(theme.modes[..at])

    design.add_overrides([mode.name], mode.overrides)
  }

  for at, combined in theme.combinations {
    invariant every done in theme.combinations[..at] { design.has_modes(done.modes) }
    invariant design.entries_are_in(design.variables)
    invariant design.entries
      == base_entries(theme.variables)
        + mode_entries(theme.modes)
        + combined_entries(theme.combinations[..at])

    design.add_overrides(combined.modes, combined.overrides)
  }

  proof bases_are_loaded(design, theme)
  design.drop_repeats()
  design.causes = List.filled_by(design.variables.size, id => design.find_causes(id))
  design.check_kinds()
  design.check_zeros()
  design
}

fn Design.add_mode(edit self, name: Str) {
  proved require @entries.is_empty()
  claim if succeeds { @mode_names == old @mode_names + [name] }

  if not is_name(name) { fail Problem.invalid_name(name) }
  if @mode_names.has(name) { fail Problem.duplicate_mode(name) }
  @mode_names.push(name)
}

// A page can keep two attributes apart, but it has no say in when a query matches.
fn Design.exclusive_group(self, names: [Text]) -> ModeSet {
  claim if succeeds {
    @has_modes(names) and result.has_just(positions(names, @mode_names))
  }

  claim if succeeds {
    every mode in result.members { not @queries.has(mode) }
  }

  group = @mode_set(names)
  if group.members.last_where(mode => @queries.has(mode)) is some(mode) {
    fail Problem.exclusive_query(@mode_names[mode])
  }

  group
}

fn Design.add_variable(edit self, name: Str, kind: Kind) {
  proved require @entries.is_empty()
  claim if succeeds {
    @variables == old @variables + [LoadedVariable { name, kind, rules: [] }]
  }

  if not is_name(name) { fail Problem.invalid_name(name) }
  if @ids.has(name) { fail Problem.duplicate_variable(name) }
  @ids[name] = @variables.size
  @variables.push(LoadedVariable { name, kind, rules: [] })
}

fn Design.add_overrides(edit self, mode_names: [Text], overrides: [(Text, Text)]) {
  proved require @entries_are_in(@variables)
  claim have_same_variables(@variables, old @variables), @entries_are_in(@variables)
  claim if succeeds { @has_modes(mode_names) }
  claim if succeeds {
    @entries == old @entries + override_entries(mode_names, overrides)
  }

  modes = @combination(mode_names)
  for (name, text) in overrides { @add_rule(name, modes, text, mode_names) }
}

// The modes' names are only for the proof, which records the entry that the rule came from.
fn Design.add_rule(edit self, name: Str, modes: ModeSet, text: Str, mode_names: [Text]) {
  proved require modes.has_just(positions(mode_names, @mode_names))
  proved require are_compatible(modes.members, @exclusive)
  proved require @entries_are_in(@variables)
  claim have_same_variables(@variables, old @variables), @entries_are_in(@variables)
  claim if succeeds {
    @entries == old @entries + [Entry { modes: mode_names, name, text }]
  }

  id = @id_of(name)
  if @variables[id].rules.any(rule => rule.modes == modes) {
    fail Problem.duplicate_override(@place(id, modes))
  }

  value = @parse_value(id, modes, text.trim())
  @variables[id].rules.push(Rule { modes, value })
  @entries = proof_only(@entries + [Entry { modes: mode_names, name, text }])
}

fn Design.parse_value(self, id: VariableId, modes: ModeSet, text: Str) -> Value {
  proved require id < @variables.size
  claim if succeeds { is_read_as(text, result, @ids) }
  claim if succeeds { is_written_as(result, @variables[id].kind) }

  if alias_target(text) is some(name) { return :alias(@target_named(name, id, modes)) }
  kind = @variables[id].kind
  if literal_kind(text) == kind { return :literal(text) }
  if Formula.parse(text) is some(formula) and formula.kind == kind {
    targets = formula.names.map(name => @target_named(name, id, modes))
    return :formula(Frozen.of(formula), targets)
  }

  fail Problem.invalid_value(@place(id, modes), kind, text)
}

fn Design.target_named(self, name: Str, id: VariableId, modes: ModeSet) -> VariableId {
  claim if succeeds { @ids.get(name) == result }

  @ids.get(name) else fail Problem.unknown_target(@place(id, modes), name)
}

fn Design.drop_repeats(edit self) {
  proved require are_complete(@variables)
  claim have_same_variables(@variables, old @variables), are_complete(@variables)
  claim mean_the_same(old @variables, @variables, @exclusive)

  @variables = @variables.map(variable => without_repeats(variable, @exclusive))
}

fn Design.find_causes(self, id: VariableId) -> Set<ModeSet> {
  proved require id < @variables.size, are_complete(@variables)
  claim if succeeds { covers_all(@variables, id, @exclusive, result) }
  claim if fails problem {
    problem is :circular_alias(_, names) and any cycle: Cycle {
      are_compatible(cycle.active.members, @exclusive)
        and is_circle(@variables, cycle.active.members, cycle.chain)
        and @are_names_of(names, cycle.chain)
    }
  }

  causes_of(@variables, id, @exclusive) catch cycle {
    place = @place(cycle.chain[0], closing_modes(@variables, cycle))
    fail Problem.circular_alias(place, @chain_names(cycle.chain))
  }
}

fn Design.check_kinds(self) {
  proved require @has_every_cause()
  claim succeeds == kinds_agree(@variables)

  for id, variable in @variables {
    for rule in variable.rules {
      if rule.value.first_target(target => @variables[target].kind != variable.kind)
          is some(wrong) {
        fail @wrong_kind(id, rule, wrong)
      }
    }
  }
}

fn Design.wrong_kind(self, id: VariableId, rule: Rule, target: VariableId) -> Problem {
  proved require @has_every_cause(), id < @variables.size, @variables[id].rules.has(rule)
  proved require targets_of(rule.value).has(target)
  claim result is :wrong_kind(_, _, names) and any chain: List<VariableId> {
    is_whole_chain(@variables, target, rule.modes.members, chain)
      and @are_names_of(names, [id] + chain)
  }

  // A rule is the strongest that applies when just its own modes are on.
  links = [id] + follow_aliases(@variables, target, rule.modes)
  :wrong_kind(@place(id, rule.modes), @variables[id].kind, @chain_names(links))
}

fn Design.check_zeros(self) {
  proved require @has_every_cause()
  claim succeeds == has_no_zero(@variables, @exclusive)
  claim if fails problem {
    problem is :unitless_zero(place, names) and any zero: Zero {
      zeros.is_real(@variables, zero)
        and zeros.has_no_zero_in_part(@variables, zero.active)
        and zero.active.has_just(positions(place.modes, @mode_names))
        and @are_names_of(names, [zero.variable_id] + zero.aliases)
    }
  }

  zero = weakest_zero(@variables, @causes, proof_only(@exclusive)) else return
  names = @chain_names([zero.variable_id] + zero.aliases)
  fail Problem.unitless_zero(@place(zero.variable_id, zero.active), names)
}

fn Design.chain_names(self, chain: [VariableId]) -> List<Text> {
  claim @are_names_of(result, chain)

  chain.map(link => @variables[link].name)
}

spec fn Design.are_names_of(self, names: [Text], chain: [VariableId]) -> Bool {
  names.size == chain.size and every at, link in chain { @variables.get(link)?.name == names[at] }
}

pub fn Design.id_of(self, name: Str) -> VariableId fails Problem {
  claim succeeds == @variables.any(variable => variable.name == name)
  claim if succeeds { result < @variables.size and @variables[result].name == name }

  @ids.get(name) else fail :unknown_variable(name)
}

// Whether these are all names of modes, and no two of them are exclusive.
pub spec fn Design.declares(self, names: [Text]) -> Bool {
  @has_modes(names) and are_compatible(positions(names, @mode_names), @exclusive)
}

spec fn Design.has_modes(self, names: [Text]) -> Bool {
  every name in names { @mode_names.has(name) }
}

// Returns the declared combination of the modes that have these names.
pub fn Design.combination(self, names: [Text]) -> ModeSet fails Problem {
  claim never panics
  claim succeeds == @declares(names)
  claim if succeeds { are_compatible(result.members, @exclusive) }
  claim if succeeds { result.has_just(positions(names, @mode_names)) }

  modes = @mode_set(names)
  proof subset_is_compatible(positions(names, @mode_names), modes.members, @exclusive)
  if not modes.is_declared(@exclusive) { fail :undeclared_combination(@names_of(modes)) }
  modes
}

fn Design.mode_set(self, names: [Text]) -> ModeSet {
  claim succeeds == @has_modes(names)
  claim if succeeds { result.has_just(positions(names, @mode_names)) }

  ModeSet.of(names.map(name => @mode_names.find(name) else fail Problem.unknown_mode(name)))
}

// Returns the modes' names, in the theme's order.
pub fn Design.names_of(self, modes: ModeSet) -> List<Text> {
  claim every name in result { is_word(name.bytes) }
  claim modes.has_just(positions(result, @mode_names))

  modes.members.reversed().map(mode => @mode_names[mode])
}

// Returns the modes' queries, in the theme's order and without repeats.
pub fn Design.queries_of(self, modes: ModeSet) -> List<Text> {
  claim every text in result { query.is_enclosed(text.bytes) }

  Set.of(modes.members.reversed().map(mode => @queries[mode])).keys()
}

fn Design.place(self, id: VariableId, modes: ModeSet) -> Place {
  Place { variable: @variables[id].name, modes: @names_of(modes) }
}

pub fn Design.resolve(self, id: VariableId, active: ModeSet) -> Text {
  proved require @has_every_cause(),
    id < @variables.size,
    are_compatible(active.members, @exclusive)
  claim never panics
  claim intended(@variables, id, active.members) == result.bytes

  proof has_value(@variables, id, @exclusive, @causes[id], active.members)
  resolve(@variables, id, active)
}

// Whether the variable is given the same literal, alias or formula in these modes as in the base.
pub fn Design.keeps_definition(self, id: VariableId, active: ModeSet) -> Bool {
  proved require are_complete(@variables), id < @variables.size
  claim never panics
  claim result == (definition(@variables, id, active.members) == definition(@variables, id, []))

  @variables[id].rule_in(active).value == @variables[id].rule_in(ModeSet.empty()).value
}
