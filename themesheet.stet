// Writes CSS variables for a theme whose modes can be combined, or applied to just one panel.
//
// Describe the theme as a Theme, and pass it to `compile`.

pub module

import ./src/cascade
import ./src/causes { has_value, same_modes_agree }
import ./src/css
import ./src/design { Design }
import ./src/entries { positions }
import ./src/meaning { definition, intended }
import ./src/mode_set { ModeSet, are_compatible }
import ./src/planner/plan
import ./src/problem
import ./src/resolve
import ./src/syntax/values
import ./src/zeros

// The cases are `color` and `size`.
pub type Kind = values.Kind

// Why a theme or a lookup was refused. It prints as a message for the designer.
pub type Problem = problem.Problem
pub type Place = problem.Place

// A variable and its base value. The name has no leading `--`. The value is a CSS color or length,
// `var(--other)` for an alias of another variable of the same kind, or a formula of such variables,
// as in `calc(var(--gap) * 2)`. README.md says where a formula may have a reference, and lists the
// colors, which leave out the deprecated system colors and those with a calculation in a channel.
pub data Variable { name: Text, kind: Kind, value: Text }

pub data Mode {
  name: Text,
  // Each override is a variable's name, and the value that it has while the mode is on.
  overrides: List<(Text, Text)> = [],
  // One feature and its value, such as `(prefers-color-scheme: dark)`. While this media query
  // matches, the mode is on for the whole page.
  query: Text? = none,
}

// Overrides that apply only where all of these modes are on.
pub data Combination { modes: List<Text>, overrides: List<(Text, Text)> }

pub data Theme {
  // A reference may come before or after its target.
  variables: List<Variable>,
  // Where two modes override one variable, the later one wins, however they're nested.
  modes: List<Mode> = [],
  // An override for more modes wins over one for fewer.
  combinations: List<Combination> = [],
  // Groups of modes of which at most one is ever on, counting an element's ancestors. Every other
  // set of modes is a declared combination. A mode that has a query can't be in a group.
  exclusive: List<List<Text>> = [],
}

pub fn color(name: Str, value: Str) -> Variable { Variable { name, kind: :color, value } }

pub fn size(name: Str, value: Str) -> Variable { Variable { name, kind: :size, value } }

// A theme that has been checked in every declared combination.
pub type Sheet { design: Design }
  claim resolve.kinds_agree(@design.variables)
  claim @design.has_every_cause()
  claim zeros.has_no_zero(@design.variables, @design.exclusive)

// Checks a theme, and fails with the first problem that it finds.
pub fn compile(theme: Theme) -> Sheet fails Problem {
  // The sheet gives each of the theme's values, for just the modes that it was given for, and no
  // others.
  claim if succeeds { result.design.is_of(theme) }

  // A misspelled mode is never ignored.
  claim if succeeds { result.design.has_modes_of(theme) }

  // The sheet adds `--` to each name, so a page would never find one that had it already.
  claim if succeeds {
    every variable in theme.variables { not variable.name.starts_with("--") }
  }

  Sheet { design: Design.load(theme) }
}

// A theme that's accepted has no circle of references in any declared combination.
pub proof fn has_no_circle(sheet: Sheet, active: [Size], chain: [Size]) {
  claim if are_compatible(active, sheet.design.exclusive) {
    not resolve.is_circle(sheet.design.variables, active, chain)
  }

  loaded = sheet.design
  if are_compatible(active, loaded.exclusive)
      and resolve.is_circle(loaded.variables, active, chain) {
    resolve.circle_has_no_value(loaded.variables, active, chain)

    // But the search for causes found a value for every variable.
    has_value(loaded.variables, chain[0], loaded.exclusive, loaded.causes[chain[0]], active)
  }
}

// Returns the style sheet. An element switches modes on for itself and all that's inside it by
// listing them in an attribute, as in `<aside data-theme="dark compact">`. A mode that has a
// media query is also on for the whole page while that matches.
pub fn Sheet.css(self) -> Text {
  // The blocks that it writes give every variable its intended value, on every element whose modes
  // are a declared combination, whichever queries match.
  // - That a browser reads their text as those blocks is only tested.
  claim any css.write(design, blocks) returned text {
    identical(design, @design) and cascade.gives_intended_values(design, blocks) and result == text
  }

  css.write(@design, plan.blocks(@design))
}

// Returns the color or length that a variable resolves to where these modes are on. For a formula,
// that's its text with each reference replaced by what it resolves to. No arithmetic is done.
pub fn Sheet.value(self, name: Str, modes: [Text] = []) -> Text fails Problem {
  spec asked = positions(modes, @design.mode_names)

  claim never panics

  // It answers for every variable in every declared combination, and refuses anything else.
  claim succeeds
    == (@design.variables.any(variable => variable.name == name) and @design.declares(modes))

  // The answer is the variable's intended value in just those modes.
  claim every id, variable in @design.variables {
    if succeeds and variable.name == name { intended(@design.variables, id, asked) == result.bytes }
  }

  // A color never resolves to a size, nor a size to a color. It's a plain value of the variable's
  // kind, or a formula of that kind that's filled with the values of variables of that kind.
  claim if succeeds {
    any variable in @design.variables {
      variable.name == name and resolve.is_of_kind(@design.variables, asked, result, variable.kind)
    }
  }

  id = @design.id_of(name)
  active = @design.combination(modes)
  proof same_modes_agree(@design.variables, id, active.members, asked)
  text = @design.resolve(id, active)
  proof resolve.kind_is_kept(@design.variables, id, asked, text, @design.variables.size)
  text
}

// A variable that resolves to `value`, where the base has `base`. If `is_through_alias`, its own
// definition is the base's, and it differs only because of what it refers to.
pub data Change { name: Text, base: Text, value: Text, is_through_alias: Bool }

// Returns the variables that differ from the base where these modes are on, in the theme's order.
pub fn Sheet.changes(self, modes: [Text]) -> List<Change> fails Problem {
  spec asked = positions(modes, @design.mode_names)

  claim never panics
  claim succeeds == @design.declares(modes)
  claim if succeeds {
    are_changes(result, @design.variables, asked, @design.variables.size)
  }

  active = @design.combination(modes)
  var changes = List<Change>()
  for id, variable in @design.variables {
    // The list has the changes of the variables so far.
    invariant are_changes(changes, @design.variables, asked, id)

    proof same_modes_agree(@design.variables, id, active.members, asked)
    base = @design.resolve(id, ModeSet.empty())
    value = @design.resolve(id, active)
    if value == base { continue }
    is_through_alias = @design.keeps_definition(id, active)
    changes.push(Change { name: variable.name, base, value, is_through_alias })
  }

  changes
}

// Whether there's one change, in order, for each of the first `count` variables that differs.
spec fn are_changes(
  changes: [Change],
  variables: [resolve.LoadedVariable],
  active: [Size],
  count: Size,
) -> Bool {
  require count <= variables.size

  if count == 0 { return changes.is_empty() }
  id = count - 1
  if intended(variables, id, active) == intended(variables, id, []) {
    return are_changes(changes, variables, active, id)
  }

  changes.last() is some(change)
    and change.name == variables[id].name
    and intended(variables, id, []) == change.base.bytes
    and intended(variables, id, active) == change.value.bytes
    and change.is_through_alias
      == (definition(variables, id, active) == definition(variables, id, []))
    and are_changes(changes[..changes.size - 1], variables, active, id)
}
