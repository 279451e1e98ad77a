// Stage 4 of the planner (plan.stet). Decides where one variable is declared, given that a mode can
// be on by its attribute or its query.
//
// A query that matches is like an attribute on the root element. CSS can't ask for one or the
// other, so each condition is repeated for each choice of which modes come from their queries.
part proofs/scopes

import ../cascade { has_modes_on, is_possible, matches, modes_on }
import ../design { Design }
import ../meaning { definition }
import ../mode_set { AnyModes, ModeSet, are_compatible, is_subset }
import ../resolve { VariableId }
import ./conditions { Condition, is_on }
import ./effects { is_alike }
import ./merge { Merged, fires, merge_conditions }

// Where a block applies. The queries of the `queried` modes have to match, and the rest of the
// condition's modes have to be on by attributes. Then it matches an element whose attribute has one
// of the triggers, or the root element if there are none. The strongest condition that matches
// wins.
pub data Scope { condition: Condition, queried: ModeSet, triggers: ModeSet }

// This is the order of the blocks in the sheet, so `condition` has to be the first field.
pub Scope is Ordered

// Returns the modes that an attribute has to list.
pub fn Scope.listed(self) -> List<Size> {
  claim every mode: Size { result.has(mode) == needs_listed(self, mode) }

  @condition.modes.members.filter(mode => not @queried.has(mode))
}

pub fn Scope.is_for_root(self) -> Bool { @triggers.is_empty() }

// Whether it matches a root element that lists these modes, while these have matching queries.
fn Scope.matches_root(self, matching: [Size], listed: [Size]) -> Bool {
  claim result == is_on_root(self, matching, listed)

  @queried.members.all(mode => matching.has(mode))
    and @condition.modes.members.all(mode => @queried.has(mode) or listed.has(mode))
    and (@is_for_root() or @triggers.members.any(mode => listed.has(mode)))
}

pub spec fn wins_on_element(
  scope: Scope,
  scopes: [Scope],
  matching: [Size],
  path: [List<Size>],
) -> Bool {
  matches(scope, matching, path) and every other in scopes {
    if matches(other, matching, path) { other.condition <= scope.condition }
  }
}

// Whether the scope that wins has the right definition, or else the element can inherit.
pub spec fn is_right_on(
  design: Design,
  id: VariableId,
  scopes: [Scope],
  matching: [Size],
  path: [List<Size>],
) -> Bool {
  opaque
  active = matching + modes_on(path)
  (every scope in scopes {
    if wins_on_element(scope, scopes, matching, path) {
      definition(design.variables, id, scope.condition.modes.members)
        == definition(design.variables, id, active)
    }
  })
    and ((any scope in scopes { matches(scope, matching, path) })
      or (path.size > 1
        and is_alike(design.variables, id, matching + modes_on(path[..path.size - 1]), active)))
}

pub spec fn scopes_are_right(design: Design, id: VariableId, scopes: [Scope]) -> Bool {
  opaque
  every page: AnyPage {
    if page.path.size > 0 and is_possible(design, page.matching, modes_on(page.path)) {
      is_right_on(design, id, scopes, page.matching, page.path)
    }
  }
}

// Lets a claim range over paths of any length.
spec data AnyPage { matching: List<Size>, path: List<List<Size>> }

pub fn scopes_of(design: Design, id: VariableId) -> List<Scope> {
  proved require design.has_every_cause(), id < design.variables.size
  claim scopes_are_right(design, id, result)

  merged = merge_conditions(design, id)
  var scopes = List<Scope>()
  for condition, triggers in merged {
    spec earlier = scopes
    added = variants_of(design, condition, triggers)
    scopes += added
    proof variants_stay(design, added, scopes, condition, triggers)
    prove every done, its in merged {
      if has_variants(design, earlier, done, its) { has_variants(design, scopes, done, its) }
    } by {
      variants_stay(design, earlier, scopes, done, its)
    }
  }

  proof all_variants_suffice(design, id, merged, scopes)
  drop_needless(edit scopes, design, id, proof_only(merged))
  proof sufficient_scopes_are_right(design, id, merged, scopes)
  scopes
}

fn variants_of(design: Design, condition: Condition, triggers: [Size]) -> List<Scope> {
  claim every scope in result { scope.condition == condition and is_variant(scope, triggers) }
  claim has_variants(design, result, condition, triggers)

  choices = query_choices(design, condition.modes)
  scopes = choices.flat_map(queried => variants_under(design, condition, triggers, queried))
  proof choices_cover(design, condition, triggers, choices, scopes)
  scopes
}

// Returns each set of these modes that could be on by their queries.
fn query_choices(design: Design, modes: ModeSet) -> List<ModeSet> {
  claim has_choices(design, result, modes.members)

  var choices: List<ModeSet> = [ModeSet.empty()]
  for at, mode in modes.members {
    // Whichever of the modes so far a page lists, one choice takes the rest from their queries.
    invariant has_choices(design, choices, modes.members[..at])

    spec earlier = choices
    if design.queries.has(mode) { choices += choices.map(choice => choice.plus(mode)) }
    proof choices_grow(design, earlier, choices, modes.members[..at], mode)
  }

  choices
}

// A trigger's query only switches it on at the root. That needs a scope of its own, unless the root
// would have to list another trigger anyway.
fn variants_under(
  design: Design,
  condition: Condition,
  triggers: [Size],
  queried: ModeSet,
) -> List<Scope> {
  claim every scope in result { scope.condition == condition and is_variant(scope, triggers) }
  claim has_variants_under(design, result, condition, triggers, queried)

  left = ModeSet.of(triggers.filter(trigger => not queried.has(trigger)))
  var scopes: List<Scope> = [Scope { condition, queried, triggers: left }]
  if left.members.any(trigger => condition.modes.has(trigger)) { return scopes }
  for at, trigger in triggers {
    invariant scopes.has(Scope { condition, queried, triggers: left })
    invariant every scope in scopes { scope.condition == condition and is_variant(scope, triggers) }
    invariant every done in triggers[..at] {
      not design.queries.has(done) or has_root(scopes, condition, queried, done)
    }

    if not design.queries.has(trigger) { continue }
    scopes.push_unique(Scope {
      condition,
      queried: queried.plus(trigger),
      triggers: ModeSet.empty(),
    })
  }

  scopes
}

fn Scope.is_combined(self) -> Bool { @condition.modes.union(@queried).members.size > 1 }

// A combined block is often there for one mode nested in another. On the root element nothing is
// nested, so the weaker blocks may be right without it. A single mode's query always gets a block
// like the mode's own.
fn drop_needless(
  edit scopes: List<Scope>,
  design: Design,
  id: VariableId,
  merged: ProofOnly<Merged>,
) {
  proved require id < design.variables.size, suffice(design, id, merged, scopes)
  claim suffice(design, id, merged, scopes)

  // The weakest come first, since a block may be there just to undo one that's left out.
  for scope in scopes.filter(each => each.is_for_root() and each.is_combined()).sorted() {
    if scopes.any(rival => scope.corrects(rival, scopes, design, id)) { continue }
    spec earlier = scopes
    scopes.retain(other => other != scope)
    proof needless_can_go(design, id, merged, earlier, scopes, scope)
  }
}

// Whether the rival would be a wrong winner on the root element, without this scope. Only one
// that's for the root can be, since the strongest with a trigger is always right. And if it would
// win anywhere, it does so where just what the two ask for is on.
fn Scope.corrects(self, rival: Scope, scopes: [Scope], design: Design, id: VariableId) -> Bool {
  claim result or is_harmless_rival(design, id, scopes, self, rival)

  if not rival.is_for_root() or rival.condition >= @condition { return false }
  variable = design.variables[id]
  modes = @condition.modes
  others = rival.condition.modes
  if variable.rule_in(others).value == variable.rule_in(modes).value { return false }
  if not modes.union(others).is_declared(design.exclusive) { return false }
  (queried, listed) = (@queried.members + rival.queried.members, @listed() + rival.listed())
  not scopes.any(other => {
    other.matches_root(queried, listed) and other.condition > rival.condition and other != self
  })
}
