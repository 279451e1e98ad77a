// Decides where one token is declared, given that a mode can be on by its attribute or its query.
//
// A query that matches is like an attribute on the root element. CSS can't ask for one or the
// other, so each selector is repeated for each choice of which modes come from their queries.
part proofs/scopes

import ./cascade { has_modes_on, is_possible, matches, modes_on }
import ./design { Design }
import ./meaning { definition }
import ./mode_set { AnyModes, ModeSet, are_compatible, is_subset }
import ./selectors as by_token { Selectors, fires, is_selector }
import ./trigger as one_mode { is_alike }

// Where a block applies. All of its modes have to be on: the `queried` ones by their queries, and
// the others by attributes. Then it matches an element whose attribute has one of the triggers, or
// the root element if there are none. Of the blocks that match, the strongest modes win.
//
// The triggers are only those of the modes that need the block. On the others it could hide the
// right declaration, and the blocks that mend that would double with each conflicting mode.
pub data Scope { modes: ModeSet, queried: ModeSet, triggers: ModeSet }

// This is the order of the blocks in the sheet, so `modes` has to be the first field.
pub Scope is Ordered

// Returns the modes that an attribute has to list.
pub fn Scope.listed(self) -> List<Size> { @modes.modes.filter(mode => not @queried.has(mode)) }

pub fn Scope.is_for_root(self) -> Bool { @triggers.is_empty() }

// Whether each of its modes is on in the way that it asks for.
fn Scope.is_on(self, queried: [Size], listed: [Size]) -> Bool {
  claim result == has_modes_on(self, queried, listed)

  @modes.modes.all(mode => if @queried.has(mode) { queried.has(mode) } else { listed.has(mode) })
}

// Whether CSS can be written for it. Only the base has neither a trigger nor a query.
pub spec fn is_scope(scope: Scope) -> Bool {
  (modes, queried, triggers) = (scope.modes.modes, scope.queried.modes, scope.triggers.modes)
  is_subset(queried, modes)
    and (every trigger in triggers { modes.has(trigger) and not queried.has(trigger) })
    and (modes.size == 0 or triggers.size > 0 or queried.size > 0)
}

pub spec fn wins(scope: Scope, scopes: [Scope], matching: [Size], path: [List<Size>]) -> Bool {
  matches(scope, matching, path) and every other in scopes {
    if matches(other, matching, path) { other.modes <= scope.modes }
  }
}

// Whether the scope that wins has the right definition, or else the element can inherit.
pub spec fn is_right_on(
  design: Design,
  token: Size,
  scopes: [Scope],
  matching: [Size],
  path: [List<Size>],
) -> Bool {
  opaque
  active = matching + modes_on(path)
  (every scope in scopes {
    if wins(scope, scopes, matching, path) {
      definition(design.tokens, token, scope.modes.modes)
        == definition(design.tokens, token, active)
    }
  })
    and ((any scope in scopes { matches(scope, matching, path) })
      or (path.size > 1
        and is_alike(design.tokens, token, matching + modes_on(path[..path.size - 1]), active)))
}

pub spec fn are_right(design: Design, token: Size, scopes: [Scope]) -> Bool {
  opaque
  (every scope in scopes { is_scope(scope) }) and every page: AnyPage {
    if page.path.size > 0 and is_possible(design, page.matching, modes_on(page.path)) {
      is_right_on(design, token, scopes, page.matching, page.path)
    }
  }
}

// Lets a claim range over paths of any length.
spec data AnyPage { matching: List<Size>, path: List<List<Size>> }

pub fn scopes_of(design: Design, token: Size) -> List<Scope> {
  proved require design.has_every_cause(), token < design.tokens.size
  claim are_right(design, token, result)

  selectors = by_token.selectors_of(design, token)
  var scopes = List<Scope>()
  for modes, triggers in selectors { add_variants(edit scopes, design, modes, triggers) }

  proof all_variants_suffice(design, token, selectors, scopes)
  drop_needless(edit scopes, design, token, proof_only(selectors))
  proof scopes_are_right(design, token, selectors, scopes)
  scopes
}

// A query only switches its mode on at the root, which any trigger that's left already covers.
fn add_variants(edit scopes: List<Scope>, design: Design, modes: ModeSet, triggers: [Size]) {
  spec count = old scopes.size

  claim scopes.size > count and scopes[..count] == old scopes
  claim every scope in scopes[count..] { is_variant(scope, modes, triggers) }
  claim has_variants(design, scopes, modes)

  first = scopes.size
  scopes.push(Scope { modes, queried: ModeSet.empty(), triggers: ModeSet.of(triggers) })
  for at, mode in modes.modes {
    // Whichever of the modes so far a page lists, one scope takes the rest from their queries.
    invariant has_choices(design, scopes[first..], modes.modes[..at])

    spec earlier = scopes[first..]
    if design.queries.has(mode) {
      added = scopes[first..].map(scope => scope.with_query_of(mode))
      proof variants_double(earlier, added, modes, triggers, mode)
      scopes += added
    }

    proof choices_grow(design, earlier, scopes[first..], modes.modes[..at], mode)
  }
}

fn Scope.with_query_of(self, mode: Size) -> Scope {
  claim adds_query(result, self, mode)

  queried = ModeSet.of(@queried.modes + [mode])
  Scope { modes: @modes, queried, triggers: @triggers.without(mode) }
}

// A combined block is often there for one mode nested in another. On the root element nothing is
// nested, so the weaker blocks may be right without it. A single mode's query always gets a block
// like the mode's own.
fn drop_needless(
  edit scopes: List<Scope>,
  design: Design,
  token: Size,
  selectors: ProofOnly<Selectors>,
) {
  proved require token < design.tokens.size, suffice(design, token, selectors, scopes)
  claim suffice(design, token, selectors, scopes)

  // The weakest come first, since a block may be there just to undo one that's left out.
  for scope in scopes.filter(each => each.is_for_root() and each.modes.modes.size > 1).sorted() {
    if scopes.any(rival => scope.corrects(rival, scopes, design, token)) { continue }
    spec earlier = scopes
    scopes.retain(other => other != scope)
    proof needless_can_go(design, token, selectors, earlier, scopes, scope)
  }
}

// Whether the rival would be a wrong winner on the root element, without this scope. Only one
// that's for the root can be, since the strongest with a trigger is always right. And if it would
// win anywhere, it does so where just what the two ask for is on.
fn Scope.corrects(self, rival: Scope, scopes: [Scope], design: Design, token: Size) -> Bool {
  proved require is_subset(@queried.modes, @modes.modes),
    is_subset(rival.queried.modes, rival.modes.modes)
  claim result or is_harmless(design, token, scopes, self, rival)

  if not rival.is_for_root() or rival.modes >= @modes { return false }
  variable = design.tokens[token]
  if variable.rule_in(rival.modes).value == variable.rule_in(@modes).value { return false }
  if not @modes.union(rival.modes).is_declared(design.exclusive) { return false }
  (queried, listed) = (@queried.modes + rival.queried.modes, @listed() + rival.listed())
  not scopes.any(
    other => other.is_on(queried, listed) and other.modes > rival.modes and other != self
  )
}
