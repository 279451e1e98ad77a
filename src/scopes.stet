// Decides where one token is declared, given that a mode can be on by its attribute or its query.
//
// A query that matches is like an attribute on the root element. CSS can't ask for one or the
// other, so each selector is repeated for each choice of which modes come from their queries.
import ./design { Design }
import ./mode_set { ModeSet }
import ./selectors as by_token { Selectors }

// Where a block applies. All of its modes have to be on: the `queried` ones by their queries, and
// the others by attributes. Then it matches an element whose attribute has one of the triggers, or
// the root element if there are none. Of the blocks that match, the strongest modes win.
//
// The triggers are only those of the modes that need the block. On the others it could hide the
// right declaration, and the blocks that mend that would double with each conflicting mode.
pub data Scope { modes: ModeSet, queried: ModeSet, triggers: ModeSet }

// This is the order of the blocks in the sheet, so `modes` has to be the first field.
pub Scope is Ordered

// Returns the modes that an attribute has to list.
pub fn Scope.listed(self) -> List<Size> { @modes.modes.filter(mode => not @queried.has(mode)) }

pub fn Scope.is_for_root(self) -> Bool { @triggers.is_empty() }

// Whether each of its modes is on in the way that it asks for.
fn Scope.is_on(self, queried: [Size], listed: [Size]) -> Bool {
  @modes.modes.all(mode => if @queried.has(mode) { queried.has(mode) } else { listed.has(mode) })
}

pub fn scopes_of(design: Design, token: Size, selectors: Selectors) -> List<Scope> {
  var scopes = List<Scope>()
  for modes, triggers in selectors { add_variants(edit scopes, design, modes, triggers) }
  drop_needless(edit scopes, design, token)
  scopes
}

// A query only switches its mode on at the root, which any trigger that's left already covers.
fn add_variants(edit scopes: List<Scope>, design: Design, modes: ModeSet, triggers: [Size]) {
  first = scopes.size
  scopes.push(Scope { modes, queried: ModeSet.empty(), triggers: ModeSet.of(triggers) })
  for mode in modes.modes {
    if design.queries.has(mode) {
      scopes += scopes[first..].map(scope => scope.with_query_of(mode))
    }
  }
}

fn Scope.with_query_of(self, mode: Size) -> Scope {
  queried = ModeSet.of(@queried.modes + [mode])
  Scope { modes: @modes, queried, triggers: @triggers.without(mode) }
}

// A combined block is often there for one mode nested in another. On the root element nothing is
// nested, so the weaker blocks may be right without it. A single mode's query always gets a block
// like the mode's own.
fn drop_needless(edit scopes: List<Scope>, design: Design, token: Size) {
  // The weakest come first, since a block may be there just to undo one that's left out.
  for scope in scopes.filter(each => each.is_for_root() and each.modes.modes.size > 1).sorted() {
    if is_needless(scope, scopes, design, token) { scopes.retain(other => other != scope) }
  }
}

// Whether no wrong declaration would win on the root element without this one. Only those for the
// root can be wrong, since the strongest with a trigger is always right. And one that would win
// anywhere does so where just what the two ask for is on.
fn is_needless(scope: Scope, scopes: [Scope], design: Design, token: Size) -> Bool {
  value = design.tokens[token].rule_in(scope.modes).value
  for rival in scopes {
    if not rival.is_for_root() or rival.modes >= scope.modes { continue }
    if design.tokens[token].rule_in(rival.modes).value == value { continue }
    if not scope.modes.union(rival.modes).is_declared(design.exclusive) { continue }
    queried = scope.queried.union(rival.queried)
    listed = scope.listed() + rival.listed()
    is_beaten = scopes.any(other => {
      other.is_on(queried.modes, listed) and other.modes > rival.modes and other != scope
    })

    if not is_beaten { return false }
  }

  true
}
