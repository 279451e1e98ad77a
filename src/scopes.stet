// Decides where one token is declared, given that a mode can be on by its attribute or its query.
//
// A query that matches is like an attribute on the root element. CSS can't ask for one or the
// other, so each selector is repeated for each choice of which modes come from their queries.
import ./design { Design }
import ./mode_set { ModeSet }
import ./selectors as by_token { Selectors }

// Where a block applies. All of its modes have to be on: the `queried` ones by their queries, and
// the others by attributes. Then it matches an element whose attribute has one of the triggers, or
// the root element if there are none. Of the blocks that match, the strongest modes win.
//
// The triggers are only those of the modes that need the block. On the others it could hide the
// right declaration, and the blocks that mend that would double with each conflicting mode.
pub data Scope { modes: ModeSet, queried: ModeSet, triggers: ModeSet }

// This is the order of the blocks in the sheet, so `modes` has to be the first field.
pub Scope is Ordered

// Returns the modes that an attribute has to list.
pub fn Scope.listed(self) -> List<Size> { @modes.modes.filter(mode => not @queried.has(mode)) }

pub fn scopes_of(design: Design, selectors: Selectors) -> List<Scope> {
  var scopes = List<Scope>()
  for modes, triggers in selectors { scopes += variants(design, modes, triggers) }
  scopes
}

// A query only switches its mode on at the root, which any trigger that's left already covers.
fn variants(design: Design, modes: ModeSet, triggers: [Size]) -> List<Scope> {
  var scopes: List<Scope> = [
    Scope { modes, queried: ModeSet.empty(), triggers: ModeSet.of(triggers) },
  ]
  for mode in modes.modes {
    if design.queries.has(mode) { scopes += scopes.map(scope => scope.with_query_of(mode)) }
  }

  scopes
}

fn Scope.with_query_of(self, mode: Size) -> Scope {
  queried = ModeSet.of(@queried.modes + [mode])
  Scope { modes: @modes, queried, triggers: @triggers.without(mode) }
}
