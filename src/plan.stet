// Decides which blocks declare each variable.
//
// A browser replaces `var(--x)` on the element that declares it, and descendants inherit the
// result. So an element that switches a mode on has to declare every alias that the mode changes.
//
// Each mode is planned by itself, as a *trigger* that an element switches on while others may be on
// already. An element that switches on several gets a declaration that wins for one of them, and
// those all agree.
import ./design { Design }
import ./mode_set { ModeSet, are_compatible }
import ./resolve { Value }
import ./trigger as one_mode { declarations_of }

pub data Declaration { token: Size, value: Value }

// A block matches an element that switches on one of its triggers, if all of its modes are then on.
// Of the blocks that match, the one with the strongest modes wins. The base has neither.
//
// The triggers are only those of the modes that need the block. On the others it could hide the
// right declaration, and the blocks that mend that would double with each conflicting mode.
pub data Block { modes: ModeSet, triggers: ModeSet, declarations: List<Declaration> }

// Returns the sheet's blocks, weakest first.
pub fn blocks(design: Design) -> List<Block> {
  proved require design.has_every_cause()

  var by_selector = Map<(ModeSet, ModeSet), List<Declaration>>()
  for at, token in design.tokens {
    for modes, triggers in selectors_of(design, at) {
      declaration = Declaration { token: at, value: token.rule_in(modes).value }
      by_selector.get_or_insert((modes, ModeSet.of(triggers)), []).push(declaration)
    }
  }

  var blocks =
    by_selector.map(((modes, triggers), declarations) => Block { modes, triggers, declarations })
  blocks.sort_by(block => (block.modes, block.triggers))
  blocks
}

// Returns the modes of each block that declares the token, with its triggers.
fn selectors_of(design: Design, token: Size) -> Map<ModeSet, List<Size>> {
  proved require design.has_every_cause(), token < design.tokens.size

  var selectors = Map<ModeSet, List<Size>>()
  selectors[ModeSet.empty()] = []
  relevant = ModeSet.of(design.causes[token].keys().flat_map(cause => cause.modes))
  for trigger in relevant.modes {
    for rule in declarations_of(design, token, trigger) {
      selectors.get_or_insert(rule.modes, []).push(trigger)
    }
  }

  selectors
}
