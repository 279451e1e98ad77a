// Decides which blocks declare each variable.
//
// A browser replaces `var(--x)` on the element that declares it, and descendants inherit the
// result. So an element that switches a mode on has to declare every alias that the mode changes.
import ./design { Design }
import ./mode_set { ModeSet, are_compatible }
import ./resolve { Value }
import ./selectors as by_token { selectors_of }

pub data Declaration { token: Size, value: Value }

// A block matches an element that switches on one of its triggers, if all of its modes are then on.
// Of the blocks that match, the one with the strongest modes wins. The base has neither.
//
// The triggers are only those of the modes that need the block. On the others it could hide the
// right declaration, and the blocks that mend that would double with each conflicting mode.
pub data Block { modes: ModeSet, triggers: ModeSet, declarations: List<Declaration> }

// Returns the sheet's blocks, weakest first.
pub fn blocks(design: Design) -> List<Block> {
  proved require design.has_every_cause()

  var by_selector = Map<(ModeSet, ModeSet), List<Declaration>>()
  for at, token in design.tokens {
    for modes, triggers in selectors_of(design, at) {
      declaration = Declaration { token: at, value: token.rule_in(modes).value }
      by_selector.get_or_insert((modes, ModeSet.of(triggers)), []).push(declaration)
    }
  }

  var blocks =
    by_selector.map(((modes, triggers), declarations) => Block { modes, triggers, declarations })
  blocks.sort_by(block => (block.modes, block.triggers))
  blocks
}
