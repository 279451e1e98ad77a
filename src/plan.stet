// Decides which blocks declare each variable.
//
// A browser replaces `var(--x)` on the element that declares it, and descendants inherit the
// result. So an element that switches a mode on has to declare every alias that the mode changes.
//
// Each mode is planned by itself, as a *trigger* that an element switches on while others may be on
// already. An element that switches on several gets a declaration that wins for one of them, and
// those all agree.
import ./design { Design }
import ./mode_set { ModeSet, are_compatible }
import ./resolve { Rule, Value }

pub data Declaration { token: Size, value: Value }

// A block matches an element that switches on one of its triggers, if all of its modes are then on.
// Of the blocks that match, the one with the strongest modes wins. The base has neither.
//
// The triggers are only those of the modes that need the block. On the others it could hide the
// right declaration, and the blocks that mend that would double with each conflicting mode.
pub data Block { modes: ModeSet, triggers: ModeSet, declarations: List<Declaration> }

// Returns the sheet's blocks, weakest first.
pub fn blocks(design: Design) -> List<Block> {
  proved require design.has_every_cause()

  var by_selector = Map<(ModeSet, ModeSet), List<Declaration>>()
  for at, token in design.tokens {
    for modes, triggers in selectors_of(design, at) {
      declaration = Declaration { token: at, value: token.rule_in(modes).value }
      by_selector.get_or_insert((modes, ModeSet.of(triggers)), []).push(declaration)
    }
  }

  var blocks =
    by_selector.map(((modes, triggers), declarations) => Block { modes, triggers, declarations })
  blocks.sort_by(block => (block.modes, block.triggers))
  blocks
}

// Returns the modes of each block that declares the token, with its triggers.
fn selectors_of(design: Design, token: Size) -> Map<ModeSet, List<Size>> {
  proved require design.has_every_cause(), token < design.tokens.size

  var selectors = Map<ModeSet, List<Size>>()
  selectors[ModeSet.empty()] = []
  relevant = ModeSet.of(design.causes[token].keys().flat_map(cause => cause.modes))
  for trigger in relevant.modes {
    for rule in declarations_of(design, token, trigger) {
      selectors.get_or_insert(rule.modes, []).push(trigger)
    }
  }

  selectors
}

// Visits combinations with the trigger from the weakest up, and declares the token in each that
// would be wrong so far. That mends the combination, since its own block is the strongest that
// matches it, and can't affect the ones before it.
//
// Only a few combinations have to be visited, since any other that's wrong contains one of these
// that's wrong in the same way: a declaration's modes with those of the rule that it hides, or the
// cause of the intended value with that of the inherited one.
fn declarations_of(design: Design, token: Size, trigger: Size) -> List<Rule> {
  proved require design.has_every_cause(), token < design.tokens.size

  causes = design.causes[token]
  var declared = List<Rule>(), agenda = Agenda {}
  for cause in causes {
    if cause.has(trigger) { agenda.add(cause) }
  }

  while agenda.next() is some(active) {
    if not active.is_declared(design.exclusive) { continue }
    intended = design.tokens[token].rule_in(active).value
    if declared.last_where(rule => active.has_all(rule.modes)) is some(winner) {
      if winner.value == intended { continue }
    } else if can_inherit(design, token, active.without(trigger), active) {
      if causes.has(active) {
        for cause in causes { agenda.add(active.union(cause)) }
      }

      continue
    }

    declared.push(Rule { modes: active, value: intended })
    for rule in design.tokens[token].rules {
      if rule.value != intended { agenda.add(active.union(rule.modes)) }
    }
  }

  declared
}

// The definitions have to agree as well as the results, since a mode on the root element has no
// parent to inherit from, and there the base's alias would be worked out again.
fn can_inherit(design: Design, token: Size, outer: ModeSet, inner: ModeSet) -> Bool {
  proved require design.has_every_cause(), token < design.tokens.size
  proved require are_compatible(outer.modes, design.exclusive)
  proved require are_compatible(inner.modes, design.exclusive)

  design.tokens[token].rule_in(outer).value == design.tokens[token].rule_in(inner).value
    and design.resolve(token, outer).literal == design.resolve(token, inner).literal
}

// The combinations that are still to be visited. Each comes up once, and the weakest is first.
type Agenda { seen: Set<ModeSet> = Set(), waiting: Heap<ModeSet> = Heap() }

fn Agenda.add(edit self, take modes: ModeSet) {
  if @seen.add(modes) { @waiting.push(modes, is_weaker) }
}

fn Agenda.next(edit self) -> ModeSet? { @waiting.pop(is_weaker) }

fn is_weaker(a: ModeSet, b: ModeSet) -> Bool { a < b }
