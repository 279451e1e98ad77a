// Decides which blocks declare each variable.
//
// A browser replaces `var(--x)` on the element that declares it, and descendants inherit the
// result. So an element that switches a mode on has to declare every alias that the mode changes.
//
// A block matches an element that switches on one of its modes, if the rest are on as well, there
// or on an ancestor. Of the blocks that match, the one with the strongest ModeSet wins.
import ./design { Design }
import ./mode_set { ModeSet }
import ./resolve { Rule, Value }

pub data Declaration { token: Size, value: Value }

pub data Block { modes: ModeSet, declarations: List<Declaration> }

// Returns the sheet's blocks, weakest first.
pub fn blocks(design: Design) -> List<Block> {
  var by_modes = Map<ModeSet, List<Declaration>>()
  for token in 0..design.tokens.size {
    for rule in declarations_of(design, token) {
      by_modes.get_or_insert(rule.modes, []).push(Declaration { token, value: rule.value })
    }
  }

  var blocks = by_modes.map((modes, declarations) => Block { modes, declarations })
  blocks.sort_with((a, b) => a.modes < b.modes)
  blocks
}

// Visits combinations from the weakest up, and declares the token in each that would be wrong so
// far. That mends the combination, since its own block is the strongest that matches it, and can't
// affect the ones before it.
//
// Only a few combinations have to be visited, since any other that's wrong contains one of these
// that's wrong in the same way.
fn declarations_of(design: Design, token: Size) -> List<Rule> {
  var declared = List<Rule>(), agenda = Agenda {}
  for cause in design.causes[token] { agenda.add(cause) }
  while agenda.next() is some(active) {
    if not active.is_declared(design.exclusive) { continue }
    value = design.tokens[token].rule_in(active).value
    if active.is_empty() or would_be_wrong(design, token, declared, active) {
      declared.push(Rule { modes: active, value })

      // The new declaration may hide one of the token's other rules, where both apply.
      for rule in design.tokens[token].rules {
        if rule.value != value { agenda.add(active.union(rule.modes)) }
      }
    } else if design.causes[token].has(active)
        and active.modes.any(mode => winner(declared, active, mode) is none) {
      // Switching a mode on changes nothing here, but it may where another value would be
      // inherited.
      for cause in design.causes[token] { agenda.add(active.union(cause)) }
    }
  }

  declared
}

// Whether some element with these modes on would get the wrong value. It's enough to try elements
// that switch on one mode, since an element that switches on several gets the winner of one of
// them.
fn would_be_wrong(design: Design, token: Size, declared: [Rule], active: ModeSet) -> Bool {
  intended = design.tokens[token].rule_in(active).value
  active.modes.any(mode => {
    if winner(declared, active, mode) is some(rule) { return rule.value != intended }
    outer = active.without(mode)
    design.tokens[token].rule_in(outer).value != intended
      or design.resolve(token, outer).literal != design.resolve(token, active).literal
  })
}

// Returns the declaration that an element gets by switching on one of the active modes, or none if
// it inherits the variable.
fn winner(declared: [Rule], active: ModeSet, switched_on: Size) -> read Rule? {
  declared.last_where(rule => rule.modes.has(switched_on) and active.has_all(rule.modes))
}

// The combinations that are still to be visited. Each comes up once, and the weakest is first.
type Agenda { seen: Set<ModeSet> = Set(), waiting: Heap<ModeSet> = Heap() }

fn Agenda.add(edit self, take modes: ModeSet) {
  if @seen.add(modes) { @waiting.push(modes, is_weaker) }
}

fn Agenda.next(edit self) -> ModeSet? { @waiting.pop(is_weaker) }

fn is_weaker(a: ModeSet, b: ModeSet) -> Bool { a < b }
