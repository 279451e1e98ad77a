// Refuses references that lead into a circle, to the wrong kind or to a zero without a unit, in any
// declared combination.
part of design

import ../causes { causes_of }
import ../circles { closing_modes }
import ../meaning { targets_of }
import ../resolve { Cycle, follow_aliases, is_circle, is_whole_chain }
import ../zeros { Zero, weakest_zero }

fn Design.find_causes(self, id: VariableId) -> Set<ModeSet> {
  proved require id < @variables.size, are_complete(@variables)
  claim if succeeds { covers_all(@variables, id, @exclusive, result) }
  claim if fails problem {
    problem is :circular_alias(_, names) and any cycle: Cycle {
      are_compatible(cycle.active.members, @exclusive)
        and is_circle(@variables, cycle.active.members, cycle.chain)
        and @are_names_of(names, cycle.chain)
    }
  }

  causes_of(@variables, id, @exclusive) catch cycle {
    place = @place(cycle.chain[0], closing_modes(@variables, cycle))
    fail Problem.circular_alias(place, @chain_names(cycle.chain))
  }
}

fn Design.check_kinds(self) {
  proved require @has_every_cause()
  claim succeeds == kinds_agree(@variables)

  for id, variable in @variables {
    for rule in variable.rules {
      if rule.value.first_target(target => @variables[target].kind != variable.kind)
          is some(wrong) {
        fail @wrong_kind(id, rule, wrong)
      }
    }
  }
}

fn Design.wrong_kind(self, id: VariableId, rule: Rule, target: VariableId) -> Problem {
  proved require @has_every_cause(), id < @variables.size, @variables[id].rules.has(rule)
  proved require targets_of(rule.value).has(target)
  claim result is :wrong_kind(_, _, names) and any chain: List<VariableId> {
    is_whole_chain(@variables, target, rule.modes.members, chain)
      and @are_names_of(names, [id] + chain)
  }

  // A rule is the strongest that applies when just its own modes are on.
  links = [id] + follow_aliases(@variables, target, rule.modes)
  :wrong_kind(@place(id, rule.modes), @variables[id].kind, @chain_names(links))
}

fn Design.check_zeros(self) {
  proved require @has_every_cause()
  claim succeeds == has_no_zero(@variables, @exclusive)
  claim if fails problem {
    problem is :unitless_zero(place, names) and any zero: Zero {
      zeros.is_real(@variables, zero)
        and zeros.has_no_zero_in_part(@variables, zero.active)
        and zero.active.has_just(positions(place.modes, @mode_names))
        and @are_names_of(names, [zero.variable_id] + zero.aliases)
    }
  }

  zero = weakest_zero(@variables, @causes, proof_only(@exclusive)) else return
  names = @chain_names([zero.variable_id] + zero.aliases)
  fail Problem.unitless_zero(@place(zero.variable_id, zero.active), names)
}

fn Design.chain_names(self, chain: [VariableId]) -> List<Text> {
  claim @are_names_of(result, chain)

  chain.map(link => @variables[link].name)
}

spec fn Design.are_names_of(self, names: [Text], chain: [VariableId]) -> Bool {
  names.size == chain.size and every at, link in chain { @variables.get(link)?.name == names[at] }
}

fn Design.place(self, id: VariableId, modes: ModeSet) -> Place {
  Place { variable: @variables[id].name, modes: @names_of(modes) }
}
