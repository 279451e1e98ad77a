import ./mode_set { ModeSet }
import ./resolve { LoadedVariable, Rule, Value }

pub fn rule(modes: [Size], take value: Value) -> Rule { Rule { modes: ModeSet.of(modes), value } }

pub fn variable(take rules: List<Rule>) -> LoadedVariable {
  LoadedVariable { name: "unused", kind: :color, rules }
}
