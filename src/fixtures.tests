import ./mode_set { ModeSet }
import ./resolve { Rule, Token, Value }

pub fn rule(modes: [Size], take value: Value) -> Rule { Rule { modes: ModeSet.of(modes), value } }

pub fn variable(take rules: List<Rule>) -> Token { Token { name: "unused", kind: :color, rules } }
