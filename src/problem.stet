// The reasons for refusing a theme, and their messages.
import ./syntax/values { Kind }

// Where a value was given: for this variable, in these modes. The base has no modes.
pub data Place { variable: Text, modes: List<Text> }

pub type Problem =
  | invalid_name(Text)
  | duplicate_variable(Text)
  | duplicate_mode(Text)
  | unknown_variable(Text)
  | unknown_mode(Text)
  // The theme says that some of these modes are never on together.
  | undeclared_combination(List<Text>)
  | duplicate_override(Place)
  // The text is neither an alias, nor a value or a formula of the variable's kind.
  | invalid_value(Place, Kind, Text)
  // A reference names this variable, which doesn't exist.
  | unknown_target(Place, Text)
  // The chain of names starts and ends with the place's variable.
  | circular_alias(Place, List<Text>)
  // The place needs this kind, and refers to a variable of the other. The chain of names goes from
  // the place's variable, through that reference, to the first that holds a value or a formula.
  | wrong_kind(Place, Kind, List<Text>)
  // In the place's modes, its variable is a formula that would be given a zero without a unit. The
  // chain of names goes from that variable to the one that holds the zero.
  | unitless_zero(Place, List<Text>)
  // The mode with this name was given this text as its media query.
  | invalid_query(Text, Text)
  // The mode with this name has a media query, and is in an exclusive group.
  | exclusive_query(Text)
  // A variable has this name, which begins with `--`.
  | leading_hyphens(Text)

pub Place is Shown {
  fn text(self) -> Text {
    if @modes.is_empty() { "--{@variable}" } else { "--{@variable} in {@modes.join(" + ")}" }
  }
}

pub Problem is Shown {
  fn text(self) -> Text {
    match self {
      :invalid_name(name) => "\"{name}\" isn't a name: use letters, digits, - and _"
      :duplicate_variable(name) => "there are two variables named {name}"
      :duplicate_mode(name) => "there are two modes named {name}"
      :unknown_variable(name) => "there is no variable named {name}"
      :unknown_mode(name) => "there is no mode named {name}"
      :undeclared_combination(modes) => "{modes.join(" + ")} combines modes that are exclusive"
      :duplicate_override(place) => "{place} has two values"
      :invalid_value(place, kind, text) => "{place} needs a {kind.name} or an alias, not \"{text}\""
      :unknown_target(place, target) => "{place} refers to --{target}, which doesn't exist"
      :circular_alias(place, chain) => "{place} refers to itself: {arrows(chain)}"
      :wrong_kind(place, :color, chain) =>
        "{place} is a color but refers to a size: {arrows(chain)}"
      :wrong_kind(place, :size, chain) => "{place} is a size but refers to a color: {arrows(chain)}"
      :unitless_zero(place, chain) =>
        "{place} calculates with a zero that has no unit: {arrows(chain)}"
      :invalid_query(mode, text) =>
        "{mode} needs a media query such as (prefers-color-scheme: dark), not \"{text}\""
      :exclusive_query(mode) => "{mode} has a media query, so it can't be exclusive"
      :leading_hyphens(name) => "\"{name}\" can't begin with --, since the sheet adds that"
    }
  }
}

fn arrows(chain: [Text]) -> Text { chain.map(name => "--{name}").join(" -> ") }
