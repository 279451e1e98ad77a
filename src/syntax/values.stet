// Tells what a value is: an alias, a color or a size.
import ../terms { is_term }
import ./calls
import ./names { is_name }
import ./plain_colors { is_plain_color }
import ./plain_sizes { is_plain_size }
import ./safety { is_balanced, is_inert, is_self_contained }
import ./separators { is_one_term }

pub type Kind = color | size

// Stands for a reference in a formula's template. No value that a theme gives may have one.
pub const hole = '$'
const hole_text = "{Char(hole)}"

// Returns the name in `var(--name)`.
pub fn alias_target(text: Str) -> Str? {
  (function, arguments) = try split_call(text)
  name = try arguments.trim().strip_prefix("--")
  if function.equals_no_case_ascii("var") and is_name(name) { name } else { none }
}

// Returns the kind of a value that refers to no variable, or none if it isn't such a value.
pub fn literal_kind(text: Str) -> Kind? {
  claim if result is not none { is_inert(text.bytes) }
  claim if result is not none { not text.contains("--") }

  // Nothing is fetched, and CSS pairs the parentheses as is_inert does, which it wouldn't in a URL.
  claim if result is not none { not text.lower_ascii().contains("url(") }

  claim if result is not none { is_term(text.bytes) }

  if not is_self_contained(text) or not is_one_term(text.bytes) { return none }
  lower = text.lower_ascii()
  if is_plain_color(lower) { return :color }
  if is_plain_size(lower) { :size } else { call_kind(lower) }
}

// Returns the kind of a call that has a hole for each of its references. A digit takes a hole's
// place in the checks that know nothing of holes.
pub fn template_kind(template: Str) -> Kind? {
  claim if result is not none { is_term(template.bytes) and template.ends_with(")") }

  if not is_self_contained(template.replace(hole_text, "0")) { return none }
  if is_one_term(template.bytes) { call_kind(template.lower_ascii()) } else { none }
}

fn call_kind(lower: Str) -> Kind? {
  (function, arguments) = try split_call(lower)
  kind = try calculated_kind(function)
  if not arguments.is_blank() and calls.values_fit(lower, kind) { kind } else { none }
}

// The browser works these out, and their grammar is left for it to judge.
table calculated_kind(function: Str) -> Kind? {
  "calc" or "min" or "max" or "clamp" or "round" or "env" => :size
  "color-mix" or "light-dark" => :color
  else                        => none
}

// Splits `function(arguments)`, if that one call is the whole text.
fn split_call(text: Str) -> (Str, Str)? {
  (function, rest) = text.cut('(')
  arguments = try (try rest).strip_suffix(")")
  if is_balanced(arguments) { (function, arguments) } else { none }
}
