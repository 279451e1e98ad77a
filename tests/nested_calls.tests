// Draws calls nested in one another, by CSS's grammar, and puts a value of the other kind in each
// place that takes a color or a size.
import random { Rng }
import themesheet { Kind, Theme, Variable, color, compile, size }
import ./support/drawn { in_random_case, pick }
import ./support/drawn_colors { any_color }

// A drawn call has holes, written as `<size>`, `<color>` or, for a color that's mixed, `<mixed>`.
const size_calls: List<Text> = [
  "calc(<size> + <size>)",
  "calc(2*(<size> - <size>)/pi)",
  "calc(<size> * sin(30deg) + abs(<size>))",
  "calc(env(preferred-text-scale, 1) * <size>)",
  "min(<size>,<size>)",
  "max( <size> ,\n<size> )",
  "clamp(none, <size>, <size>)",
  "round(up, <size>, <size>)",
  "env(safe-area-inset-top, <size>)",
  "env(viewport-segment-width 0 1,<size>)",
]

const color_calls: List<Text> = [
  "light-dark(<color>, <color>)",
  "light-dark( <color>,env(accent 0, <color>))",
  "light-dark(WindowText, contrast-color(<color>))",
  "light-dark(rgb(from red r g calc(b * 2)), <color>)",
  "color-mix(in srgb, <mixed>, <mixed>)",
  "color-mix(in hsl longer hue, 40% <mixed>,<mixed>\t0%)",
  "color-mix(in oklab, <mixed> calc(10% * 2), rgb(calc(10 + 5) 0 0))",
]

const lengths: List<Text> = ["0", "4px", "-.5rem", "1e2vw"]
const sizes: List<Text> = lengths + ["50%", "calc(1px + 2%)", "max(1px, 1em)"]

// Returns the text between the holes, with each hole's name at an odd position.
fn random_call(edit rng: Rng, kind: Kind) -> List<Text> {
  var parts: List<Text> = ["", kind.name, ""]
  for _ in 0..=rng.below(5) {
    hole = 1 + 2 * rng.below(parts.size / 2)
    call = pick(edit rng, if parts[hole] == "size" { size_calls } else { color_calls })
    wider = parts[hole - 1] + call + parts[hole + 1]
    inner = wider.split_in(ascii_set("<>")).map(text => copy text)
    parts = parts[..hole - 1] + inner + parts[hole + 2..]
  }

  parts
}

fn right_value(edit rng: Rng, hole: Str) -> Text {
  if hole == "size" { pick(edit rng, sizes + ["env(inset)"]) } else { any_color(edit rng) }
}

// In a mix, a percentage or a calculation of percentages could be a weight.
fn wrong_value(edit rng: Rng, hole: Str) -> Text {
  match hole {
    "size" => any_color(edit rng)
    "color" => pick(edit rng, sizes)
    else => pick(edit rng, sizes.filter(text => text != "50%"))
  }
}

fn theme_of(edit rng: Rng, kind: Kind, parts: [Text]) -> Theme {
  value = in_random_case(edit rng, parts.join(""))
  Theme { variables: [Variable { name: "a", kind, value }] }
}

test "a valid call is accepted, until any value in it has the other kind" (seed: u64, kind: Kind) {
  var rng = random.new(seed)
  parts = random_call(edit rng, kind)
  var right = copy parts
  for hole in 1..parts.size by 2 { right[hole] = right_value(edit rng, parts[hole]) }
  _ = compile(theme_of(edit rng, kind, right))

  for hole in 1..parts.size by 2 {
    var wrong = copy right
    wrong[hole] = wrong_value(edit rng, parts[hole])
    theme = theme_of(edit rng, kind, wrong)
    expect compile(theme) fails :invalid_value(_, _, _)
  }
}

// The units of CSS Values 4 and CSS Containment 3.
fn length_units() -> List<Text> {
  fonts: List<Text> = ["em", "ex", "ch", "cap", "ic", "lh"]
  axes: List<Text> = ["w", "h", "i", "b", "min", "max"]
  boxes: List<Text> = ["v", "sv", "lv", "dv", "cq"]
  absolute: List<Text> = ["px", "cm", "mm", "q", "in", "pt", "pc"]
  absolute
    + fonts
    + fonts.map(unit => "r{unit}")
    + boxes.flat_map(box => axes.map(axis => box + axis))
}

const numbers: List<Text> = ["0", "4", "-.5", "+1.25", "1e2", "2e-1"]
const neighbors: List<Text> = ["<>", "calc(<>)", "calc(1%+<>)", "max(1,<>/<>)", "abs((1deg-<>)*2)"]

test "a color is refused once it has a length anywhere, in any unit" (seed: u64) {
  var rng = random.new(seed)
  var parts = random_call(edit rng, :color)
  for hole in 1..parts.size by 2 {
    parts[hole] = if rng.chance(0.2) { "light-dark(var(--b), red)" } else { any_color(edit rng) }
  }

  text = parts.join("")
  for at, byte in text.bytes {
    if byte is not ('(' | ',' | ' ') or text[at + 1..].starts_with("--") { continue }
    length = pick(edit rng, numbers) + pick(edit rng, length_units())
    added = in_random_case(edit rng, pick(edit rng, neighbors).replace("<>", length))
    wrong = color("a", "{text[..at + 1]}{added} {text[at + 1..]}")
    expect compile(Theme { variables: [wrong, color("b", "tan")] }) fails :invalid_value(_, _, _)
  }

  _ = compile(Theme { variables: [color("a", text), color("b", "tan")] })
}

// A color's reference may only stand directly inside one of these.
fn is_inside_a_mix(before: Str) -> Bool {
  var open = List<Str>()
  for at, byte in before.bytes {
    if byte == '(' { open.push(before[..at]) }
    if byte == ')' { _ = open.pop() }
  }

  open.last() is some(text) and (text.ends_with("color-mix") or text.ends_with("light-dark"))
}

test "a reference may stand for any value in a call, if it has that kind" (seed: u64, kind: Kind) {
  var rng = random.new(seed)
  parts = random_call(edit rng, kind)
  var right = copy parts
  for hole in 1..parts.size by 2 { right[hole] = right_value(edit rng, parts[hole]) }
  for hole in 1..parts.size by 2 {
    (before, after) = (right[..hole].join(""), right[hole + 1..].join(""))
    formula = Variable { name: "a", kind, value: "{before}var(--b){after}" }
    target = Variable { name: "b", kind, value: if kind == :size { "3px" } else { "tan" } }
    other = if kind == :size { color("b", "tan") } else { size("b", "3%") }
    if kind == :color and not is_inside_a_mix(before) {
      expect compile(Theme { variables: [formula, target] }) fails :invalid_value(_, _, _)
      continue
    }

    sheet = compile(Theme { variables: [formula, target] })
    expect sheet.value("a") == before + target.value + after
    expect compile(Theme { variables: [formula, other] }) fails :wrong_kind(_, _, ["a", "b"])
  }
}
