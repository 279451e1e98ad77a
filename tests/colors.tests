// Which texts count as colors.
import random
import themesheet { Combination, Kind, Mode, Theme, Variable, color, compile }
import ./support/drawn { in_random_case, pick }
import ./support/drawn_colors { Form, random_color, system_colors }
import ./support/outcomes { refusal }

type Layer = base | mode | combination

test "any color can stand wherever red can, and nowhere else" (seed: u64) {
  var rng = random.new(seed)
  for form in Form.all {
    text = in_random_case(edit rng, random_color(edit rng, form))
    padded = pick(edit rng, ["", " ", "\n\t"]) + text + pick(edit rng, ["", " ", "\r\n"])
    expect_same_as_red(padded)
  }
}

test "each system color can stand wherever red can, and nowhere else" {
  expect_same_as_red(each(system_colors))
}

const deprecated_colors: List<Text> = [
  "ActiveBorder", "ActiveCaption", "AppWorkspace", "Background", "ButtonHighlight", "ButtonShadow",
  "CaptionText", "InactiveBorder", "InactiveCaption", "InactiveCaptionText", "InfoBackground",
  "InfoText", "Menu", "MenuText", "Scrollbar", "ThreeDDarkShadow", "ThreeDFace", "ThreeDHighlight",
  "ThreeDLightShadow", "ThreeDShadow", "Window", "WindowFrame", "WindowText",
]

test "no deprecated system color is a color or a size" {
  text = each(deprecated_colors)
  expect compile(theme_with(text, each(Kind.all), each(Layer.all))) fails :invalid_value(_, _, _)
}

test "a color function takes just the channels that CSS allows" {
  function = each("rgb", "rgba", "hsl", "hsla", "hwb", "lab", "lch", "oklab", "oklch", "color")
  space = if function == "color" { "srgb " } else { "" }
  for choice in 0..256 {
    all = List.filled_by(4, at => channel_forms[(choice >> (2 * at)) & 3])
    three = all[..3]
    expect_color("{function}({space}{three.join(" ")})", fits_spaces(function, three))
    expect_color("{function}({space}{three.join(" ")} / {all[3]})", fits_spaces(function, all))
    expect_color("{function}({space}{three.join(",")})", fits_commas(function, three))
    expect_color("{function}({space} {all.join(" , ")} )", fits_commas(function, all))
  }
}

test "a channel is a number, a percentage, an angle or none, and no other mix of their parts" {
  function = each("rgb", "rgba", "hsl", "hsla", "hwb", "lab", "lch", "oklab", "oklch", "color")
  space = if function == "color" { "srgb " } else { "" }
  at = each(0..4)
  for sign in signs {
    for stem in stems {
      for unit in units {
        var written: List<Text> = ["5", "5%", "5", "5"]
        if function.starts_with("hsl") { written[2] = "5%" }
        if function.starts_with("rgb") { written[1] = "5" }
        var forms = copy written
        written[at] = sign + stem + unit
        form = form_of(sign, stem, unit)
        forms[at] = form else ""
        expect_color(
          "{function}({space}{written[..3].join(" ")}/{written[3]})",
          form is not none and fits_spaces(function, forms),
        )
        expect_color(
          "{function}({space}{written.join(",")})",
          form is not none and fits_commas(function, forms),
        )
      }
    }
  }
}

test "a color with commas is refused if it lacks a percent sign that CSS needs" {
  text = each("hsl(210, 100, 50)", "rgb(255, 50%, 0)")
  expect refusal(theme_with(text, :color, :mode))
    == "--a in dark needs a color or an alias, not \"{text}\""
}

test "none can't have a unit" {
  text = each(
    "hsl(nonedeg 0% 50%)",
    "oklch(none% 0.1 200)",
    "hwb(NONEturn 10% 20%)",
    "rgb(0 0 0 / none%)",
  )
  expect refusal(Theme { variables: [color("gray", text)] })
    == "--gray needs a color or an alias, not \"{text}\""
}

test "none is a channel by itself, and its spelling isn't checked inside a mix or light-dark" {
  text = each(
    "hsl(none 0% 50%)",
    "rgb(0 0 0 / none)",
    "light-dark(hsl(nonedeg 0% 50%), red)",
    "color-mix(in srgb, oklch(none% 0.1 200), red)",
  )
  expect refusal(Theme { variables: [color("gray", text)] }) == "accepted"
}

fn with_color(text: Str) -> Theme {
  Theme { variables: [color("brand", "#06c"), color("4px", "tan"), color("a", text)] }
}

test "a color can't have a length in it, at any depth" {
  text = each(
    "color-mix(in srgb, red, calc(4px))",
    "color-mix(in srgb, var(--brand) min(4px, 1em), white)",
    "color-mix(in srgb, red calc(4px / 1px * 1%), blue)",
    "light-dark(rgb(4px 8px 0), red)",
    "light-dark(hsl(1EM 2% 3%), var(--brand))",
    "light-dark(rgb(calc(4px) 0 0), red)",
    "light-dark(env(4px, red), red)",
    "color-mix(in srgb, red calc(100%-8px), blue)",
  )
  expect refusal(with_color(text)) == "--a needs a color or an alias, not \"{text}\""
}

test "percentages, angles and names aren't lengths" {
  text = each(
    "color-mix(in srgb, var(--brand) calc(20% * 2), blue)",
    "light-dark(hsl(calc(120deg + 10deg) 50% 50%), red)",
    "light-dark(rgb(from red r g b), red)",
    "light-dark(var(--4px), red)",
    "light-dark(env(accent-4px, red), color(a98-rgb 1e0 0 0))",
  )
  expect refusal(with_color(text)) == "accepted"
}

test "a color's reference where a mix's weight belongs is a slip that isn't checked" {
  expect refusal(with_color("color-mix(in srgb, red var(--brand), white)")) == "accepted"
}

const signs: List<Text> = ["", "-", "+", "5"]
const stems: List<Text> = ["5", ".5", "5e1", "none", "None", "inf", "nan"]
const angle_units: List<Text> = ["deg", "grad", "rad", "TURN"]
const units: List<Text> = angle_units + ["", "%", "px", "%%", "%deg", "deg%", "none", "."]

// Returns the one of `channel_forms` that CSS reads these parts as, if there is one.
fn form_of(sign: Str, stem: Str, unit: Str) -> Text? {
  if (sign + stem + unit).equals_no_case_ascii("none") { return "none" }
  if not stem.has('5') { return none }
  if unit is "" | "%" { return "5{unit}" }
  if angle_units.has(unit) { "5deg" } else { none }
}

fn expect_color(text: Str, is_valid: Bool) {
  expect (text, refusal(theme_with(text, :color, :base)) == "accepted") == (text, is_valid)
}

const channel_forms: List<Text> = ["5", "5%", "5deg", "none"]

fn fits_spaces(function: Str, channels: [Text]) -> Bool {
  for at, channel in channels {
    is_hue = (at == 0 and function.starts_with("h")) or (at == 2 and function.ends_with("h"))
    if channel == (if is_hue { "5%" } else { "5deg" }) { return false }
  }

  true
}

fn fits_commas(function: Str, channels: [Text]) -> Bool {
  main = channels[..3].join(" ")
  channels[3..].all(alpha => alpha is "5" | "5%") and match function {
    "rgb" | "rgba" => main is "5 5 5" | "5% 5% 5%"
    "hsl" | "hsla" => main is "5 5% 5%" | "5deg 5% 5%"
    else => false
  }
}

fn expect_same_as_red(text: Str) {
  for layer in Layer.all {
    expect compile(theme_with(text, :color, layer)).css()
      == compile(theme_with("red", :color, layer)).css().replace("red", text.trim())
    expect refusal(theme_with(text, :size, layer))
      == refusal(theme_with("red", :size, layer)).replace("red", text.trim())
  }
}

// A variable that has the text as its value in just that layer, and an alias of it.
fn theme_with(text: Str, kind: Kind, layer: Layer) -> Theme {
  // Neither of these is ever drawn, so the text always differs from the other layers.
  other = if kind == :color { "rgb(1 2 3)" } else { "8px" }
  values = Layer.all.map(at => if at == layer { copy text } else { copy other })
  Theme {
    variables: [
      Variable { name: "a", kind, value: values[0] },
      Variable { name: "b", kind, value: "var(--a)" },
    ],
    modes: [Mode { name: "dark", overrides: [("a", values[1])] }, Mode { name: "bold" }],
    combinations: [Combination { modes: ["dark", "bold"], overrides: [("a", values[2])] }],
  }
}
