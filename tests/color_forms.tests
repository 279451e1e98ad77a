// Draws colors of every form that README.md promises. The forms follow CSS's grammar for <color>,
// and not the code, so that one which the package overlooks is still tried.
import random
import themesheet { Combination, Kind, Mode, Theme, Variable, compile }
import ./refusals { refusal }
import ./system_colors { system_colors }

type Form = hex | named | keyword | system | commas | spaces | color_space | mix | light_dark
type Layer = base | mode | combination

test "any color can stand wherever red can, and nowhere else" (seed: u64) {
  var rng = random.new(seed)
  for form in Form.all {
    text = in_random_case(edit rng, random_color(edit rng, form))
    padded = pick(edit rng, ["", " ", "\n\t"]) + text + pick(edit rng, ["", " ", "\r\n"])
    expect_same_as_red(padded)
  }
}

test "each system color can stand wherever red can, and nowhere else" {
  expect_same_as_red(each(system_colors))
}

test "no deprecated system color is a color or a size" {
  text = each(deprecated_colors)
  expect compile(theme_with(text, each(Kind.all), each(Layer.all))) fails :invalid_value(_, _, _)
}

test "a color function takes just the channels that CSS allows" {
  function = each("rgb", "rgba", "hsl", "hsla", "hwb", "lab", "lch", "oklab", "oklch", "color")
  space = if function == "color" { "srgb " } else { "" }
  for choice in 0..256 {
    all = List.filled_by(4, at => channel_forms[(choice >> (2 * at)) & 3])
    three = all[..3]
    expect_color("{function}({space}{three.join(" ")})", fits_spaces(function, three))
    expect_color("{function}({space}{three.join(" ")} / {all[3]})", fits_spaces(function, all))
    expect_color("{function}({space}{three.join(",")})", fits_commas(function, three))
    expect_color("{function}({space} {all.join(" , ")} )", fits_commas(function, all))
  }
}

test "a channel is a number, a percentage, an angle or none, and no other mix of their parts" {
  function = each("rgb", "rgba", "hsl", "hsla", "hwb", "lab", "lch", "oklab", "oklch", "color")
  space = if function == "color" { "srgb " } else { "" }
  at = each(0..4)
  for sign in signs {
    for stem in stems {
      for unit in units {
        var written: List<Text> = ["5", "5%", "5", "5"]
        if function.starts_with("hsl") { written[2] = "5%" }
        if function.starts_with("rgb") { written[1] = "5" }
        var forms = copy written
        written[at] = sign + stem + unit
        form = form_of(sign, stem, unit)
        forms[at] = form else ""
        expect_color(
          "{function}({space}{written[..3].join(" ")}/{written[3]})",
          form is not none and fits_spaces(function, forms),
        )
        expect_color(
          "{function}({space}{written.join(",")})",
          form is not none and fits_commas(function, forms),
        )
      }
    }
  }
}

const signs: List<Text> = ["", "-", "+", "5"]
const stems: List<Text> = ["5", ".5", "5e1", "none", "None", "inf", "nan"]
const angle_units: List<Text> = ["deg", "grad", "rad", "TURN"]
const units: List<Text> = angle_units + ["", "%", "px", "%%", "%deg", "deg%", "none", "."]

// Returns the one of `channel_forms` that CSS reads these parts as, if there is one.
fn form_of(sign: Str, stem: Str, unit: Str) -> Text? {
  if (sign + stem + unit).equals_no_case_ascii("none") { return "none" }
  if not stem.has('5') { return none }
  if unit is "" | "%" { return "5{unit}" }
  if angle_units.has(unit) { "5deg" } else { none }
}

fn expect_color(text: Str, is_valid: Bool) {
  expect (text, refusal(theme_with(text, :color, :base)) == "accepted") == (text, is_valid)
}

const channel_forms: List<Text> = ["5", "5%", "5deg", "none"]

fn fits_spaces(function: Str, channels: [Text]) -> Bool {
  for at, channel in channels {
    is_hue = (at == 0 and function.starts_with("h")) or (at == 2 and function.ends_with("h"))
    if channel == (if is_hue { "5%" } else { "5deg" }) { return false }
  }

  true
}

fn fits_commas(function: Str, channels: [Text]) -> Bool {
  main = channels[..3].join(" ")
  channels[3..].all(alpha => alpha is "5" | "5%") and match function {
    "rgb" | "rgba" => main is "5 5 5" | "5% 5% 5%"
    "hsl" | "hsla" => main is "5 5% 5%" | "5deg 5% 5%"
    else => false
  }
}

fn expect_same_as_red(text: Str) {
  for layer in Layer.all {
    expect compile(theme_with(text, :color, layer)).css()
      == compile(theme_with("red", :color, layer)).css().replace("red", text.trim())
    expect refusal(theme_with(text, :size, layer))
      == refusal(theme_with("red", :size, layer)).replace("red", text.trim())
  }
}

// A variable that has the text as its value in just that layer, and an alias of it.
fn theme_with(text: Str, kind: Kind, layer: Layer) -> Theme {
  // Neither of these is ever drawn, so the text always differs from the other layers.
  other = if kind == :color { "rgb(1 2 3)" } else { "8px" }
  values = Layer.all.map(at => if at == layer { copy text } else { copy other })
  Theme {
    variables: [
      Variable { name: "a", kind, value: values[0] },
      Variable { name: "b", kind, value: "var(--a)" },
    ],
    modes: [Mode { name: "dark", overrides: [("a", values[1])] }, Mode { name: "bold" }],
    combinations: [Combination { modes: ["dark", "bold"], overrides: [("a", values[2])] }],
  }
}

fn random_color(edit rng: random.Rng, form: Form) -> Text {
  match form {
    :hex => "#" + rng.next().hex(16).first_bytes([3, 4, 6, 8][rng.below(4)])
    :named => pick(edit rng, ["black", "tan", "grey", "rebeccapurple", "lightgoldenrodyellow"])
    :keyword => pick(edit rng, ["transparent", "currentcolor"])
    :system => pick(edit rng, system_colors)
    :commas => with_commas(edit rng)
    :spaces => with_spaces(edit rng)
    :color_space => {
      channels = List.filled_by(3, _ => pick(edit rng, amounts))
      "color({pick(edit rng, color_spaces)} {channels.join(" ")}{slash_alpha(edit rng)})"
    }
    :mix => "color-mix(in oklab, {any_color(edit rng)} 40%, {any_color(edit rng)})"
    :light_dark => "light-dark({any_color(edit rng)}, {any_color(edit rng)})"
  }
}

pub fn any_color(edit rng: random.Rng) -> Text {
  form = Form.all[rng.below(Form.all.size)]
  random_color(edit rng, form)
}

// The legacy syntax has no `none`, and can't mix numbers with percentages.
fn with_commas(edit rng: random.Rng) -> Text {
  function = pick(edit rng, ["rgb", "rgba", "hsl", "hsla"])
  has_hue = function.starts_with("hsl")
  choices = if has_hue or rng.chance(0.5) { percentages } else { numbers }
  var channels = List.filled_by(3, _ => pick(edit rng, choices))
  if has_hue { channels[0] = pick(edit rng, hues) }
  if rng.chance(0.5) { channels.push(pick(edit rng, numbers + percentages)) }
  "{function}({channels.join(pick(edit rng, [",", ", ", " , "]))})"
}

fn with_spaces(edit rng: random.Rng) -> Text {
  function = pick(edit rng, ["rgb", "rgba", "hsl", "hsla", "hwb", "lab", "lch", "oklab", "oklch"])
  var channels = List.filled_by(3, _ => pick(edit rng, amounts))
  if function.starts_with("h") { channels[0] = pick(edit rng, hues + ["none"]) }
  if function.ends_with("h") { channels[2] = pick(edit rng, hues + ["none"]) }
  "{function}({channels.join(pick(edit rng, [" ", "\n  "]))}{slash_alpha(edit rng)})"
}

fn slash_alpha(edit rng: random.Rng) -> Text {
  if rng.chance(0.5) { "" } else { pick(edit rng, ["/", " / "]) + pick(edit rng, amounts) }
}

pub fn in_random_case(edit rng: random.Rng, text: Str) -> Text {
  text.char_list()
    .map(c => if rng.chance(0.5) { "{c}".upper_ascii() } else { "{c}".lower_ascii() })
    .join("")
}

pub fn pick(edit rng: random.Rng, choices: [Text]) -> Text { choices[rng.below(choices.size)] }

const numbers: List<Text> = ["0", "255", "0.25", ".5", "-20", "+7", "1e2"]
const percentages: List<Text> = ["0%", "12.5%", "100%", "-10%", "120%"]
const amounts: List<Text> = numbers + percentages + ["none"]
const hues: List<Text> = ["210", "-30deg", "100grad", "3.14rad", ".5turn"]

const color_spaces: List<Text> = [
  "srgb", "srgb-linear", "display-p3", "display-p3-linear", "a98-rgb", "prophoto-rgb", "rec2020",
  "xyz", "xyz-d50", "xyz-d65",
]

const deprecated_colors: List<Text> = [
  "ActiveBorder", "ActiveCaption", "AppWorkspace", "Background", "ButtonHighlight", "ButtonShadow",
  "CaptionText", "InactiveBorder", "InactiveCaption", "InactiveCaptionText", "InfoBackground",
  "InfoText", "Menu", "MenuText", "Scrollbar", "ThreeDDarkShadow", "ThreeDFace", "ThreeDHighlight",
  "ThreeDLightShadow", "ThreeDShadow", "Window", "WindowFrame", "WindowText",
]
