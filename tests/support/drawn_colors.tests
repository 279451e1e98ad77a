// Draws colors of every form that README.md promises. The forms follow CSS's grammar for <color>,
// and not the code, so that one which the package overlooks is still tried.
import random { Rng }
import ./drawn { pick }

pub type Form = hex | named | keyword | system | commas | spaces | color_space | mix | light_dark

pub const system_colors: List<Text> = [
  "AccentColor", "AccentColorText", "ActiveText", "ButtonBorder", "ButtonFace", "ButtonText",
  "Canvas", "CanvasText", "Field", "FieldText", "GrayText", "Highlight", "HighlightText",
  "LinkText", "Mark", "MarkText", "SelectedItem", "SelectedItemText", "VisitedText",
]

pub fn any_color(edit rng: Rng) -> Text {
  form = Form.all[rng.below(Form.all.size)]
  random_color(edit rng, form)
}

pub fn random_color(edit rng: Rng, form: Form) -> Text {
  match form {
    :hex => "#" + rng.next().hex(16).first_bytes([3, 4, 6, 8][rng.below(4)])
    :named => pick(edit rng, ["black", "tan", "grey", "rebeccapurple", "lightgoldenrodyellow"])
    :keyword => pick(edit rng, ["transparent", "currentcolor"])
    :system => pick(edit rng, system_colors)
    :commas => with_commas(edit rng)
    :spaces => with_spaces(edit rng)
    :color_space => {
      channels = List.filled_by(3, _ => pick(edit rng, amounts))
      "color({pick(edit rng, color_spaces)} {channels.join(" ")}{slash_alpha(edit rng)})"
    }
    :mix => "color-mix(in oklab, {any_color(edit rng)} 40%, {any_color(edit rng)})"
    :light_dark => "light-dark({any_color(edit rng)}, {any_color(edit rng)})"
  }
}

// The legacy syntax has no `none`, and can't mix numbers with percentages.
fn with_commas(edit rng: Rng) -> Text {
  function = pick(edit rng, ["rgb", "rgba", "hsl", "hsla"])
  has_hue = function.starts_with("hsl")
  choices = if has_hue or rng.chance(0.5) { percentages } else { numbers }
  var channels = List.filled_by(3, _ => pick(edit rng, choices))
  if has_hue { channels[0] = pick(edit rng, hues) }
  if rng.chance(0.5) { channels.push(pick(edit rng, numbers + percentages)) }
  "{function}({channels.join(pick(edit rng, [",", ", ", " , "]))})"
}

fn with_spaces(edit rng: Rng) -> Text {
  function = pick(edit rng, ["rgb", "rgba", "hsl", "hsla", "hwb", "lab", "lch", "oklab", "oklch"])
  var channels = List.filled_by(3, _ => pick(edit rng, amounts))
  if function.starts_with("h") { channels[0] = pick(edit rng, hues + ["none"]) }
  if function.ends_with("h") { channels[2] = pick(edit rng, hues + ["none"]) }
  "{function}({channels.join(pick(edit rng, [" ", "\n  "]))}{slash_alpha(edit rng)})"
}

fn slash_alpha(edit rng: Rng) -> Text {
  if rng.chance(0.5) { "" } else { pick(edit rng, ["/", " / "]) + pick(edit rng, amounts) }
}

const numbers: List<Text> = ["0", "255", "0.25", ".5", "-20", "+7", "1e2"]
const percentages: List<Text> = ["0%", "12.5%", "100%", "-10%", "120%"]
const amounts: List<Text> = numbers + percentages + ["none"]
const hues: List<Text> = ["210", "-30deg", "100grad", "3.14rad", ".5turn"]

const color_spaces: List<Text> = [
  "srgb", "srgb-linear", "display-p3", "display-p3-linear", "a98-rgb", "prophoto-rgb", "rec2020",
  "xyz", "xyz-d50", "xyz-d65",
]
