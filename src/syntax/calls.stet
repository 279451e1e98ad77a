// Finds a value of the wrong kind inside a call, such as the color in `env(inset, red)`, or a
// reference where none may stand.
import ./plain_colors { is_plain_color }
import ./plain_sizes { has_length, is_length, is_plain_size }
import ./separators { after_word }
import ./values { Kind, hole }

// What CSS expects at a place in a value. A mix has colors, their weights and keywords.
type Slot = color | size | mix | calculation | channels | env_name

// A call that's still open, and the slot that it stands in.
type Open { function: Str, slot: Slot }

// Whether each value in a call of this kind fits its place. The call has to be in lower case.
pub fn values_fit(call: Str, kind: Kind) -> Bool {
  claim never panics

  match kind {
    // No place in a color takes a length, not even a channel or a calculation.
    :color => not has_length(call.bytes) and slots_fit(call, kind)
    :size => slots_fit(call, kind)
  }
}

// Goes through the call word by word, keeping track of the slot that each stands in.
fn slots_fit(call: Str, kind: Kind) -> Bool {
  var slot: Slot = if kind == :color { :color } else { :size }
  var outer = List<Open>(), start = 0
  for at, byte in call.bytes {
    if not after_word.has(byte) { continue }
    word = call[start..at]
    start = at + 1
    if byte == '(' {
      inner = slot_inside(word)
      if not can_call(slot, inner) { return false }
      outer.push(Open { function: word, slot })
      slot = inner
      continue
    }

    if word.has(hole) {
      if not can_refer(kind, outer, slot) { return false }
    } else if not word.is_empty() and not can_hold(slot, word) {
      return false
    }

    if byte == ')' { slot = outer.pop()?.slot else return false }

    // The fallback stands where the call of `env` does.
    if byte == ',' and slot == :env_name and outer.last() is some(around) { slot = around.slot }
  }

  true
}

table slot_inside(function: Str) -> Slot {
  "light-dark" or "contrast-color" => :color
  "color-mix"                      => :mix
  "rgb" or "rgba" or "hsl" or "hsla" or "hwb" or "color" => :channels
  "lab" or "lch" or "oklab" or "oklch" or "device-cmyk" or "alpha" => :channels
  "env"                            => :env_name
  else                             => :calculation
}

// A call is known by the slot inside it.
table can_call(slot: Slot, inner: Slot) -> Bool {
  :color                | :calculation                => false
  :size or :calculation | :color or :mix or :channels => false
  _                     | _                           => true
}

// The kind of the reference's target is checked once every variable is known.
fn can_refer(kind: Kind, outer: [Open], slot: Slot) -> Bool {
  match kind {
    :size => slot != :env_name and outer.all(call => call.slot != :env_name)
    :color => outer.last()?.function is some("color-mix" | "light-dark")
      and outer.all(call => call.slot is :color | :mix)
  }
}

fn can_hold(slot: Slot, word: Str) -> Bool {
  match slot {
    :color => not is_plain_size(word)
    :size => is_plain_size(word)
    :mix => not is_length(word)
    :calculation => not is_plain_color(word)
    :channels | :env_name => true
  }
}
