fn kind_of(text: Str) -> Kind? { Formula.parse(text)?.kind }

test "a formula keeps its spelling, and has a hole for each reference" {
  text = "Max(44px, VAR( --Größe ),var(--a--b)/2)"
  formula = Formula.parse(text) else panic("it's a formula")
  expect formula.written == text and formula.template == "Max(44px, $,$/2)"
  expect formula.names == ["Größe", "a--b"]
}

test "a size's reference may stand at any depth" {
  text = each(
    "env(safe-area-inset-top, var(--gap))",
    "calc((var(--gap) + 1px) / 2)",
    "clamp(var(--edge),2vw,calc(3*var(--gap)))",
    "round(up,\nvar(--red)\t, abs(var(--url)))",
    "min(env(a 0, env(b,var(--gap))), 1px)",
    "calc(1px/var(--gap)*1px)",
  )
  expect kind_of(text) == :size
}

test "a reference can't be in the name that env looks up" {
  text = each(
    "env(var(--gap))",
    "env(var(--gap), 1px)",
    "env(segment var(--gap), 1px)",
    "env(segment calc(var(--gap)), 1px)",
    "env(env(inset, var(--gap)), 1px)",
    "calc(env(var(--gap)) * 2)",
  )
  expect kind_of(text) is none
}

test "a color's reference stands directly inside color-mix or light-dark" {
  accepted = each(
    "color-mix(in srgb, var(--brand) 80%, var(--paper))",
    "light-dark(var(--brand), color-mix(in srgb, var(--brand), white))",
    "Light-Dark(rgb(0 0 0), var(--brand))",
    "light-dark(contrast-color(light-dark(var(--brand), red)), red)",
  )
  expect kind_of(accepted) == :color

  refused = each(
    "rgb(var(--brand))",
    "contrast-color(var(--brand))",
    "light-dark(rgb(from var(--brand) r g b), white)",
    "light-dark(rgb(light-dark(var(--brand), red) 0 0), white)",
    "light-dark(contrast-color(var(--brand)), white)",
    "light-dark(env(accent, var(--brand)), white)",
    "light-dark(env(light-dark(var(--brand), red)), white)",
    "color-mix(in srgb, red calc(var(--weight) * 2), white)",
    "color-mix(in srgb, (var(--brand)), white)",
  )
  expect kind_of(refused) is none
}

test "a reference can't touch its neighbor" {
  neighbor = each("-", "+", "px", "2", "%", ".", "#", "é", "(1px)", "var(--a)")
  expect kind_of("calc({neighbor}var(--gap))") is none
  expect kind_of("calc(var(--gap){neighbor})") is none
}

test "the rest of a formula is checked as any call is" {
  expect kind_of("calc(100%-8px + var(--gap))") == :size
  text = each(
    "calc(1px)",
    "var(--gap)",
    "(var(--gap))",
    "abs(var(--gap))",
    "var(--gap) * 2",
    "calc(var(--gap)) calc(1px)",
    "calc(var(--gap));",
    "calc(var(--gap) + red)",
    "calc(var(--gap, 1px) * 2)",
    "calc(var(--gap, var(--edge)) * 2)",
    "calc(var(--gap) + --edge)",
    "calc(var(--gap) + $)",
    "calc(var(--gap) + größe)",
    "calc(var(--gap) /* )",
    "calc(var(--gap) + URL(a))",
    "light-dark(var(--brand), 4px)",
  )
  expect kind_of(text) is none
}

test "a formula's template gives back what was written" (pieces: List<u8>) {
  words: List<Text> = ["var(--a)", "var(--é)", "calc(", "(", ")", " ", ",", "é", "$", "var(", "--"]
  text = "calc({pieces.map(piece => words[piece % words.size]).join("")})"
  formula = Formula.parse(text) else return
  var rest = text[..]
  for at, between in formula.template.split(hole).list() {
    if at > 0 {
      (reference, after) = rest.cut(')')
      expect reference.starts_with("var(")
      expect reference.trim_prefix("var(").trim() == "--{formula.names[at - 1]}"
      rest = after else panic("a reference is closed")
    }

    expect rest.starts_with(between)
    rest = rest[between.size..]
  }

  expect rest.is_empty()
}

test "a name may be all dashes" {
  formula = Formula.parse("calc(var(---- ))") else panic("it's a formula")
  expect formula.template == "calc($)" and formula.names == ["--"]
}
