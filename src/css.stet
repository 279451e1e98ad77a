// Writes planned blocks as CSS.
import ./design { Design }
import ./plan { Block }

pub fn write(design: Design, blocks: [Block]) -> Text {
  var css = ""
  for block in blocks {
    if not css.is_empty() { css.add("\n") }
    css.add(selector(design.names_of(block.modes), design.names_of(block.triggers)))
    css.add(" \{\n")
    for declaration in block.declarations {
      name = design.tokens[declaration.token].name
      match declaration.value {
        :literal(text) => css.add("  --{name}: {text};\n")
        :alias(target) => css.add("  --{name}: var(--{design.tokens[target].name});\n")
      }
    }

    css.add("}\n")
  }

  css
}

// Matches an element that has one of the triggers, and has or is inside each of the other modes.
//
// Each mode adds one to the specificity, so that the cascade ranks blocks as their ModeSets are
// ranked. `:root` ties with a single mode, and loses by coming first.
fn selector(modes: [Text], triggers: [Text]) -> Text {
  if modes.is_empty() { return ":root" }
  triggers
    .map(own => has_mode(own) + modes.filter(other => other != own).map(is_in_mode).join(""))
    .join(",\n")
}

fn has_mode(mode: Str) -> Text { "[data-theme~=\"{mode}\"]" }

fn is_in_mode(mode: Str) -> Text { ":is({has_mode(mode)}, {has_mode(mode)} *)" }
