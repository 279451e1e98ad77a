// Writes planned blocks as CSS.
import ./design { Design }
import ./plan { Block, is_writable }
import ./syntax { is_inert, is_word }

pub fn write(design: Design, blocks: [Block]) -> Text {
  proved require every block in blocks { is_writable(block) }

  // No name or value adds a block or a declaration, ends a <style> element, or starts an escape.
  claim outline(result.bytes) == blocks.flat_map(block => outline_of(block))

  var css = ""
  for block in blocks {
    if not css.is_empty() { css.add("\n") }
    add_block(edit css, design, block)
  }

  css
}

// Just the characters that give CSS its structure, or could escape from it.
spec fn outline(text: [u8]) -> [u8] { text.filter(byte => is_structural(byte)) }

spec fn is_structural(byte: u8) -> Bool { byte is ';' | '{' | '}' | '\'' | '<' | '\\' | '!' }

spec fn is_plain(text: [u8]) -> Bool {
  every byte in text { not is_structural(byte) }
}

spec fn outline_of(block: Block) -> [u8] {
  "\{".bytes + repeated_byte(';', block.declarations.size) + "}".bytes
}

fn add_block(edit css: Text, design: Design, block: Block) {
  proved require is_writable(block)
  claim outline(css.bytes) == outline(old css.bytes) + outline_of(block)

  css.add(selector(design.names_of(block.modes), design.names_of(block.triggers)))
  prove outline(css.bytes) == outline(old css.bytes)
  css.add(" \{\n")
  for at, declaration in block.declarations {
    invariant outline(css.bytes) == outline(old css.bytes) + "\{".bytes + repeated_byte(';', at)

    name = design.tokens[declaration.token].name
    match declaration.value {
      :literal(text) => add_declaration(edit css, name, text)
      :alias(target) => add_declaration(edit css, name, reference(design.tokens[target].name))
      :formula(formula, _) => add_declaration(edit css, name, formula.written)
    }
  }

  css.add("}\n")
}

fn add_declaration(edit css: Text, name: Str, value: Str) {
  proved require is_word(name.bytes), is_inert(value.bytes)
  claim outline(css.bytes) == outline(old css.bytes) + ";".bytes

  css.add("  --{name}: {value};\n")
}

fn reference(name: Str) -> Text {
  proved require is_word(name.bytes)
  claim is_inert(result.bytes)

  "var(--{name})"
}

// Matches an element that has one of the triggers, and has or is inside each of the other modes.
//
// Each mode adds one to the specificity, so that the cascade ranks blocks as their ModeSets are
// ranked. `:root` ties with a single mode, and loses by coming first.
fn selector(modes: [Text], triggers: [Text]) -> Text {
  proved require every name in modes + triggers { is_word(name.bytes) }
  claim is_plain(result.bytes)

  if modes.is_empty() { return ":root" }
  joined(triggers.map(own => compound(modes, own)), ",\n")
}

fn compound(modes: [Text], own: Str) -> Text {
  proved require is_word(own.bytes), every name in modes { is_word(name.bytes) }
  claim is_plain(result.bytes)

  has_mode(own) + joined(modes.filter(other => other != own).map(is_in_mode), "")
}

fn joined(parts: [Text], separator: Str) -> Text {
  proved require is_plain(separator.bytes), every piece in parts { is_plain(piece.bytes) }
  claim is_plain(result.bytes)

  parts.join(separator)
}

fn has_mode(mode: Str) -> Text {
  proved require is_word(mode.bytes)
  claim is_plain(result.bytes)

  "[data-theme~=\"{mode}\"]"
}

fn is_in_mode(mode: Str) -> Text {
  proved require is_word(mode.bytes)
  claim is_plain(result.bytes)

  ":is({has_mode(mode)}, {has_mode(mode)} *)"
}
