// Writes planned blocks as CSS.
import ./design { Design }
import ./mode_set { ModeSet }
import ./planner/plan { Block, is_writable }
import ./planner/scopes { Scope }
import ./syntax/names { is_word }
import ./syntax/safety { is_inert }

pub fn write(design: Design, blocks: [Block]) -> Text {
  proved require every block in blocks { is_writable(block) }

  // No name, value or query adds a block or a declaration, ends a <style>, or starts an escape.
  claim outline(result.bytes) == blocks.flat_map(block => outline_of(block))

  var css = ""
  for block in blocks {
    if not css.is_empty() { css.add("\n") }
    add_block(edit css, design, block)
  }

  css
}

// Just the characters that give CSS its structure, or could escape from it.
spec fn outline(text: [u8]) -> [u8] { text.filter(byte => is_structural(byte)) }

spec fn is_structural(byte: u8) -> Bool { byte is ';' | '{' | '}' | '\'' | '<' | '\\' | '!' }

spec fn is_plain(text: [u8]) -> Bool {
  every byte in text { not is_structural(byte) }
}

spec fn outline_of(block: Block) -> [u8] {
  if block.scope.queried.is_empty() { return rule_outline(block) }
  "\{".bytes + rule_outline(block) + "}".bytes
}

spec fn rule_outline(block: Block) -> [u8] {
  "\{".bytes + repeated_byte(';', block.declarations.size) + "}".bytes
}

fn add_block(edit css: Text, design: Design, block: Block) {
  proved require is_writable(block)
  claim outline(css.bytes) == outline(old css.bytes) + outline_of(block)

  if block.scope.queried.is_empty() {
    add_rule(edit css, design, block, "")
  } else {
    css.add("@media {joined(design.queries_of(block.scope.queried), " and ")} \{\n")
    add_rule(edit css, design, block, "  ")
    css.add("}\n")
  }
}

fn add_rule(edit css: Text, design: Design, block: Block, indent: Str) {
  proved require is_writable(block), is_plain(indent.bytes)
  claim outline(css.bytes) == outline(old css.bytes) + rule_outline(block)

  css.add(indent + selector(design, block.scope))
  prove outline(css.bytes) == outline(old css.bytes)
  css.add(" \{\n")
  for at, declaration in block.declarations {
    invariant outline(css.bytes) == outline(old css.bytes) + "\{".bytes + repeated_byte(';', at)

    css.add(indent)
    name = design.variables[declaration.variable_id].name
    match declaration.value {
      :literal(text) => add_declaration(edit css, name, text)
      :alias(target) => add_declaration(edit css, name, reference(design.variables[target].name))
      :formula(formula, _) => add_declaration(edit css, name, formula.written)
    }
  }

  css.add("{indent}}\n")
}

fn add_declaration(edit css: Text, name: Str, value: Str) {
  proved require is_word(name.bytes), is_inert(value.bytes)
  claim outline(css.bytes) == outline(old css.bytes) + ";".bytes

  css.add("  --{name}: {value};\n")
}

fn reference(name: Str) -> Text {
  proved require is_word(name.bytes)
  claim is_inert(result.bytes)

  "var(--{name})"
}

// A scope's selector matches an element that has one of the triggers, and has or is inside each of
// the listed modes. `:where` adds no specificity, so every selector has the same, and the last
// block wins.
fn selector(design: Design, scope: Scope) -> Text {
  claim is_plain(result.bytes)

  listed = ModeSet.of(scope.listed())
  triggers = joined(attributes(design, scope.triggers), ", ")
  match scope.triggers.members {
    [] if listed.is_empty() => ":root"
    [] => ":root:where({joined(attributes(design, listed), "")})"
    [only] => triggers + is_in_all(design, listed.without(only))
    else => ":is({triggers})" + is_in_all(design, listed)
  }
}

fn is_in_all(design: Design, modes: ModeSet) -> Text {
  claim is_plain(result.bytes)

  joined(attributes(design, modes).map(is_in), "")
}

fn attributes(design: Design, modes: ModeSet) -> List<Text> {
  claim every text in result { is_plain(text.bytes) }

  design.names_of(modes).map(has_mode)
}

fn joined(parts: [Text], separator: Str) -> Text {
  proved require is_plain(separator.bytes), every piece in parts { is_plain(piece.bytes) }
  claim is_plain(result.bytes)

  parts.join(separator)
}

fn has_mode(mode: Str) -> Text {
  proved require is_word(mode.bytes)
  claim is_plain(result.bytes)

  "[data-theme~=\"{mode}\"]"
}

fn is_in(outer: Str) -> Text {
  proved require is_plain(outer.bytes)
  claim is_plain(result.bytes)

  ":where({outer}, {outer} *)"
}
