// What comes of a theme: its refusal, its blocks, or what the model browser makes of its sheet.
import themesheet { Theme, compile }
import ./browser { Nesting, StyleRule }
import ./intent { intended, modes_matching, query_sets }

// Returns the message that the theme is refused with, or "accepted".
pub fn refusal(theme: Theme) -> Text {
  _ = compile(theme) catch problem { return "{problem}" }
  "accepted"
}

// Returns the sheet's blocks, as it lays them out.
pub fn blocks(theme: Theme) -> List<Text> {
  compile(theme).css().trim_end().split_text("\n\n").map(block => copy block)
}

// Returns the blocks after the base, each on one line.
pub fn override_blocks(theme: Theme) -> List<Text> {
  blocks(theme)[1..].map(block => block.words().list().join(" "))
}

// Returns a variable's value on the innermost element, while just these queries match.
pub fn shown(theme: Theme, name: Str, path: Nesting, matching: [Text]) -> Text {
  browser.style(browser.parse(compile(theme).css()), path, matching)[name].computed
}

// Whether the rules give the innermost element each variable's intended definition and value.
pub fn is_as_intended(
  theme: Theme,
  rules: [StyleRule],
  path: Nesting,
  matching: [Text] = [],
) -> Bool {
  browser.style(rules, path, matching)
    == intended(theme, modes_matching(theme, matching) + path.flat_map(own => own))
}

// Leaves out each declaration of one block in turn, and expects one of the paths to go wrong, for
// some set of matching queries.
pub fn expect_declarations_are_needed(
  theme: Theme,
  rules: [StyleRule],
  block: Int,
  paths: [Nesting],
) {
  rule = rules[block]

  // Only an element that the block matches can be the first to miss it.
  matched = paths.filter(path => not browser.style([rule], path, rule.queries).is_empty())
  devices = query_sets(theme).filter(matching => rule.queries.all(query => matching.has(query)))
  for declaration in 0..rule.declarations.size {
    var fewer = copy rules
    _ = fewer[block].declarations.remove(declaration)
    expect devices.any(matching => {
      matched.any(path => not is_as_intended(theme, fewer, path, matching))
    })
  }
}
