// What comes of a theme: its refusal, or what the model browser makes of its sheet.
import themesheet { Theme, compile }
import ./browser { Nesting, StyleRule }
import ./intent { intended, modes_matching }

// Returns the message that the theme is refused with, or "accepted".
pub fn refusal(theme: Theme) -> Text {
  _ = compile(theme) catch problem { return "{problem}" }
  "accepted"
}

// Returns a variable's value on the innermost element, while just these queries match.
pub fn shown(theme: Theme, name: Str, path: Nesting, matching: [Text]) -> Text {
  browser.style(browser.parse(compile(theme).css()), path, matching)[name].computed
}

// Whether the rules give the innermost element each variable's intended definition and value.
pub fn is_as_intended(
  theme: Theme,
  rules: [StyleRule],
  path: Nesting,
  matching: [Text] = [],
) -> Bool {
  browser.style(rules, path, matching)
    == intended(theme, modes_matching(theme, matching) + path.flat_map(own => own))
}
