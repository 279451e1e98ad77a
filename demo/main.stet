// Prints the sheet for a product with dark, compact and high-contrast modes. Save it as theme.css
// beside index.html to see the modes nested in one another.
import themesheet { Combination, Mode, Theme, color, size }

fn product_theme() -> Theme {
  Theme {
    variables: [
      color("paper", "#ffffff"),
      color("ink", "#2b2f36"),
      color("line", "#d5d9e0"),
      color("card-background", "var(--paper)"),
      color("card-text", "var(--ink)"),
      color("card-border", "var(--line)"),
      size("space", "16px"),
      size("card-padding", "var(--space)"),
    ],
    modes: [
      Mode {
        name: "dark",
        overrides: [("paper", "#1b1e24"), ("ink", "#d5d9e0"), ("line", "#454b57")],
      },
      Mode { name: "compact", overrides: [("space", "6px")] },
      Mode { name: "high-contrast", overrides: [("ink", "black"), ("card-border", "var(--ink)")] },
    ],
    // Without this, high contrast would put black text on the dark paper.
    combinations: [Combination { modes: ["dark", "high-contrast"], overrides: [("ink", "white")] }],
  }
}

fn main() {
  sheet = themesheet.compile(product_theme())
  Console.print(sheet.css().trim_end())
}
