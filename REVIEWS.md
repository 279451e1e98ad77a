# Reviews

## 2027-01-08, at 7736b05
One small bug. No wrong sheet, wrong lookup or panic was found.

### Bug: a mix accepts a size that's written as a call
- **Input:** a theme with just `color("hover", "color-mix(in srgb, red, calc(4px))")`. A formula does the same, as in `color-mix(in srgb, var(--brand) min(4px, 1em), white)`.
- **Right answer:** `--hover needs a color or an alias, not "color-mix(in srgb, red, calc(4px))"`. README.md says that a call can't hold a value of the other kind. `calc(4px)` is a size, and can be neither a color nor a weight. `color-mix(in srgb, red, 4px)` and `light-dark(red, calc(4px))` are both refused.
- **What it did:** `compile` accepts the theme, and `value("hover")` returns that text as a color. CSS has no such color, and the designer gets no warning.

### For the owner to decide
These follow the rules as they're written, but could hurt a user.
1. **Giving both `dark` and `light` their queries disables the dark attribute.** List `light` after `dark`, as README.md advises for light panels, with `ink` back at `#222`, and give each its `prefers-color-scheme`. On a light system, `<html data-theme="dark">` then has `--ink: #222`, since `light` is on too and wins. With `light` listed first, it's the light attribute that does nothing on a dark system. A query on `dark` alone works. Should README.md warn of this?
2. **Many conflicting queries get slow faster than README.md suggests.** Thirty modes with queries that all override the same 100 variables took 8 s here, where README.md has 3 s. Forty took 24 s, and fifty took 59 s, against 3 s without their queries. Ten took 0.1 s, so I didn't count it as a bug.
3. **A deep scale of formulas takes memory as well as time.** Forty sizes, each the sum of the two before it, took 34 s and 2.4 GB for a sheet of 3 KB. Seventeen of the form `clamp(var(--s1), var(--s1) + 1vw, var(--s1) * 1.25)`, each from the one before, took 2 s and 420 MB, and both triple with each further size. README.md only mentions the time.
4. **A color's reference can stand as a mix's weight,** though README.md says that a weight can't be a reference. `color-mix(in srgb, var(--brand) var(--paper), white)` resolves to `color-mix(in srgb, #06c #fff, white)`. I took it for one of the slips inside a call that stay accepted.

The limits that the owner has settled are as described. `max(0, var(--gap))` is accepted, and so is a formula that refers to `env(safe-area-inset-top, 0)`. Twelve modes that reroute one chain took 35 s.

### What was tried
All of it went through a caller that isn't committed. There was no browser to try.
- 10,400 random themes of up to six modes, with formulas, combinations, exclusive groups and queries, some of them shared. A model written for this review read each sheet's text, for every page with every panel and every set of matching queries. It also checked each lookup, each list of changes, and each refusal's chain and modes. All agreed.
- In 3,900 of those, with up to four modes, it also compared definitions and tried leaving out each declaration. None could go, apart from the two exceptions in NOTES.md's open questions, which weren't tried.
- About 170 odd colors, sizes, formulas and queries, names such as `-` and `--ink`, names outside ASCII, and a theme with no variables.
- Large themes. 1,000 exclusive brands of 20 colors took 11 s. Eight modes with queries and a value for every combination took 7 s. Twelve with queries, each overriding a third of 300 layered variables, took 3 s and gave 5.8 MB of CSS, against 0.8 MB without the queries.

## 2027-01-08, second review, at 7f28e2c
Three bugs, of which the last two are small. No wrong sheet, wrong lookup or panic was found. The code is the same as at the review above, so its bug is still open.

### Bug 1: two dozen brands take four minutes, and give 73 MB of CSS for one color
- **Input:** one color. The modes are `dark`, `contrast`, and then the brands `b0` to `b23`, and each overrides that color. Every brand has a combination with `dark`, and `b0`, `b2` and so on also have one with `contrast`. All 63 values are different plain colors. There are no aliases, formulas, queries or exclusive groups.
- **Right answer:** a sheet of modest size, in seconds. SPEC.md asks for small override blocks. README.md says that there's no limit on modes, and that thirty brands which aren't exclusive need a block for each pair. It only warns of rerouted aliases, deep formulas and queries, and this theme has none. The theme doesn't call for so much, either: a sheet of 63 blocks and 7 KB, written for this review, gave the right value on 20,000 random nestings.
- **What it did:** `compile` returns at once, and `css` gives the following. With 20 brands, some selectors already name all 22 modes, though no value is for more than two.

  | Brands | Time | Blocks | Sheet |
  |-|-|-|-|
  | 12 | 0.02 s | 795 | 0.2 MB |
  | 16 | 0.1 s | 3,465 | 1.3 MB |
  | 20 | 4 s | 19,344 | 9.5 MB |
  | 22 | 28 s | 48,516 | 26 MB |
  | 24 | 242 s | 124,167 | 73 MB |
  | 30 | stopped after 450 s | | |

  Twenty brands with 20 such colors take 90 s. Twenty modes with values for a random three in ten of their pairs take 39 s and give 41 MB, against 0.2 s and 0.2 MB with a value for every pair.

  Marking the 24 brands `exclusive` brings it down to 3 ms and 12 KB. Listing them before `dark` and `contrast` gives 0.3 s and 0.9 MB, but changes which mode wins.

### Bug 2: `none` with a unit is accepted as a channel
- **Input:** `color("gray", "hsl(nonedeg 0% 50%)")`, as a script would write if it put `deg` after a gray's missing hue. `oklch(none% 0.1 200)`, `hwb(noneturn 10% 20%)` and `rgb(0 0 0 / none%)` do the same.
- **Right answer:** `--gray needs a color or an alias, not "hsl(nonedeg 0% 50%)"`. README.md says that channels are plain numbers, percentages, angles or `none`, and these are none of those. Its exception for unchecked grammar is for `calc()`, `color-mix()` and the like. `hsl(nonepx 0% 50%)` is refused.
- **What it did:** `compile` accepts the theme, and `value("gray")` returns that text. CSS has no such color, and the designer gets no warning.

### Bug 3: a color's channels can hold sizes inside `light-dark`
- **Input:** `color("a", "light-dark(rgb(4px 8px 0), red)")`. The formula `light-dark(hsl(1em 2px 3px), var(--c))` does the same.
- **Right answer:** `--a needs a color or an alias, not "light-dark(rgb(4px 8px 0), red)"`. README.md says that a call can't hold a value of the other kind. It allows calculations and relative colors there, but not lengths. `rgb(4px 0 0)` and `light-dark(4px, 8px)` are both refused.
- **What it did:** `compile` accepts the theme, and `value("a")` returns that text as a color.

### For the owner to decide
1. **A zero is refused even where nothing calculates with it.** With `z` = `0`, `env(x, var(--z))` is refused as "calculates with a zero that has no unit", though `env(x, 0)` is accepted. That follows README.md, and `0px` gets around it.
2. **Minified colors are refused,** such as `hsl(120 50%50%)` and `oklab(.5-.1 .1)`, which CSS allows. README.md does ask for spaces or commas between channels.

### What was tried
All of it went through a project that imports the package by `stet add`, and isn't committed. There was no browser to try.
- 300,000 colors with one to three typing slips, against a grammar of CSS's colors written for this review. Bug 2 was the only invalid form accepted. The only valid forms refused were minified ones, and numbers such as `1e999`.
- About 200 timed themes with many combinations: grids of brands and schemes, full or with gaps, in both orders, with and without queries and exclusive groups. Full grids were fast, and so were exclusive brands. 120 of those with `dark`, `contrast`, their queries and every combination took 2 s for 60 colors.
- 1,500 random themes of eight to twelve modes, which is more than the tests or the review above draw, with formulas, shared queries and overlapping exclusive groups. A model read each sheet's text on 100 random nestings of up to seven levels, and every value was right. So were those of bug 1's sheet for 12 brands.
- About 30 odd nested calls, combinations with no modes, a repeated mode or exclusive modes, an empty exclusive group, a sheet built as a constant, one shared by four tasks, and matching on a `Problem` from outside the package.
