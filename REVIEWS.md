# Reviews

## 2027-01-08, at 7736b05
One small bug. No wrong sheet, wrong lookup or panic was found.

### Bug: a mix accepts a size that's written as a call
- **Input:** a theme with just `color("hover", "color-mix(in srgb, red, calc(4px))")`. A formula does the same, as in `color-mix(in srgb, var(--brand) min(4px, 1em), white)`.
- **Right answer:** `--hover needs a color or an alias, not "color-mix(in srgb, red, calc(4px))"`. README.md says that a call can't hold a value of the other kind. `calc(4px)` is a size, and can be neither a color nor a weight. `color-mix(in srgb, red, 4px)` and `light-dark(red, calc(4px))` are both refused.
- **What it did:** `compile` accepts the theme, and `value("hover")` returns that text as a color. CSS has no such color, and the designer gets no warning.

### For the owner to decide
These follow the rules as they're written, but could hurt a user.
1. **Giving both `dark` and `light` their queries disables the dark attribute.** List `light` after `dark`, as README.md advises for light panels, with `ink` back at `#222`, and give each its `prefers-color-scheme`. On a light system, `<html data-theme="dark">` then has `--ink: #222`, since `light` is on too and wins. With `light` listed first, it's the light attribute that does nothing on a dark system. A query on `dark` alone works. Should README.md warn of this?
2. **Many conflicting queries get slow faster than README.md suggests.** Thirty modes with queries that all override the same 100 variables took 8 s here, where README.md has 3 s. Forty took 24 s, and fifty took 59 s, against 3 s without their queries. Ten took 0.1 s, so I didn't count it as a bug.
3. **A deep scale of formulas takes memory as well as time.** Forty sizes, each the sum of the two before it, took 34 s and 2.4 GB for a sheet of 3 KB. Seventeen of the form `clamp(var(--s1), var(--s1) + 1vw, var(--s1) * 1.25)`, each from the one before, took 2 s and 420 MB, and both triple with each further size. README.md only mentions the time.
4. **A color's reference can stand as a mix's weight,** though README.md says that a weight can't be a reference. `color-mix(in srgb, var(--brand) var(--paper), white)` resolves to `color-mix(in srgb, #06c #fff, white)`. I took it for one of the slips inside a call that stay accepted.

The limits that the owner has settled are as described. `max(0, var(--gap))` is accepted, and so is a formula that refers to `env(safe-area-inset-top, 0)`. Twelve modes that reroute one chain took 35 s.

### What was tried
All of it went through a caller that isn't committed. There was no browser to try.
- 10,400 random themes of up to six modes, with formulas, combinations, exclusive groups and queries, some of them shared. A model written for this review read each sheet's text, for every page with every panel and every set of matching queries. It also checked each lookup, each list of changes, and each refusal's chain and modes. All agreed.
- In 3,900 of those, with up to four modes, it also compared definitions and tried leaving out each declaration. None could go, apart from the two exceptions in NOTES.md's open questions, which weren't tried.
- About 170 odd colors, sizes, formulas and queries, names such as `-` and `--ink`, names outside ASCII, and a theme with no variables.
- Large themes. 1,000 exclusive brands of 20 colors took 11 s. Eight modes with queries and a value for every combination took 7 s. Twelve with queries, each overriding a third of 300 layered variables, took 3 s and gave 5.8 MB of CSS, against 0.8 MB without the queries.
