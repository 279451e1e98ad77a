# Notes

## Open questions
None.

## Rules that must always hold
1. In every declared combination, each variable has the value that I intended, whether the modes are on one element or nested in any order.
2. When a mode overrides a variable, the aliases and formulas that depend on it follow inside that mode.
3. Circular aliases and formulas are refused with their chain, even if only a combination of modes closes the circle.
4. A color never resolves to a size, nor a size to a color. Such a reference is refused with its chain.
5. An override block holds only what it has to, and modes that don't interact get no combined selector. Two that only change different inputs of a formula don't interact. README.md gives the two exceptions under `@media`.
6. No name or value can break out of its declaration.
7. I can use each of the nineteen system colors wherever I can use `red`, and nowhere else.
8. Every set of modes is declared, unless the theme marks some of them exclusive.
9. The mode that's listed later wins a conflict, however the two are nested. A theme can give the pair a value of its own.
10. A panel can't switch a mode off.
11. In every declared combination, however its modes are nested, a formula is worked out from the values that its references have on that same element.
12. No formula in an accepted theme ever receives a value of the wrong kind or a zero without a unit.
13. While its query matches, a mode is on for the whole page without any attribute. The attribute switches it on either way.
14. No query can break out of its place in the sheet.
15. A theme with no queries gives the same values and changes as before there were queries. Its selectors and combined blocks may differ, but a mode that interacts with no other keeps its blocks.
16. No accepted color has a length in it.
17. A theme of many modes gets a small sheet in seconds, whichever pairs have values.

## Other rules
- A name is made of ASCII letters, digits, `-`, `_` and any characters outside ASCII. Case matters. Spaces around a value are dropped.
- A variable's name that begins with `--` is only reported if every name is otherwise valid and distinct, and before any problem with a value.
- An alias is a whole value, and a formula is a whole call. `var(--gap) * 2` and `var(--a, red)` are refused.
- All that comes before the first comma of an `env` counts as its name, and all that's inside `rgb` and the like counts as its channels. No reference may stand there at any depth, so `rgb(from light-dark(var(--a), red) r g b)` is refused even inside a mix.
- A formula that's invalid is refused as that, even if it also refers to an unknown variable.
- A size is `0`, a number with a length unit or `%`, or a call of `calc`, `min`, `max`, `clamp`, `round` or `env`. What such an `env` falls back to can't be a keyword, such as `auto`. README.md says what a color is.
- Inside a color, `4px` counts as a length even with no space around it, as in `calc(100%-4px)`, but not as the end of a name, as in `env(accent-4px, red)`.
- A mode can only override a variable that has a base value, and can't change its kind. Two values for one variable in the same set of modes are refused.
- Values are compared as they're written, so `#fff` differs from `white`. An override that replaces an alias is written out even if it resolves to the same value. The same goes for a formula, even if the override only spells a reference differently.
- A circle is refused only if a declared combination has it. Its message names modes that close it, and no part of them would.
- Only the first problem in a theme is reported. Circles come before wrong kinds, and those before zeros without a unit.
- Of several zeros without a unit, the one in the weakest combination is reported, then the one in the first variable, and then the leftmost.
- Declarations keep the theme's order. A mode that changes nothing gets no block, and a theme with no variables gets an empty sheet.
- A combined block may also match where it changes nothing, if one selector then serves several combinations. Two blocks may have the same selector.
- A query is one feature, a colon and a value, in parentheses. Tabs and line breaks count as the spaces that may stand around those. Its letters keep their case, and a refusal quotes it as it was given.
- A mode that has a query can't be named in an exclusive group, even alone. Lookups and changes take no notice of queries.
- A mode's query is checked right after its name, and the exclusive groups next, in order. Of several modes with queries in one group, the one that the theme lists first is reported.
- Each mode's query is taken to be able to match without the others. So modes that share one keep their own blocks, even if one hides the other. A block that needs the same query twice names it once.
