# Notes

## Open questions
None.

## Rules that must always hold
1. In every declared combination, each variable has its intended value, whether the modes are on one element or nested in any order. So an alias or a formula follows the values that its references have on that same element.
2. Every set of modes is declared, unless the theme marks some of them exclusive.
3. The mode that's listed later wins a conflict, however the two are nested. A theme can give the pair a value of its own.
4. A mode is on for the element whose attribute lists it and for all that's inside that, and for the whole page while its query matches. A panel can't switch a mode off.
5. Circular aliases and formulas are refused with their chain, even if only a combination of modes closes the circle.
6. Colors and sizes never mix. An alias or a formula that refers to the other kind is refused with its chain, and no accepted color has a length in it.
7. No formula in an accepted theme ever receives a zero without a unit.
8. Each of the nineteen system colors can stand wherever `red` can, and nowhere else.
9. No name, value or query can break out of its place in the sheet.
10. An override block holds only what it has to, and modes that don't interact keep their own blocks and get no combined selector. Two that only change different inputs of a formula don't interact. README.md gives the two exceptions under `@media`.
11. A theme of many modes gets a small sheet in seconds, whichever pairs have values. README.md gives [the slow case](README.md#size-and-speed), in which all the pairs share just two values, and each variable can take over a second.

## Other rules
### Names and values
- A name is made of ASCII letters, digits, `-`, `_` and any characters outside ASCII. Case matters. Spaces around a value are dropped.
- An alias is a whole value, and a formula is a whole call. `var(--gap) * 2` and `var(--a, red)` are refused.
- All that comes before the first comma of an `env` counts as its name, and all that's inside `rgb` and the like counts as its channels. No reference may stand there at any depth, so `rgb(from light-dark(var(--a), red) r g b)` is refused even inside a mix.
- A size is `0`, a number with a length unit or `%`, or a call of `calc`, `min`, `max`, `clamp`, `round` or `env`. What such an `env` falls back to can't be a keyword, such as `auto`.
- Inside a color, `4px` counts as a length even with no space around it, as in `calc(100%-4px)`, but not as the end of a name, as in `env(accent-4px, red)`.
- A mode can only override a variable that has a base value, and can't change its kind. Two values for one variable in the same set of modes are refused, even if they're equal.
- A mode that's named twice in a combination, an exclusive group or a lookup counts once. So a combination of one mode gives values to that mode, and a combination of none gives them to the base, which has them already.
- Tabs and line breaks count as spaces in a query. Its letters keep their case, and a refusal quotes it as it was given.
- A mode that has a query can't be in an exclusive group even alone.

### The sheet
- Values are compared as they're written, so `#fff` differs from `white`. An override that replaces an alias is written out even if it resolves to the same value. The same goes for a formula, even if the override only spells a reference differently.
- An alias is the exception: it's always written as `var(--gap)`, so `VAR( --gap )` is the same value.
- Declarations keep the theme's order. A mode that changes nothing gets no block, and a theme with no variables gets an empty sheet.
- A combined block may also match where it changes nothing, if one selector then serves several combinations. Two blocks may have the same selector.
- Each mode's query is taken to be able to match without the others, even if two are the same. A block that needs the same query twice names it once.

### Which problem is reported
Only the first problem in a theme is reported. They're looked for in this order, and within each step in the theme's order.
1. Each mode's name, and then its query.
2. The exclusive groups. Of several modes with queries in one group, the one that the theme lists first is reported.
3. Variables' names that are invalid or repeated.
4. Variables' names that begin with `--`.
5. The base values, then the modes' overrides, and then the combinations. A formula that's invalid is refused as that, even if it also refers to an unknown variable.
6. Circles that a declared combination has. The message names modes that close the circle, and no part of them would.
7. References of the wrong kind.
8. Zeros without a unit. The one in the weakest combination is reported, then the one in the first variable, and then the leftmost.
