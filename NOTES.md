# Notes

## Open questions
None.

## Rules that must always hold
1. In every declared combination, each variable has the value that I intended, whether the modes are on one element or nested in any order.
2. When a mode overrides a variable, the aliases that depend on it follow inside that mode.
3. Circular aliases are refused with their chain, even if only a combination of modes closes the circle.
4. A color never resolves to a size, nor a size to a color. Such a reference is refused with its chain.
5. An override block holds only what it has to, and modes that don't interact get no combined selector.
6. No name or value can break out of its declaration.
7. I can use each of the nineteen system colors wherever I can use `red`, and nowhere else.
8. Every set of modes is declared, unless the theme marks some of them exclusive.
9. The mode that's listed later wins a conflict, however the two are nested. A theme can give the pair a value of its own.
10. A panel can't switch a mode off.

## Other rules
- A name is made of ASCII letters, digits, `-`, `_` and any characters outside ASCII. Case matters. Spaces around a value are dropped.
- An alias is a whole value. `calc(var(--gap) * 2)` and `var(--a, red)` are refused.
- A size is `0`, a number with a length unit or `%`, or a call of `calc`, `min`, `max`, `clamp`, `round` or `env`. What such an `env` falls back to can't be a keyword, such as `auto`. README.md says what a color is.
- A mode can only override a variable that has a base value, and can't change its kind. Two values for one variable in the same set of modes are refused.
- Values are compared as they're written, so `#fff` differs from `white`. An override that replaces an alias is written out even if it resolves to the same value.
- A circle is refused only if a declared combination has it. Its message names just the modes that close it.
- Only the first problem in a theme is reported.
- Declarations keep the theme's order. A mode that changes nothing gets no block, and a theme with no variables gets an empty sheet.
