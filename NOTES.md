# Notes

## Open questions
- Should a slip inside a call be refused, as in `calc(100%-8px)`, `calc(1 + 2)` or `light-dark(redd, blue)`? Today it's accepted unless it has the other kind, and a browser can't use the value. Refusing it takes CSS's whole grammar for those calls, and would also refuse whatever CSS adds to them later.
- Do your themes have many modes that each reroute a different link of one alias chain? Eight take 50 ms, twelve about 20 s, and each one more about four times as long. Dozens of conflicting modes that list all of their values are slow too, unless they're `exclusive`. A planner that compares routes by their values would be faster, and would need new proofs.

## Rules that must always hold
1. In every declared combination, each variable has the value that I intended, whether the modes are on one element or nested in any order.
2. When a mode overrides a variable, the aliases that depend on it follow inside that mode.
3. Circular aliases are refused with their chain, even if only a combination of modes closes the circle.
4. A color never resolves to a size, nor a size to a color. Such a reference is refused with its chain.
5. An override block holds only what it has to, and modes that don't interact get no combined selector.
6. No name or value can break out of its declaration.
7. I can use each of the nineteen system colors wherever I can use `red`, and nowhere else.
8. Every set of modes is declared, unless the theme marks some of them exclusive.
9. The mode that's listed later wins a conflict, however the two are nested. A theme can give the pair a value of its own.
10. A panel can't switch a mode off.

## Other rules
- A name is made of ASCII letters, digits, `-`, `_` and any characters outside ASCII. Case matters. Spaces around a value are dropped.
- An alias is a whole value. `calc(var(--gap) * 2)` and `var(--a, red)` are refused.
- A size is `0`, a number with a length unit or `%`, or a call of `calc`, `min`, `max`, `clamp`, `round` or `env`. What such an `env` falls back to can't be a keyword, such as `auto`. README.md says what a color is.
- A mode can only override a variable that has a base value, and can't change its kind. Two values for one variable in the same set of modes are refused.
- Values are compared as they're written, so `#fff` differs from `white`. An override that replaces an alias is written out even if it resolves to the same value.
- A circle is refused only if a declared combination has it. Its message names modes that close it, and no part of them would.
- Only the first problem in a theme is reported.
- Declarations keep the theme's order. A mode that changes nothing gets no block, and a theme with no variables gets an empty sheet.
