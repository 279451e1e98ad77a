# Notes

## Open questions
- **Which combinations count as declared?** Taken as every set of the theme's modes, apart from those that the theme says are never on together. Forgetting to list a combination then can't give wrong CSS.
- **Who wins when two modes override one variable?** Taken as the mode that's listed later, however the two are nested, so that a dark panel can't undo a page's high contrast. A theme can give the pair a value of its own.
- **Can a panel switch a mode off?** Taken as no: the spec only speaks of applying modes. A light panel in a dark page is a `light` mode that's listed after `dark`, and nothing inside that panel can be dark again.

## Rules that must always hold
1. In every declared combination, each variable has the value that I intended, whether the modes are on one element or nested in any order.
2. When a mode overrides a variable, the aliases that depend on it follow inside that mode.
3. Circular aliases are refused with their chain, even if only a combination of modes closes the circle.
4. A color never resolves to a size, nor a size to a color. Such a reference is refused with its chain.
5. An override block holds only what it has to, and modes that don't interact get no combined selector.
6. No name or value can break out of its declaration.

## Other rules
