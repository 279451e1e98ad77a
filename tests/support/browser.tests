// A model of how a browser computes custom properties. It reads only the text of a sheet.
import html/css_syntax { split_at_spaces, split_outside }
import html/specificity

// A rule inside `@media` only counts while all of its queries match.
pub data StyleRule { queries: List<Text>, selectors: List<Text>, declarations: List<(Text, Text)> }

// A variable's declaration on the nearest element that has one, and the value that it gave there.
pub data Property { declared: Text, computed: Text }

// The words of each element's data-theme attribute, from the root down.
pub type Nesting = List<List<Text>>

pub fn parse(css: Str) -> List<StyleRule> {
  var rules = List<StyleRule>(), queries = List<Text>()
  for piece in css.split('}') {
    match piece.split('{').list() {
      [rest] if rest.is_blank() => queries = []
      [head, body] => rules.push(parse_rule(queries, head, body))
      [media, head, body] if queries.is_empty() => {
        condition = media.trim().strip_prefix("@media ") else panic("unknown at-rule")
        queries = condition.split_text(" and ").map(query => copy query)
        rules.push(parse_rule(queries, head, body))
      }
      else => panic("misplaced brace")
    }
  }

  rules
}

fn parse_rule(queries: [Text], head: Str, body: Str) -> StyleRule {
  selectors = split_outside(head, ",").map(selector => copy selector)
  declarations = body.split(';').filter_map(line => {
    (name, value) = line.cut(':')
    (copy name.trim().trim_prefix("--"), copy (try value).trim())
  })

  StyleRule { queries, selectors, declarations }
}

// Returns the variables of the innermost element, while just these queries match.
pub fn style(rules: [StyleRule], path: [List<Text>], matching: [Text] = []) -> Map<Text, Property> {
  if path.is_empty() { return Map() }
  inherited = style(rules, path[..path.size - 1], matching)
  declared = cascade(rules, path, matching)
  var properties = inherited
  for name, text in declared {
    properties[name] = Property { declared: text, computed: substitute(text, declared, inherited) }
  }

  properties
}

fn cascade(rules: [StyleRule], path: [List<Text>], matching: [Text]) -> Map<Text, Text> {
  var matched = List<(Int, Int)>()
  for position, rule in rules {
    if not rule.queries.all(query => matching.has(query)) { continue }
    for selector in rule.selectors {
      if matches(split_at_spaces(selector), path) {
        matched.push((specificity.of(selector), position))
      }
    }
  }

  var declared = Map<Text, Text>()
  for (_, position) in matched.sorted() {
    for (name, text) in rules[position].declarations { declared[name] = text }
  }

  declared
}

// Returns the text around a value's references, with each reference's name at an odd position.
pub fn split_references(text: Str) -> List<Text> {
  lower = text.lower_ascii()
  var parts = List<Text>(), done = 0
  while lower[done..].find_bytes("var(") is some(offset) {
    start = done + offset
    end = start + (text[start..].find(')') else panic("unclosed reference"))
    parts.push(text[done..start])
    parts.push(text[start + "var(".size..end].trim().trim_prefix("--"))
    done = end + 1
  }

  parts.push(text[done..])
  parts
}

// An element's own declarations are worked out on it, and the others are inherited as results.
fn substitute(
  text: Str,
  declared: Map<Text, Text>,
  inherited: Map<Text, Property>,
  around: [Text] = [],
) -> Text {
  var parts = split_references(text)
  for at in 1..parts.size by 2 {
    if around.has(parts[at]) { return "circular" }
    parts[at] = if declared.get(parts[at]) is some(own) {
      substitute(own, declared, inherited, around + [parts[at]])
    } else {
      inherited.get(parts[at])?.computed else "undefined"
    }
  }

  parts.join("")
}

// The compounds are the parts of a selector between its descendant combinators.
fn matches(compounds: [Str], path: [List<Text>]) -> Bool {
  outer = compounds[..compounds.size - 1]
  if not matches_compound(compounds[outer.size], path) { return false }
  if outer.is_empty() { return true }
  for depth in 1..path.size {
    if matches(outer, path[..depth]) { return true }
  }

  false
}

fn matches_compound(compound: Str, path: [List<Text>]) -> Bool {
  if compound is "" | "*" { return true }
  if compound.strip_prefix(":root") is some(rest) {
    return path.size == 1 and matches_compound(rest, path)
  }

  if (compound.strip_prefix(":is(") else compound.strip_prefix(":where(")) is some(call)
      and call.cut(')') is (choices, some(rest)) {
    return split_outside(choices, ",").any(choice => matches(split_at_spaces(choice), path))
      and matches_compound(rest, path)
  }

  attribute = compound.strip_prefix("[data-theme~=\"") else panic("unknown selector")
  (word, some(after)) = attribute.cut_text("\"]") else panic("unclosed attribute")
  path[path.size - 1].has(word) and matches_compound(after, path)
}

test "the model shows a stale alias, as a browser does" {
  rules = parse(`:root { --a: var(--b); --b: red; } [data-theme~="dark"] { --b: tan; }`)
  expect style(rules, [["dark"]]).get("a")?.computed == "tan"
  expect style(rules, [[], ["dark"]]).get("a")?.computed == "red"
}

test "the model shows a stale formula, as a browser does" {
  rules =
    parse(`:root { --a: min(VAR( --b ), var(--b)); --b: 1px; } [data-theme~="x"] { --b: 2px; }`)
  expect style(rules, [["x"]]).get("a")?.computed == "min(2px, 2px)"
  expect style(rules, [[], ["x"]]).get("a")?.computed == "min(1px, 1px)"
}

test "the model ranks rules by specificity, and then by order" {
  rules = parse(
    `[data-theme~="x"] [data-theme~="y"] { --a: 1; } :root { --a: 2; } [data-theme~="y"] { --a: 3; }`
  )
  expect style(rules, [["x"], [], ["y"]]).get("a")?.computed == "1"
  expect style(rules, [["x", "y"]]).get("a")?.computed == "3"
}

test "the model matches :where as it does :is, and gives it no specificity" {
  (function, winner) = each(("is", "1"), ("where", "2"))
  (x, y) = (`[data-theme~="x"]`, `[data-theme~="y"]`)
  rules = parse("{y}:{function}({x}, {x} *) \{ --a: 1; --b: 1; } {y} \{ --a: 2; }")
  expect style(rules, [["x"], ["y"]]).get("a")?.computed == winner
  expect style(rules, [["x"], ["y"]]).has("b") and not style(rules, [["y"], ["x"]]).has("b")
}

test "the model uses a rule inside @media only while all of its queries match" {
  rules = parse(`@media (x: 1) and (y: 1) { :root:root { --a: 1; } } :root { --a: 2; --b: 2; }`)
  expect style(rules, [[]], ["(y: 1)", "(x: 1)"]).get("a")?.computed == "1"
  expect style(rules, [[]], [each("(x: 1)", "(y: 1)")]).get("a")?.computed == "2"
  expect style(rules, [[]]).get("b")?.computed == "2"
}
