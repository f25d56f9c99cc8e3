// A page test can't ask how an element is styled, so these read the style sheets.
const styles: Str = embed "grid.css"
const thread_styles: Str = embed "threads.css"

data Rule { selector: Text, settings: List<Text> }

fn on_one_line(text: Str) -> Text { text.replace("\n", " ").words().list().join(" ") }

// A rule that's inside a query is listed like any other.
fn rules_in(sheet: Str) -> List<Rule> {
  pieces = sheet.split_text("/*").list()
  without_comments = pieces.map(piece => copy (piece.cut_text("*/").1 else piece)).join("")
  without_comments.split('}').list().filter_map(block => {
    [.., selector, body] = block.split('{').list() else return none
    Rule {
      selector: on_one_line(selector),
      settings: body.split(';').list().map(on_one_line).filter(setting => not setting.is_empty()),
    }
  })
}

fn has_rule(sheet: Str, selector: Str, setting: Str) -> Bool {
  rules_in(sheet).any(rule => rule.selector.contains(selector) and rule.settings.has(setting))
}

test "a rule is read the same however it's laid out" {
  for sheet in [
    `.one, .two { top: 0; left: 1px; }`,
    `/* A { comment }. */ @media print { .one,` + "\n  .two \{\n  top: 0;\n  left: 1px\n}\n}",
  ] {
    expect rules_in(sheet) == [Rule { selector: ".one, .two", settings: ["top: 0", "left: 1px"] }]
  }
}

test "a cell's outline shows the keyboard's focus, and nothing else" {
  outlines = rules_in(styles).filter(rule => rule.settings.any(it => it.contains("outline")))
  expect outlines.map(rule => rule.selector) == [".cell:focus-visible"]
}

test "a number is over the threads, and has something behind it to hide them" {
  expect has_rule(thread_styles, ".threads", "z-index: 1")
  expect has_rule(styles, ".bead, .seen, .caption, .fell-in", "z-index: 3")
  for selector in [".open :not(.alike) > .patch", ".gone .patch", ".open .seen.lone"] {
    expect has_rule(styles, selector, "background: var(--wash)")
  }
}
