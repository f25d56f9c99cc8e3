const styles: Str = embed "grid.css"

// A page test can't ask how an element is styled, so this reads the style sheet.
test "a cell's outline shows the keyboard's focus, and nothing else" {
  outlines = styles.lines().filter(line => line.contains("outline"))
  expect outlines.map(line => copy line.cut('{').0.trim()) == [".cell:focus-visible"]
}

const thread_styles: Str = embed "threads.css"

fn has_rule(sheet: Str, selector: Str, setting: Str) -> Bool {
  sheet.lines().any(line => line.cut('{').0.contains(selector) and line.contains(setting))
}

test "a number is over the threads, and has something behind it to hide them" {
  expect has_rule(thread_styles, ".threads", "z-index: 1;")
  expect has_rule(styles, ".bead, .caption, .fell-in", "z-index: 3;")
  for selector in [".open :not(.alike) > .patch", ".gone .patch", ".open .bead.seen.lone"] {
    expect has_rule(styles, selector, "background: var(--wash);")
  }
}
