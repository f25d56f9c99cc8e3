const styles: Str = embed "grid.css"

// A page test can't ask how an element is styled, so this reads the style sheet.
test "a cell's outline shows the keyboard's focus, and nothing else" {
  outlines = styles.lines().filter(line => line.contains("outline"))
  expect outlines.map(line => copy line.cut('{').0.trim()) == [".cell:focus-visible"]
}
