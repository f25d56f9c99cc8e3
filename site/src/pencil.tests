// Clicks, taps and keys on the grid. Drags are in dragging.tests.
import test_tabs { css, open_blank_tab, open_tab }
import ./playing { cell, cells_that_are, click_cells, finish_first_round, solve_first_case }

with test_tabs

test "a right click crosses nothing out, and nor does a finger that slides" {
  tab = open_tab("/")
  tab.right_click(cell("1 & 1"))
  tab.hover(cell("1 & 2"))
  tab.finger_down(cell("1 & 2"), 20.0, 20.0)
  tab.finger_move(cell("1 & 3"), 20.0, 20.0)
  tab.finger_up()
  expect cells_that_are(tab, "open").size == 6
}

test "a tap crosses a deal out" {
  tab = open_blank_tab()
  tab.add_touch_screen()
  tab.visit("/")
  tab.tap(cell("2 & 2"))
  tab.tap(cell("1 & 1"))
  expect cells_that_are(tab, "crossed") == ["1 & 1", "2 & 2"]
}

test "Undo doesn't reach into a round that's over" {
  tab = open_tab("/")
  finish_first_round(tab)
  expect tab.is_disabled("Undo")
  tab.press("ctrl+z")
  expect cells_that_are(tab, "crossed").is_empty() and tab.is_visible("Round 2 of 2")
}

test "a case can be solved with the keyboard alone" {
  tab = open_tab("/")
  tab.focus(cell("1 & 1"))
  for key in ["space", "right", "right", "enter", "right", "space", "n"] { tab.press(key) }
  expect tab.is_visible("Round 2 of 2")
  for key in ["home", "space", "i"] { tab.press(key) }
  expect cells_that_are(tab, "crossed") == ["2 & 3", "3 & 3"]
  tab.press("n")
  expect cells_that_are(tab, "found") == ["1 & 2"]
}

test "the shortcuts work when nothing has the focus, but not in a dialog or after the end" {
  tab = open_tab("/")
  tab.press("h")
  expect tab.attribute("See as Hare", "aria-pressed") == "true"
  tab.click("Cases")
  tab.press("i")
  tab.press("escape")
  expect cells_that_are(tab, "crossed").is_empty()
  tab.press("f")
  expect tab.attribute("See as Fox", "aria-pressed") == "true"

  solve_first_case(tab)
  tab.press("f")
  expect tab.count(css(".seen")) == 0
}

test "the arrows lead back into play from a deal that has just gone" {
  tab = open_tab("/")
  click_cells(tab, ["1 & 3", "2 & 2", "1 & 1"])
  tab.press("n")
  tab.press("right")
  expect tab.is_focused(cell("1 & 2"))
}

test "the keys undo and redo an inversion" {
  tab = open_tab("/")
  click_cells(tab, ["1 & 2"])
  for key in ["i", "ctrl+z"] { tab.press(key) }
  expect cells_that_are(tab, "crossed") == ["1 & 2"]
  tab.press("ctrl+shift+z")
  expect cells_that_are(tab, "open") == ["1 & 2"]
}

test "the grid is one stop for Tab, which keeps its place, and an arrow with Ctrl doesn't move it" {
  tab = open_tab("/")
  tab.focus(cell("1 & 1"))
  for (key, focused) in [
    ("down", cell("2 & 2")),
    ("ctrl+right", cell("2 & 2")),
    ("tab", "Invert"),
    ("shift+tab", cell("2 & 2")),
  ] {
    tab.press(key)
    expect tab.is_focused(focused)
  }
}
