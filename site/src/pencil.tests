import test_tabs { BrowserTab, css, open_blank_tab, open_tab, wait }
import ./deals { Deck }
import ./playing { cell, cells_that_are, click_cells, finish_first_round, solve_first_case }

with test_tabs

// Leaves the button held.
fn drag_over(tab: BrowserTab, labels: [Str]) {
  tab.hover(cell(labels[0]))
  tab.pointer_down()
  for label in labels[1..] { tab.hover(cell(label)) }
}

test "a drag crosses out each deal that it meets, and is undone as one" {
  tab = open_tab("/")
  click_cells(tab, ["1 & 2"])
  drag_over(tab, ["1 & 1", "1 & 2", "1 & 3", "2 & 3"])
  tab.pointer_up()
  tab.hover(cell("3 & 3"))
  expect cells_that_are(tab, "crossed") == ["1 & 1", "1 & 2", "1 & 3", "2 & 3"]
  tab.click("Undo")
  expect cells_that_are(tab, "crossed") == ["1 & 2"]
  tab.click("Redo")
  expect cells_that_are(tab, "crossed").size == 4 and tab.is_disabled("Redo")
}

test "a drag that starts on a cross rubs crosses out" {
  tab = open_tab("/")
  tab.click("Invert")
  drag_over(tab, ["1 & 3", "2 & 3"])
  tab.pointer_up()
  expect cells_that_are(tab, "open") == ["1 & 3", "2 & 3"]
}

test "a drag that comes back to its start keeps its first cross, and the next click works" {
  tab = open_tab("/")
  drag_over(tab, ["1 & 1", "1 & 2", "1 & 1"])
  tab.pointer_up()
  expect cells_that_are(tab, "crossed") == ["1 & 1", "1 & 2"]
  click_cells(tab, ["1 & 1"])
  expect cells_that_are(tab, "crossed") == ["1 & 2"]
}

test "a drag ends when the button is let go off the grid" {
  tab = open_tab("/")
  drag_over(tab, ["1 & 1", "1 & 2"])
  tab.hover(css("h1"))
  tab.pointer_up()
  tab.hover(cell("3 & 3"))
  expect cells_that_are(tab, "crossed") == ["1 & 1", "1 & 2"]
}

test "a drag doesn't run on into the next round" {
  tab = open_tab("/")
  click_cells(tab, ["1 & 1"])
  drag_over(tab, ["1 & 3", "2 & 2"])
  tab.press("n")
  tab.hover(cell("2 & 3"))
  expect tab.is_visible("Round 2 of 2") and cells_that_are(tab, "crossed").is_empty()
}

test "a right click crosses nothing out, and nor does a finger that slides" {
  tab = open_tab("/")
  tab.right_click(cell("1 & 1"))
  tab.hover(cell("1 & 2"))
  tab.finger_down(cell("1 & 2"), 20.0, 20.0)
  tab.finger_move(cell("1 & 3"), 20.0, 20.0)
  tab.finger_up()
  expect cells_that_are(tab, "open").size == 6
}

test "a tap crosses a deal out" {
  tab = open_blank_tab()
  tab.add_touch_screen()
  tab.visit("/")
  tab.tap(cell("2 & 2"))
  tab.tap(cell("1 & 1"))
  expect cells_that_are(tab, "crossed") == ["1 & 1", "2 & 2"]
}

test "Undo doesn't reach into a round that's over" {
  tab = open_tab("/")
  finish_first_round(tab)
  expect tab.is_disabled("Undo")
  tab.press("ctrl+z")
  expect cells_that_are(tab, "crossed").is_empty() and tab.is_visible("Round 2 of 2")
}

test "a case can be solved with the keyboard alone" {
  tab = open_tab("/")
  tab.focus(cell("1 & 1"))
  for key in ["space", "right", "right", "enter", "right", "space", "n"] { tab.press(key) }
  expect tab.is_visible("Round 2 of 2")
  for key in ["home", "space", "i"] { tab.press(key) }
  expect cells_that_are(tab, "crossed") == ["2 & 3", "3 & 3"]
  tab.press("n")
  expect cells_that_are(tab, "found") == ["1 & 2"]
}

test "the shortcuts work when nothing has the focus, but not in a dialog or after the end" {
  tab = open_tab("/")
  tab.press("h")
  expect tab.attribute("See as Hare", "aria-pressed") == "true"
  tab.click("Cases")
  tab.press("i")
  tab.press("escape")
  expect cells_that_are(tab, "crossed").is_empty()
  tab.press("f")
  expect tab.attribute("See as Fox", "aria-pressed") == "true"

  solve_first_case(tab)
  tab.press("f")
  expect tab.count(css(".seen")) == 0
}

test "the arrows lead back into play from a deal that has just gone" {
  tab = open_tab("/")
  click_cells(tab, ["1 & 3", "2 & 2", "1 & 1"])
  tab.press("n")
  tab.press("right")
  expect tab.is_focused(cell("1 & 2"))
}

test "the keys undo and redo an inversion" {
  tab = open_tab("/")
  click_cells(tab, ["1 & 2"])
  for key in ["i", "ctrl+z"] { tab.press(key) }
  expect cells_that_are(tab, "crossed") == ["1 & 2"]
  tab.press("ctrl+shift+z")
  expect cells_that_are(tab, "open") == ["1 & 2"]
}

test "a quick drag crosses out the deals that it passes between two frames" {
  tab = open_tab("/?case=the-long-silence")
  drag_over(tab, ["1 & 1", "1 & 3", "1 & 5"])
  tab.pointer_up()
  expect cells_that_are(tab, "crossed") == ["1 & 1", "1 & 2", "1 & 3", "1 & 4", "1 & 5"]
}

// This grid's columns begin at 2 and its rows at 1, so mixing them up would show.
test "a drag along any row, column or diagonal does in one move what it does cell by cell" {
  set_time_limit(120s)
  tab = open_tab("/?case=the-last-digit")
  deals = Deck { lowest: 1, highest: 6, pairing: :hare_lower }.deals()
  for from in deals {
    for to in deals {
      (down, across) = (to.hare - from.hare, to.fox - from.fox)
      steps = max(down.abs(), across.abs())
      if steps < 2 or down % steps != 0 or across % steps != 0 { continue }
      line = List.filled_by(
        steps + 1,
        at => "{from.hare + at * down / steps} & {from.fox + at * across / steps}",
      )

      drag_over(tab, [from.label(), to.label()])
      tab.pointer_up()
      expect line.filter(label => tab.attribute(cell(label), "aria-pressed") == "true") == line
      expect tab.count(css(".cell.crossed")) == line.size
      tab.press("ctrl+z")
      expect tab.count(css(".cell.crossed")) == 0
    }
  }
}

test "a quick drag that overshoots the grid crosses out all that it passed, and no more" {
  tab = open_tab("/?case=the-last-digit")
  drag_over(tab, ["3 & 6"])
  for card in ["6", "2"] { tab.hover(css(".fox .axis-card", text: card)) }
  tab.hover(cell("1 & 2"))
  tab.pointer_up()
  expect cells_that_are(tab, "crossed") == ["1 & 2", "1 & 6", "2 & 6", "3 & 6"]
}

// Goes up from 1 & 1 to 15 pixels above the grid, along to above 1 & 3, and down to 4 & 3.
fn go_out_and_back_in(tab: BrowserTab) {
  size = tab.bounding_box(css(".cells")).width / 6.0
  for (x, y) in [(0.5 * size, -15.0), (2.5 * size, -15.0), (2.5 * size, 3.5 * size)] {
    // Only a drag can point outside its target, so this measures from the whole page.
    (page, grid) = (tab.bounding_box(css(".app")), tab.bounding_box(css(".cells")))
    tab.point_at(css(".app"), grid.x - page.x + x, grid.y - page.y + y)
  }
}

test "a quick drag back into the grid crosses out the deals on its way in" {
  tab = open_tab("/?case=full-house")
  tab.hover(cell("1 & 1"))
  go_out_and_back_in(tab)
  expect cells_that_are(tab, "crossed").is_empty()

  drag_over(tab, ["1 & 1"])
  go_out_and_back_in(tab)
  tab.pointer_up()
  expect cells_that_are(tab, "crossed") == ["1 & 1", "1 & 3", "2 & 3", "3 & 3", "4 & 3"]
}

test "a quick drag that only clips a corner marks that deal, as a slow one does" {
  tab = open_tab("/?case=full-house")
  size = tab.bounding_box(css(".cells")).width / 6.0
  tab.point_at(css(".cells"), 0.7 * size, 0.5 * size)
  tab.pointer_down()
  tab.point_at(css(".cells"), 1.7 * size, 1.5 * size)
  tab.pointer_up()
  expect cells_that_are(tab, "crossed") == ["1 & 1", "1 & 2", "2 & 2"]
}

test "a drag that goes straight off the grid marks the one deal that it went over" {
  tab = open_tab("/")
  drag_over(tab, ["1 & 1"])
  tab.hover(css("h1"))
  tab.pointer_up()
  expect cells_that_are(tab, "crossed") == ["1 & 1"]
}

test "a drag marks the deals that are scrolled under it" {
  tab = open_tab("/?case=full-house")
  tab.resize(800, 700)
  drag_over(tab, ["1 & 2"])
  tab.scroll_by(cell("1 & 2"), 0.0, 2.0 * tab.bounding_box(css(".cells")).height / 6.0)
  wait(1s)
  tab.pointer_up()
  expect cells_that_are(tab, "crossed") == ["1 & 2", "2 & 2", "3 & 2"]
}

test "a click that wobbles inside its cell is still a click" {
  tab = open_tab("/")
  drag_over(tab, ["2 & 3"])
  tab.point_at(cell("2 & 3"), 12.0, 12.0)
  tab.pointer_up()
  expect cells_that_are(tab, "crossed") == ["2 & 3"]
}

test "a drag can't begin on a deal that has gone, but it can pass over one" {
  tab = open_tab("/")
  finish_first_round(tab)
  drag_over(tab, ["1 & 1", "1 & 2"])
  tab.pointer_up()
  expect cells_that_are(tab, "crossed").is_empty()

  drag_over(tab, ["1 & 2", "1 & 3", "3 & 3"])
  tab.pointer_up()
  expect cells_that_are(tab, "crossed") == ["1 & 2", "2 & 3", "3 & 3"]
  expect tab.texts(css(".tally")) == ["3 of 3 crossed out"]
}

test "the grid is one stop for Tab, which keeps its place, and an arrow with Ctrl doesn't move it" {
  tab = open_tab("/")
  tab.focus(cell("1 & 1"))
  for (key, focused) in [
    ("down", cell("2 & 2")),
    ("ctrl+right", cell("2 & 2")),
    ("tab", "Invert"),
    ("shift+tab", cell("2 & 2")),
  ] {
    tab.press(key)
    expect tab.is_focused(focused)
  }
}
