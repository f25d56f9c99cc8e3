// Making or rubbing out a cross never moves the grid.
import test_tabs { BoundingBox, BrowserTab, css, open_blank_tab, open_tab }
import ./playing { cell, cells_that_are, click_cells }

with test_tabs

fn grid_box(tab: BrowserTab) -> BoundingBox { tab.bounding_box(css(".cells")) }

fn scroll_to_the_bottom(tab: BrowserTab) { tab.scroll_by(css(".cells"), 0.0, 5000.0) }

// Drags along a row, this many pixels above the cells' middles, and watches the grid all the way.
fn drag_steadily(tab: BrowserTab, labels: [Text], above: F64 = 0.0) {
  (grid, size) = (grid_box(tab), tab.bounding_box(cell(labels[0])))
  for at, label in labels {
    tab.point_at(cell(label), size.width / 2.0, size.height / 2.0 - above)
    if at == 0 { tab.pointer_down() }
    expect grid_box(tab) == grid
  }

  tab.pointer_up()
  expect grid_box(tab) == grid
}

test "a drag after an explanation stays in its row, on a page that's scrolled" {
  tab = open_tab("/?case=two-quiet-ears")
  tab.resize(1366, 657)
  tab.click("Explain a deal")
  scroll_to_the_bottom(tab)
  expect tab.bounding_box(css(".app")).y < 0.0
  drag_steadily(tab, ["2 & 2", "2 & 3", "2 & 4"])
  expect cells_that_are(tab, "crossed") == ["2 & 2", "2 & 3", "2 & 4"]
  tab.click("Undo")
  expect cells_that_are(tab, "crossed").is_empty()
}

test "a tap on the explained deal leaves the grid where it was on a phone" {
  tab = open_blank_tab()
  tab.add_touch_screen()
  tab.resize(360, 800)
  tab.visit("/?case=two-quiet-ears")
  tab.tap("Explain a deal")
  scroll_to_the_bottom(tab)
  grid = grid_box(tab)
  expect cells_that_are(tab, "nudged") == ["1 & 1"] and tab.bounding_box(css(".app")).y < 0.0
  tab.tap(cell("1 & 1"))
  expect cells_that_are(tab, "crossed") == ["1 & 1"] and grid_box(tab) == grid
}

test "the tenth cross leaves the grid where it was, and so does rubbing it out" {
  set_time_limit(120s)
  tab = open_tab("/?case=the-long-silence")
  tab.resize(each(1050, 550), 800)
  first_row = List.filled_by(9, at => "1 & {at + 1}")
  third_row = List.filled_by(7, at => "3 & {at + 3}")
  click_cells(tab, first_row)
  drag_steadily(tab, third_row, above: 10.0)
  expect cells_that_are(tab, "crossed") == first_row + third_row
  drag_steadily(tab, third_row.reversed(), above: 10.0)
  expect cells_that_are(tab, "crossed") == first_row
}
