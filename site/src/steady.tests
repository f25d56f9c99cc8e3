// Making or rubbing out a cross never moves the grid.
import random
import test_tabs { BoundingBox, BrowserTab, css, open_blank_tab, open_tab }
import ./mouse { Stop, hold, move_through }
import ./playing { cell, cells_that_are, click_cells }

with test_tabs

fn grid_box(tab: BrowserTab) -> BoundingBox { tab.bounding_box(css(".cells")) }

fn scroll_to_the_bottom(tab: BrowserTab) { tab.scroll_by(css(".cells"), 0.0, 5000.0) }

// Drags along a row, this many pixels above the cells' middles, and watches the grid all the way.
fn drag_steadily(tab: BrowserTab, labels: [Text], above: F64 = 0.0) {
  (grid, size) = (grid_box(tab), tab.bounding_box(cell(labels[0])))
  path = labels.map(label => Stop.at(cell(label), size.width / 2.0, size.height / 2.0 - above))
  hold(tab, path[..1])
  for stop in path[1..] {
    expect grid_box(tab) == grid
    move_through(tab, [stop])
  }

  expect grid_box(tab) == grid
  tab.pointer_up()
  expect grid_box(tab) == grid
}

test "a drag after an explanation stays in its row, on a page that's scrolled" {
  tab = open_tab("/?case=two-quiet-ears")
  tab.resize(1366, 657)
  tab.click("Explain a deal")
  scroll_to_the_bottom(tab)
  expect tab.bounding_box(css(".app")).y < 0.0
  drag_steadily(tab, ["2 & 2", "2 & 3", "2 & 4"])
  expect cells_that_are(tab, "crossed") == ["2 & 2", "2 & 3", "2 & 4"]
  tab.click("Undo")
  expect cells_that_are(tab, "crossed").is_empty()
}

test "a tap on the explained deal leaves the grid where it was on a phone" {
  tab = open_blank_tab()
  tab.add_touch_screen()
  tab.resize(360, 800)
  tab.visit("/?case=two-quiet-ears")
  tab.tap("Explain a deal")
  scroll_to_the_bottom(tab)
  grid = grid_box(tab)
  expect cells_that_are(tab, "nudged") == ["1 & 1"] and tab.bounding_box(css(".app")).y < 0.0
  tab.tap(cell("1 & 1"))
  expect cells_that_are(tab, "crossed") == ["1 & 1"] and grid_box(tab) == grid
}

fn height_of_hints(tab: BrowserTab) -> F64 { tab.bounding_box(css("[aria-label=Hints]")).height }

test "a used explanation keeps its room until the round is over" {
  tab = open_tab("/?case=word-gets-round")
  tab.resize(360, 800)
  before = height_of_hints(tab)
  tab.click("Explain a deal")
  explained = height_of_hints(tab)
  expect explained > before

  click_cells(tab, ["1 & 2"])
  expect tab.count(css(".nudge")) == 0 and height_of_hints(tab) == explained
  click_cells(tab, ["1 & 3", "3 & 5", "4 & 5"])
  tab.click("Next round")
  expect tab.is_visible("Round 2 of 3") and height_of_hints(tab) == before
}

test "another tab's cross leaves an explanation's room, and its finished round takes that too" {
  (tab, other) = (open_tab("/?case=word-gets-round"), open_tab("/?case=word-gets-round"))
  tab.resize(360, 800)
  before = height_of_hints(tab)
  tab.click("Explain a deal")
  explained = height_of_hints(tab)

  click_cells(other, ["1 & 2", "1 & 3", "3 & 5", "4 & 5"])
  expect tab.count(css(".nudge")) == 0 and height_of_hints(tab) == explained
  other.click("Next round")
  expect tab.is_visible("Round 2 of 3") and height_of_hints(tab) == before
}

test "the tenth cross leaves the grid where it was, and so does rubbing it out" {
  set_time_limit(120s)
  tab = open_tab("/?case=the-long-silence")
  tab.resize(each(1050, 550), 800)
  first_row = List.filled_by(9, at => "1 & {at + 1}")
  third_row = List.filled_by(7, at => "3 & {at + 3}")
  click_cells(tab, first_row)

  // In the narrower window, row 3 is out of sight until the pointer is brought to it.
  tab.hover(cell("3 & 3"))
  drag_steadily(tab, third_row, above: 10.0)
  expect cells_that_are(tab, "crossed") == first_row + third_row
  drag_steadily(tab, third_row.reversed(), above: 10.0)
  expect cells_that_are(tab, "crossed") == first_row
}

// Where the grid is and how long the page is, at every sixth width. A digit is wider than that.
fn layouts(tab: BrowserTab) -> List<(Int, List<BoundingBox>)> {
  List.filled_by(140, at => {
    width = 320 + 6 * at
    tab.resize(width, 800)
    (width, tab.bounding_boxes(css(".app, .pad, .cells")))
  })
}

test "at no width do the crosses change the page's layout" {
  set_time_limit(300s)
  tab = open_tab("/?case={each("the-long-silence", "three-at-the-table")}")

  // This leaves one cross, with a verdict and an explanation of it, and then crosses out the rest.
  tab.press_in(cell("2 & 3"), "space")
  for key in ["n", "e"] { tab.press(key) }
  expect tab.count(css(".verdict.wrong, .nudge")) == 2
  before = layouts(tab)
  for key in ["space", "i"] { tab.press(key) }
  expect tab.count(css(".verdict.wrong, .nudge, .cell.open")) == 0
  for at, after in layouts(tab) { expect after == before[at] }
}

// Every way to make or rub out a cross.
type Way = click | drag | space | invert | undo | redo | undo_button | other_tab | unsaved

fn change_a_cross(tab: BrowserTab, other: BrowserTab, way: Way) {
  match way {
    :click => tab.click(cell("4 & 4"))
    :drag => drag_steadily(tab, ["3 & 4", "4 & 4"])
    :space => tab.press("space")
    :invert => tab.press("i")
    :undo => tab.press("ctrl+z")
    :redo => tab.press("ctrl+shift+z")
    :undo_button => tab.click("Undo")
    :other_tab => other.press("i")
    :unsaved => {
      tab.set_storage_full(true)
      tab.press("i")
      tab.set_storage_full(false)
    }
  }
}

// A step scrolls to what it works on, which would move the grid before the cross does.
fn bring_into_reach(tab: BrowserTab, way: Way) {
  match way {
    :click => tab.hover(cell("4 & 4"))
    :drag => for label in ["4 & 4", "3 & 4"] { tab.hover(cell(label)) }
    :undo_button => tab.hover("Undo")
    else => {}
  }
}

test "no way of changing a cross moves the grid, in drawn windows, with drawn hints and scrolling" {
  set_time_limit(300s)
  name = each("two-quiet-ears", "the-long-silence", "lynx-knows")
  var rng = random.new(name.size)
  for way in Way.all {
    for is_at_bottom in [true, false] {
      browser = "{way.name} {is_at_bottom}"
      (tab, other) =
        (open_tab("/?case={name}", browser: browser), open_tab("/?case={name}", browser: browser))

      tab.resize(320 + rng.below(1100), 400 + rng.below(500))

      // This leaves something to undo and something to redo.
      tab.focus(cell("2 & 3"))
      for key in ["space", "i", "ctrl+z"] { tab.press(key) }
      for key in ["n", "e", "h"] {
        if rng.below(3) > 0 { tab.press(key) }
      }

      scroll_to_the_bottom(tab)
      if not is_at_bottom { tab.scroll_by(css(".cells"), 0.0, -F64(rng.below(300))) }
      bring_into_reach(tab, way)
      (grid, tally) = (grid_box(tab), tab.texts(css(".tally")))
      change_a_cross(tab, other, way)
      expect tab.texts(css(".tally")) != tally
      expect (way, grid_box(tab)) == (way, grid)
      for done in [tab, other] { done.close() }
    }
  }
}
