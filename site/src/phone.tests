// The page has to fit a phone that's 360 pixels wide, and not scroll sideways on a smaller one.
import test_tabs { BoundingBox, BrowserTab, css, open_tab, role }
import ./cases
import ./playing {
  cell, cells_that_are, ears_on, finish_first_round, finish_round, lynx_switch, model_of,
  set_table_with_lynx, store_records,
}
import ./record { Record }

with test_tabs

const seats = ["hare", "lynx", "fox"]

fn is_inside(inner: BoundingBox, outer: BoundingBox) -> Bool {
  outer.x <= inner.x
    and outer.y <= inner.y
    and inner.x + inner.width <= outer.x + outer.width
    and inner.y + inner.height <= outer.y + outer.height
}

fn are_apart(one: BoundingBox, other: BoundingBox) -> Bool {
  one.x + one.width <= other.x
    or other.x + other.width <= one.x
    or one.y + one.height <= other.y
    or other.y + other.height <= one.y
}

fn expect_room_for(tab: BrowserTab, selectors: [Text], within: Str) {
  frame = tab.bounding_box(within)
  boxes = selectors.map(selector => tab.bounding_box(css(selector)))
  for at, box in boxes {
    expect is_inside(box, frame) and boxes[..at].all(earlier => are_apart(earlier, box))
  }
}

fn expect_no_spill(tab: BrowserTab) {
  for selector in ["html", ".pad", ".rounds", ".seat"] {
    expect not tab.overflows_horizontally(css(selector))
  }
}

fn open_phone(name: Str) -> BrowserTab {
  tab = open_tab("/?case={name}")
  tab.resize(360, 740)
  tab
}

// The final round has the longest button and the fullest history.
fn play_through(tab: BrowserTab, name: Str) {
  model = model_of(name)
  for done in 0..model.round_count() {
    expect_no_spill(tab)
    finish_round(tab, model, done)
  }

  expect_no_spill(tab)
}

test "the largest grid with Lynx shows every number, and all three players" {
  set_time_limit(180s)
  name = "score.product.gap.anything.1.7.4"
  tab = open_phone(name)
  deals = cells_that_are(tab, "open")
  expect deals.size == 49
  for label in deals {
    expect_room_for(tab, seats.map(seat => "[data-deal='{label}'] .bead.{seat}"), cell(label))
  }

  expect not tab.overflows_horizontally(css(".bead"))
  for part in [".scene svg > g > g > ", ".thought", ".seat"] {
    expect_room_for(tab, seats.map(seat => "{part}.{seat}"), css(".scene"))
  }

  play_through(tab, name)
  expect cells_that_are(tab, "found") == ["4 & 1"] and tab.count(css(".rounds li")) == 5
}

test "the longest history fits" {
  set_time_limit(180s)
  name = "sum.score.last_digit.anything.1.5.8"
  tab = open_phone(name)
  play_through(tab, name)
  expect cells_that_are(tab, "found") == ["3 & 5"] and tab.count(css(".rounds .lynx")) == 11
  rounds = List.filled_by(11, at => ".rounds li:nth-child({at + 1})")
  expect_room_for(tab, rounds, css(".pad"))
}

test "without Lynx, the final round's button stays inside the pad too" {
  tab = open_phone("the-tell")
  finish_first_round(tab)
  expect tab.texts(css(".pad .primary")) == ["Turn the cards over"]
  expect_room_for(tab, [".rounds", ".board", ".pad .primary"], css(".pad"))
  expect_no_spill(tab)

  // The pad's margin is as wide on the right as on the left.
  (pad, button) = (tab.bounding_box(css(".pad")), tab.bounding_box(css(".pad .primary")))
  margin = tab.bounding_box(css(".rounds")).x - pad.x
  expect (pad.x + pad.width - button.x - button.width - margin).abs() < 0.5
}

test "New deal keeps its full width, with Lynx or without" {
  tab = open_phone("three-at-the-table")
  tab.click("New deal")
  for _ in [true, false] {
    tab.click(lynx_switch)
    expect tab.bounding_box(css(".choices")).width == tab.bounding_box(css(".new-deal")).width
    expect not tab.overflows_horizontally(css("dialog, dialog label"))
  }
}

// Each tile is inside the dialog's width and clear of the others, and so is each part of a tile.
fn expect_tiles_fit(tab: BrowserTab, heading: [Text]) {
  expect not tab.overflows_horizontally(css("html, dialog, .tile, .tile span"))
  tiles = tab.bounding_boxes(css(".tile"))
  for at, box in tiles {
    expect 0.0 <= box.x and box.x + box.width <= 360.0
    expect tiles[..at].all(earlier => are_apart(earlier, box))

    parts = (heading + [".stars", ".line", ".small-rounds > span"]).map(
      part => "dialog li:nth-child({at + 1}) {part}"
    )
    boxes = tab.bounding_boxes(css(parts.join(", ")))
    for done, part in boxes {
      expect is_inside(part, box) and boxes[..done].all(earlier => are_apart(earlier, part))
    }
  }
}

test "a list with an eleven-round puzzle fits" {
  set_time_limit(180s)
  name = "lower.last_digit.score.hare_no_higher.1.7.15"
  tab = open_phone(name)
  play_through(tab, name)
  set_table_with_lynx(tab, ["lower", "last_digit", "score", "1", "7", "hare_no_higher"])
  expect tab.count(css(".tile")) == 15
  expect tab.texts(css("dialog li:last-child .line")) == ["It was 3 & 4"]
  expect ears_on(tab, "dialog li:last-child") == List.filled<Text>(10, "---") + ["H--"]
  expect_tiles_fit(tab, ["b", "small"])
}

test "Cases fits, with a line on every tile" {
  tab = open_phone("the-tell")
  store_records(tab, cases.all.map(case => case.name), Record { rounds_done: 2 })
  tab.click("Cases")
  expect tab.count(css(".tile .line")) == 15
  expect_tiles_fit(tab, [".tile > svg", "b", "small"])
}

test "the largest grid, its hints and the dialogs all fit a small phone" {
  tab = open_tab("/?case=the-long-silence")
  tab.resize(340, 700)
  tab.click("See as Hare")
  expect not tab.overflows_horizontally(css("html")) and not tab.overflows_horizontally(css(".pad"))
  for panel in ["Cases", "New deal", "How to play"] {
    tab.click(panel)
    expect not tab.overflows_horizontally(role(:dialog))
    tab.click("Close")
  }
}
