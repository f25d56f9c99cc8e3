// A drag marks just the deals that it goes over, at any speed.
import random
import test_tabs { BoundingBox, BrowserTab, css, open_blank_tab, open_tab, wait }
import ./deals { Deck }
import ./mouse { Stop, drag, hold, move_through, over }
import ./playing { cell, cells_that_are, click_cells, finish_first_round, finish_round, model_of }

with test_tabs

test "a drag crosses out each deal that it meets, and is undone as one" {
  tab = open_tab("/")
  click_cells(tab, ["1 & 2"])
  drag(tab, over(["1 & 1", "1 & 2", "1 & 3", "2 & 3"]))
  tab.hover(cell("3 & 3"))
  expect cells_that_are(tab, "crossed") == ["1 & 1", "1 & 2", "1 & 3", "2 & 3"]
  tab.click("Undo")
  expect cells_that_are(tab, "crossed") == ["1 & 2"]
  tab.click("Redo")
  expect cells_that_are(tab, "crossed").size == 4 and tab.is_disabled("Redo")
}

test "a drag that starts on a cross rubs crosses out" {
  tab = open_tab("/")
  tab.click("Invert")
  drag(tab, over(["1 & 3", "2 & 3"]))
  expect cells_that_are(tab, "open") == ["1 & 3", "2 & 3"]
}

test "a drag that comes back to its start keeps its first cross, and the next click works" {
  tab = open_tab("/")
  drag(tab, over(["1 & 1", "1 & 2", "1 & 1"]))
  expect cells_that_are(tab, "crossed") == ["1 & 1", "1 & 2"]
  click_cells(tab, ["1 & 1"])
  expect cells_that_are(tab, "crossed") == ["1 & 2"]
}

test "a drag ends when the button is let go off the grid" {
  tab = open_tab("/")
  drag(tab, over(["1 & 1", "1 & 2"]) + [:middle_of(css("h1"))])
  tab.hover(cell("3 & 3"))
  expect cells_that_are(tab, "crossed") == ["1 & 1", "1 & 2"]
}

test "a drag doesn't run on into the next round" {
  tab = open_tab("/")
  click_cells(tab, ["1 & 1"])
  hold(tab, over(["1 & 3", "2 & 2"]))
  tab.press("n")
  tab.hover(cell("2 & 3"))
  expect tab.is_visible("Round 2 of 2") and cells_that_are(tab, "crossed").is_empty()
}

test "a quick drag crosses out the deals that it passes between two frames" {
  tab = open_tab("/?case=the-long-silence")
  drag(tab, over(["1 & 1", "1 & 3", "1 & 5"]))
  expect cells_that_are(tab, "crossed") == ["1 & 1", "1 & 2", "1 & 3", "1 & 4", "1 & 5"]
}

// This grid's columns begin at 2 and its rows at 1, so mixing them up would show.
test "a drag along any row, column or diagonal does in one move what it does cell by cell" {
  set_time_limit(120s)
  tab = open_tab("/?case=the-last-digit")
  deals = Deck { lowest: 1, highest: 6, pairing: :hare_lower }.deals()
  for from in deals {
    for to in deals {
      (down, across) = (to.hare - from.hare, to.fox - from.fox)
      steps = max(down.abs(), across.abs())
      if steps < 2 or down % steps != 0 or across % steps != 0 { continue }
      line = List.filled_by(
        steps + 1,
        at => "{from.hare + at * down / steps} & {from.fox + at * across / steps}",
      )

      drag(tab, over([from.label(), to.label()]))
      expect line.filter(label => tab.attribute(cell(label), "aria-pressed") == "true") == line
      expect tab.count(css(".cell.crossed")) == line.size
      tab.press("ctrl+z")
      expect tab.count(css(".cell.crossed")) == 0
    }
  }
}

test "a quick drag that overshoots the grid crosses out all that it passed, and no more" {
  tab = open_tab("/?case=the-last-digit")
  along_the_top = ["6", "2"].map(card => Stop.middle_of(css(".fox .axis-card", text: card)))
  drag(tab, over(["3 & 6"]) + along_the_top + over(["1 & 2"]))
  expect cells_that_are(tab, "crossed") == ["1 & 2", "1 & 6", "2 & 6", "3 & 6"]
}

test "a quick drag back into the grid crosses out the deals on its way in" {
  tab = open_tab("/?case=full-house")
  grid = tab.bounding_box(css(".cells"))
  size = grid.width / 6.0

  // This goes up from 1 & 1 to 15 pixels above the grid, along to above 1 & 3, and down to 4 & 3.
  turns = [(0.5 * size, -15.0), (2.5 * size, -15.0), (2.5 * size, 3.5 * size)].map(
    ((x, y)) => Point { x: grid.x + x, y: grid.y + y }
  )
  path = over(["1 & 1"]) + stops_at(tab, turns)
  move_through(tab, path)
  expect cells_that_are(tab, "crossed").is_empty()

  drag(tab, path)
  expect cells_that_are(tab, "crossed") == ["1 & 1", "1 & 3", "2 & 3", "3 & 3", "4 & 3"]
}

test "a quick drag that only clips a corner marks that deal, as a slow one does" {
  tab = open_tab("/?case=full-house")
  size = tab.bounding_box(css(".cells")).width / 6.0
  drag(tab, [
    :at(css(".cells"), 0.7 * size, 0.5 * size),
    :at(css(".cells"), 1.7 * size, 1.5 * size),
  ])
  expect cells_that_are(tab, "crossed") == ["1 & 1", "1 & 2", "2 & 2"]
}

test "a drag that goes straight off the grid marks the one deal that it went over" {
  tab = open_tab("/")
  drag(tab, over(["1 & 1"]) + [:middle_of(css("h1"))])
  expect cells_that_are(tab, "crossed") == ["1 & 1"]
}

test "a drag marks the deals that are scrolled under it" {
  tab = open_tab("/?case=full-house")
  tab.resize(800, 700)
  hold(tab, over(["1 & 2"]))
  tab.scroll_by(cell("1 & 2"), 0.0, 2.0 * tab.bounding_box(css(".cells")).height / 6.0)
  wait(1s)
  tab.pointer_up()
  expect cells_that_are(tab, "crossed") == ["1 & 2", "2 & 2", "3 & 2"]
}

test "a click that wobbles inside its cell is still a click" {
  tab = open_tab("/")
  drag(tab, over(["2 & 3"]) + [:at(cell("2 & 3"), 12.0, 12.0)])
  expect cells_that_are(tab, "crossed") == ["2 & 3"]
}

test "a drag can't begin on a deal that has gone, but it can pass over one" {
  tab = open_tab("/")
  finish_first_round(tab)
  drag(tab, over(["1 & 1", "1 & 2"]))
  expect cells_that_are(tab, "crossed").is_empty()

  drag(tab, over(["1 & 2", "1 & 3", "3 & 3"]))
  expect cells_that_are(tab, "crossed") == ["1 & 2", "2 & 3", "3 & 3"]
  expect tab.texts(css(".tally")) == ["3 of 3 crossed out"]
}

test "a finger that lands during a drag doesn't end it" {
  tab = open_blank_tab()
  tab.add_touch_screen()
  tab.visit("/")
  hold(tab, over(["1 & 1", "1 & 2"]))
  tab.finger_down(cell("3 & 3"), 20.0, 20.0)
  move_through(tab, over(["1 & 3"]))
  expect cells_that_are(tab, "crossed") == ["1 & 1", "1 & 2", "1 & 3"]
}

// The rest judges a drag from where the cells are drawn, by looking at every half pixel of the way.
// A point is in pixels from the window's top left corner.
data Point { x: F64, y: F64 }

// The same path, with each move made in as many parts as `count` gives for its length.
fn in_parts(path: [Point], count: fn(F64) -> Int) -> List<Point> {
  var points: List<Point> = [path[0]]
  for at in 1..path.size {
    (from, across, down) = (path[at - 1], path[at].x - path[at - 1].x, path[at].y - path[at - 1].y)
    parts = count(across.hypot(down))
    for part in 1..=parts {
      share = F64(part) / F64(parts)
      points.push(Point { x: from.x + share * across, y: from.y + share * down })
    }
  }

  points
}

// How many pixels a point is outside a cell, whose corners are round. Inside, it's negative.
fn distance(point: Point, box: BoundingBox) -> F64 {
  radius = box.width * 0.116
  across = (point.x - box.x - box.width / 2.0).abs() - box.width / 2.0 + radius
  down = (point.y - box.y - box.height / 2.0).abs() - box.height / 2.0 + radius
  max(across, 0.0).hypot(max(down, 0.0)) - radius
}

// The cells that a path goes over. It's none if one is within a pixel of going either way.
fn cells_under(path: [Point], boxes: [BoundingBox]) -> List<BoundingBox>? {
  points = in_parts(path, length => (2.0 * length).to_int_clamped(1, 10000))
  surely = boxes.filter(box => points.any(point => distance(point, box) < -1.0))
  nearly = boxes.filter(box => points.any(point => distance(point, box) < 1.0))
  if surely == nearly { surely } else { none }
}

fn point_in(edit rng: random.Rng, box: BoundingBox, beyond: F64) -> Point {
  Point {
    x: box.x - beyond + rng.float() * (box.width + 2.0 * beyond),
    y: box.y - beyond + rng.float() * (box.height + 2.0 * beyond),
  }
}

fn stops_at(tab: BrowserTab, path: [Point]) -> List<Stop> {
  page = tab.bounding_box(css(".app"))
  path.map(point => :at(css(".app"), point.x - page.x, point.y - page.y))
}

// The second grid has holes, deals that have gone, and columns that begin at 2.
test "a drag along a drawn path, in and out of the grid, marks just what it goes over" {
  set_time_limit(300s)
  (name, rounds_done) = each(("full-house", 0), ("the-last-digit", 1))
  tab = open_tab("/?case={name}")
  for done in 0..rounds_done { finish_round(tab, model_of(name), done) }

  (grid, boxes) = (tab.bounding_box(css(".cells")), tab.bounding_boxes(css(".cell.open")))
  var rng = random.new(rounds_done), tried = 0
  while tried < 24 {
    start = rng.below(boxes.size)
    var path: List<Point> = [point_in(edit rng, boxes[start], -0.1 * boxes[start].width)]
    for _ in 0..=rng.below(4) { path.push(point_in(edit rng, grid, 100.0)) }
    passed = cells_under(path, boxes) else continue

    // Half of the drags cross out, and half rub out.
    (marked, unmarked) = if tried % 2 == 0 { ("crossed", "open") } else { ("open", "crossed") }
    for parts in [1, 4] {
      drag(tab, stops_at(tab, in_parts(path, _ => parts)))
      expect tab.count(css(".cell.{marked}")) == passed.size
      expect tab.bounding_boxes(css(".cell.{marked}")) == passed
      tab.press("ctrl+z")
      expect tab.count(css(".cell.{unmarked}")) == boxes.size
    }

    tab.press("i")
    tried += 1
  }
}
