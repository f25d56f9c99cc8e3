// A drag marks just the deals that it goes over, at any speed. This is judged from where the cells
// are drawn, by looking at every half pixel of the way.
import random
import test_tabs { BoundingBox, BrowserTab, css, open_tab }
import ./playing { finish_round, model_of }

with test_tabs

// In pixels from the window's top left corner.
data Point { x: F64, y: F64 }

// The same path, with each move made in as many parts as `count` gives for its length.
fn in_parts(path: [Point], count: fn(F64) -> Int) -> List<Point> {
  var points: List<Point> = [path[0]]
  for at in 1..path.size {
    (from, across, down) = (path[at - 1], path[at].x - path[at - 1].x, path[at].y - path[at - 1].y)
    parts = count(across.hypot(down))
    for part in 1..=parts {
      share = F64(part) / F64(parts)
      points.push(Point { x: from.x + share * across, y: from.y + share * down })
    }
  }

  points
}

// How many pixels a point is outside a cell, whose corners are round. Inside, it's negative.
fn distance(point: Point, box: BoundingBox) -> F64 {
  radius = box.width * 0.116
  across = (point.x - box.x - box.width / 2.0).abs() - box.width / 2.0 + radius
  down = (point.y - box.y - box.height / 2.0).abs() - box.height / 2.0 + radius
  max(across, 0.0).hypot(max(down, 0.0)) - radius
}

// The cells that a path goes over. It's none if one is within a pixel of going either way.
fn cells_under(path: [Point], boxes: [BoundingBox]) -> List<BoundingBox>? {
  points = in_parts(path, length => (2.0 * length).to_int_clamped(1, 10000))
  surely = boxes.filter(box => points.any(point => distance(point, box) < -1.0))
  nearly = boxes.filter(box => points.any(point => distance(point, box) < 1.0))
  if surely == nearly { surely } else { none }
}

fn point_in(edit rng: random.Rng, box: BoundingBox, beyond: F64) -> Point {
  Point {
    x: box.x - beyond + rng.float() * (box.width + 2.0 * beyond),
    y: box.y - beyond + rng.float() * (box.height + 2.0 * beyond),
  }
}

fn drag_along(tab: BrowserTab, path: [Point]) {
  page = tab.bounding_box(css(".app"))
  for at, point in path {
    tab.point_at(css(".app"), point.x - page.x, point.y - page.y)
    if at == 0 { tab.pointer_down() }
  }

  tab.pointer_up()
}

// The second grid has holes, deals that have gone, and columns that begin at 2.
test "a drag along a drawn path, in and out of the grid, marks just what it goes over" {
  set_time_limit(300s)
  (name, rounds_done) = each(("full-house", 0), ("the-last-digit", 1))
  tab = open_tab("/?case={name}")
  for done in 0..rounds_done { finish_round(tab, model_of(name), done) }

  (grid, boxes) = (tab.bounding_box(css(".cells")), tab.bounding_boxes(css(".cell.open")))
  var rng = random.new(rounds_done), tried = 0
  while tried < 24 {
    start = rng.below(boxes.size)
    var path: List<Point> = [point_in(edit rng, boxes[start], -0.1 * boxes[start].width)]
    for _ in 0..=rng.below(4) { path.push(point_in(edit rng, grid, 100.0)) }
    passed = cells_under(path, boxes) else continue

    // Half of the drags cross out, and half rub out.
    (marked, unmarked) = if tried % 2 == 0 { ("crossed", "open") } else { ("open", "crossed") }
    for parts in [1, 4] {
      drag_along(tab, in_parts(path, _ => parts))
      expect tab.count(css(".cell.{marked}")) == passed.size
      expect tab.bounding_boxes(css(".cell.{marked}")) == passed
      tab.press("ctrl+z")
      expect tab.count(css(".cell.{unmarked}")) == boxes.size
    }

    tab.press("i")
    tried += 1
  }
}
