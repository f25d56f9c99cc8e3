// Where things are on the grid, for drawing it, for stringing its threads and for following a drag.
import page { Rect }
import ./deals { Card, Deal, Deck }
import ./knowledge { Player }

// One unit is one cell with its margins. A point on the grid is measured from the grid's top left
// corner, and a place in a cell from that of the cell's margins.
pub data Point { x: F64, y: F64 }

pub const middle = Point { x: 0.5, y: 0.5 }

// A cell is drawn with this margin, and with corners of this radius. A drag goes by the same shape,
// so a diagonal one doesn't catch the corners beside it.
pub const cell_margin = 0.025
pub const cell_radius = 0.11

// Where a player's thread is tied. grid.css places the numbers by percentages of the cell inside
// its margins, so the two sets of figures aren't in the same units. With Lynx, these are grid.css's
// converted: 25% across is 0.025 + 0.95 × 0.25, or 0.26, and 18.5% down is 0.2. Without her they
// aren't converted, so a thread ends 0.01 of a cell off center each way, which its number hides.
pub table place_in_cell(player: Player, has_lynx: Bool) -> Point {
  :hare | false => Point { x: 0.3, y: 0.3 }
  :fox  | false => Point { x: 0.7, y: 0.7 }
  :hare | true  => Point { x: 0.26, y: 0.2 }
  :fox  | true  => Point { x: 0.74, y: 0.8 }
  :lynx | _     => middle
}

// There's a row for each card that Hare may have, and a column for each of Fox's.
pub type Layout { pub readonly rows: List<Card>, pub readonly columns: List<Card> }

pub fn Layout.new(deck: Deck) -> Layout {
  Layout { rows: deck.hare_cards(), columns: deck.fox_cards() }
}

// The point that's at this place in a deal's cell. A player's cards have no gaps between them.
pub fn Layout.point_in(self, deal: Deal, place: Point) -> Point {
  Point { x: F64(deal.fox - @columns[0]) + place.x, y: F64(deal.hare - @rows[0]) + place.y }
}

// The point that's under a pixel of the window, if the grid is drawn in `box`.
pub fn Layout.point_under(self, x: F64, y: F64, box: Rect) -> Point {
  Point {
    x: F64(@columns.size) * (x - box.x) / box.width,
    y: F64(@rows.size) * (y - box.y) / box.height,
  }
}

pub fn Layout.is_in_cell(self, deal: Deal, point: Point) -> Bool {
  @is_on_the_way(deal, point, point)
}

// Whether a straight move goes through this deal's cell, which is two boxes laid crosswise and a
// circle in each corner.
pub fn Layout.is_on_the_way(self, deal: Deal, from: Point, to: Point) -> Bool {
  center = @point_in(deal, middle)
  outer = 0.5 - cell_margin
  inner = outer - cell_radius
  corners = [-inner, inner].flat_map(down => [-inner, inner].map(across => Point {
    x: center.x + across,
    y: center.y + down,
  }))

  meets_box(from, to, center, outer, inner)
    or meets_box(from, to, center, inner, outer)
    or corners.any(corner => nearest_approach(from, to, corner) <= cell_radius)
}

// A move misses a box only if it's all to one side, or if the whole box is to one side of its line.
fn meets_box(from: Point, to: Point, center: Point, half_width: F64, half_height: F64) -> Bool {
  (across, down) = (to.x - from.x, to.y - from.y)
  (x, y) = (center.x - from.x, center.y - from.y)
  (x - across / 2.0).abs() <= half_width + across.abs() / 2.0
    and (y - down / 2.0).abs() <= half_height + down.abs() / 2.0
    and (y * across - x * down).abs() <= half_height * across.abs() + half_width * down.abs()
}

fn nearest_approach(from: Point, to: Point, point: Point) -> F64 {
  (across, down) = (to.x - from.x, to.y - from.y)
  (x, y) = (point.x - from.x, point.y - from.y)
  if from == to { return x.hypot(y) }
  nearest = ((x * across + y * down) / (across * across + down * down)).clamp(0.0, 1.0)
  (x - nearest * across).hypot(y - nearest * down)
}
