// Which presses begin a drag over the grid, and which deals it passes.
import ./deals { Deal }

const main_button = 0

// A drag does to every deal that it meets what a click would have done to the first. Other modules
// can't build one, so none begins without the test below.
pub type Stroke {
  pub readonly start: Deal,
  pub readonly is_crossing: Bool,
  pub readonly pointer: Int,
}

// A finger that moves is scrolling the page, and so may be a mouse whose middle button is held.
pub fn Stroke.begin(start: Deal, is_crossed: Bool, press: PointerEvent) -> Stroke? {
  claim (result is not none) == (press.button == 0 and not press.touch)
  claim if result is some(stroke) { stroke.start == start and stroke.is_crossing != is_crossed }

  if press.button != main_button or press.touch { return none }
  Stroke { start, is_crossing: not is_crossed, pointer: press.id }
}

// A place on the grid, counted in cards, so the middle of a cell has its deal's own numbers.
pub data Spot { hare: F64, fox: F64 }

// A cell is drawn with this margin, and with corners of this radius. A drag goes by the same shape,
// so a diagonal one doesn't catch the corners beside it.
pub const cell_margin = 0.025
pub const cell_radius = 0.11

pub fn is_in_cell(deal: Deal, spot: Spot) -> Bool { is_on_the_way(deal, spot, spot) }

// Whether a straight move goes through this deal's cell, which is two boxes laid crosswise and a
// circle in each corner.
pub fn is_on_the_way(deal: Deal, from: Spot, to: Spot) -> Bool {
  (hare, fox) = (F64(deal.hare), F64(deal.fox))
  outer = 0.5 - cell_margin
  inner = outer - cell_radius
  corners = [-inner, inner].flat_map(down => [-inner, inner].map(across => Spot {
    hare: hare + down,
    fox: fox + across,
  }))

  meets_box(from, to, Spot { hare, fox }, outer, inner)
    or meets_box(from, to, Spot { hare, fox }, inner, outer)
    or corners.any(corner => nearest_approach(from, to, corner) <= cell_radius)
}

// A move misses a box only if it's all to one side, or if the whole box is to one side of its line.
fn meets_box(from: Spot, to: Spot, middle: Spot, half_height: F64, half_width: F64) -> Bool {
  (down, across) = (to.hare - from.hare, to.fox - from.fox)
  (hare, fox) = (middle.hare - from.hare, middle.fox - from.fox)
  (hare - down / 2.0).abs() <= half_height + down.abs() / 2.0
    and (fox - across / 2.0).abs() <= half_width + across.abs() / 2.0
    and (hare * across - fox * down).abs() <= half_height * across.abs() + half_width * down.abs()
}

fn nearest_approach(from: Spot, to: Spot, spot: Spot) -> F64 {
  (down, across) = (to.hare - from.hare, to.fox - from.fox)
  (hare, fox) = (spot.hare - from.hare, spot.fox - from.fox)
  if from == to { return hare.hypot(fox) }
  nearest = ((hare * down + fox * across) / (down * down + across * across)).clamp(0.0, 1.0)
  (hare - nearest * down).hypot(fox - nearest * across)
}
