// Which presses begin a drag over the grid, and which deals it passes.
import ./deals { Deal }

const main_button = 0

// A drag does to every deal that it meets what a click would have done to the first. Other modules
// can't build one, so none begins without the test below.
pub type Stroke { pub readonly start: Deal, pub readonly is_crossing: Bool }

// A finger that moves is scrolling the page, and so may be a mouse whose middle button is held.
pub fn Stroke.begin(start: Deal, is_crossed: Bool, press: PointerEvent) -> Stroke? {
  claim (result is not none) == (press.button == 0 and not press.touch)
  claim if result is some(stroke) { stroke.start == start and stroke.is_crossing != is_crossed }

  if press.button != main_button or press.touch { return none }
  Stroke { start, is_crossing: not is_crossed }
}

// A place on the grid, counted in cards, so the middle of a cell has its deal's own numbers.
pub data Spot { hare: F64, fox: F64 }

// This is just inside a cell, so a diagonal drag doesn't catch the corners beside it.
const reach = 0.45

// Whether a straight move goes through this deal's cell.
pub fn is_on_the_way(deal: Deal, from: Spot, to: Spot) -> Bool {
  if from == to { return false }
  (down, across) = (to.hare - from.hare, to.fox - from.fox)
  (hare, fox) = (F64(deal.hare) - from.hare, F64(deal.fox) - from.fox)
  nearest = ((hare * down + fox * across) / (down * down + across * across)).clamp(0.0, 1.0)
  (hare - nearest * down).hypot(fox - nearest * across) < reach
}
