// Which presses begin a drag over the grid.
import ./deals { Deal }

const main_button = 0

// A drag does to every deal that it meets what a click would have done to the first. Other modules
// can't build one, so none begins without the test below.
pub type Stroke { pub readonly start: Deal, pub readonly is_crossing: Bool }

// A finger that moves is scrolling the page, and so may be a mouse whose middle button is held.
pub fn Stroke.begin(start: Deal, is_crossed: Bool, press: PointerEvent) -> Stroke? {
  claim (result is not none) == (press.button == 0 and not press.touch)
  claim if result is some(stroke) { stroke.start == start and stroke.is_crossing != is_crossed }

  if press.button != main_button or press.touch { return none }
  Stroke { start, is_crossing: not is_crossed }
}
