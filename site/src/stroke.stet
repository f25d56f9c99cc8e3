// One press on the grid, which may turn into a drag.
import ./deals { Deal }
import ./geometry { Layout, Point }

const main_button = 0

// A drag does to every deal that it meets what a click would have done to the first. Other modules
// can't build one, so none begins without the test below.
pub type Stroke {
  pub readonly start: Deal,
  pub readonly is_crossing: Bool,
  pointer: Int,
  last_point: Point,
  pub readonly has_dragged: Bool = false,
  // A stroke is kept once it's let go, since the click that follows has to know if it was a drag.
  pub readonly is_held: Bool = true,
}

// A finger that moves is scrolling the page, and so may be a mouse whose middle button is held.
pub fn Stroke.begin(start: Deal, is_crossed: Bool, press: PointerEvent, point: Point) -> Stroke? {
  claim (result is not none) == (press.button == 0 and not press.touch)
  claim if result is some(stroke) { stroke.start == start and stroke.is_crossing != is_crossed }

  if press.button != main_button or press.touch { return none }
  Stroke { start, is_crossing: not is_crossed, pointer: press.id, last_point: point }
}

pub fn Stroke.let_go(edit self) { @is_held = false }

pub fn Stroke.forget_drag(edit self) { @has_dragged = false }

pub fn Stroke.follows(self, pointer: Int) -> Bool { @is_held and pointer == @pointer }

// Returns the deals to mark, or none while the press may still be a click, which is until it leaves
// its first cell. The browser reports the pointer once a frame, so a quick drag passes cells that
// it never enters.
pub fn Stroke.move_to(edit self, point: Point, layout: Layout, deals: [Deal]) -> List<Deal>? {
  from = replace(edit @last_point, point)
  if not @has_dragged and layout.is_in_cell(@start, point) { return none }
  @has_dragged = true
  [@start] + deals.filter(deal => layout.is_on_the_way(deal, from, point))
}
