// The one way that the page tests drag the mouse.
import test_tabs { BrowserTab }
import ./playing { cell }

// Somewhere for the pointer to go in one move. `x` and `y` are pixels from the target's top left
// corner, and may be outside it while the button is held.
pub type Stop = middle_of(target: Text) | at(target: Text, x: F64, y: F64)

pub fn over(labels: [Str]) -> List<Stop> { labels.map(label => :middle_of(cell(label))) }

pub fn move_through(tab: BrowserTab, path: [Stop]) {
  for stop in path {
    match stop {
      :middle_of(target) => tab.hover(target)
      :at(target, x, y) => tab.point_at(target, x, y)
    }
  }
}

// Presses the button at the first stop, and leaves it held at the last.
pub fn hold(tab: BrowserTab, path: [Stop]) {
  move_through(tab, path[..1])
  tab.pointer_down()
  move_through(tab, path[1..])
}

pub fn drag(tab: BrowserTab, path: [Stop]) {
  hold(tab, path)
  tab.pointer_up()
}
