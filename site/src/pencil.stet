// The pointer and the arrow keys, as they move over the grid.
import browser
import page
import ./cursor
import ./deals { Deal }
import ./game { game }
import ./geometry { Layout, Point }
import ./stroke { Stroke }

pub fn cell_id(deal: Deal) -> HtmlName { "deal-{deal.hare}-{deal.fox}" }

pub helper pencil(game: game, layout: Layout) {
  var stroke: Stroke? = none
  var last_focused: Deal? = none

  // The Tab key stops at only this cell.
  pub live tab_stop: Deal = match @last_focused {
    some(deal) if game.attempt.standing().has(deal) => deal
    else => game.attempt.standing()[0]
  }

  // A press that begins no stroke, such as a finger's, leaves a held one going. But the next click
  // will be that press's own, so it mustn't be taken for the end of a drag.
  pub fn press(deal: Deal, event: PointerEvent) {
    if edit @stroke is some(earlier) { earlier.forget_drag() }
    point = point_under(event.client_x, event.client_y)
    @stroke = Stroke.begin(deal, game.attempt.crossed.has(deal), event, point) else return
  }

  // A drag is followed wherever it goes, since a move may pass over the grid without beginning or
  // ending there. A page that's scrolled under a resting pointer sends only "pointerover".
  task follow {
    run while @stroke?.is_held == true

    window.on_pointermove(event => move_to(event.pointer_id, event.client_x, event.client_y))
    window.on_pointerover(event => move_to(event.pointer_id, event.client_x, event.client_y))
  }

  fn move_to(pointer: Int, x: F64, y: F64) {
    edit held = @stroke else return
    if not held.follows(pointer) { return }
    (is_crossing, continues) = (held.is_crossing, held.has_dragged)
    passed = held.move_to(point_under(x, y), layout, game.attempt.standing()) else return
    game.mark(passed, is_crossing, continues: continues)
  }

  fn point_under(x: F64, y: F64) -> Point {
    layout.point_under(x, y, page.rect(".cells") else panic("there's no grid"))
  }

  // A drag that ends where it began is followed by a click, which mustn't undo its first cross. A
  // click from the keyboard has no count.
  pub fn click(deal: Deal, event: PointerEvent) {
    if @stroke?.has_dragged == true and event.click_count > 0 { return }

    // Safari gives a tapped button no focus, and a finger doesn't hover.
    game.point_at(deal)
    game.mark([deal], not game.attempt.crossed.has(deal))
  }

  pub fn focus(deal: Deal) {
    @last_focused = deal
    game.point_at(deal)
  }

  pub fn steer(event: KeyEvent) {
    if event.alt or event.ctrl or event.meta { return }
    next =
      cursor.after_key(event.key, @last_focused else @tab_stop, game.attempt.standing()) else return
    event.prevent_default()
    Window.focus(cell_id(next))
  }

  // The button may be let go anywhere, or out of the page's sight. A key ends the drag too, since
  // it may undo it or finish the round.
  task lift {
    loop {
      await Window.wait_for(["pointerup", "pointercancel", "blur", "contextmenu", "keydown"])
      if edit @stroke is some(held) { held.let_go() }
    }
  }
}
