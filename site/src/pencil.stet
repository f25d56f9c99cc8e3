// The pointer and the arrow keys, as they move over the grid.
import ./cursor
import ./deals { Deal }
import ./game { game }
import ./stroke { Spot, Stroke, is_on_the_way }

pub fn cell_id(deal: Deal) -> HtmlName { "deal-{deal.hare}-{deal.fox}" }

pub helper pencil(game: game) {
  var stroke: Stroke? = none
  var has_dragged = false
  var last_spot: Spot? = none
  var last_focused: Deal? = none

  // The Tab key stops at only this cell.
  pub live tab_stop: Deal = match @last_focused {
    some(deal) if game.attempt.standing().has(deal) => deal
    else => game.attempt.standing()[0]
  }

  pub fn press(deal: Deal, event: PointerEvent) {
    @has_dragged = false
    @last_spot = Spot {
      hare: F64(deal.hare) - 0.5 + event.y / event.height,
      fox: F64(deal.fox) - 0.5 + event.x / event.width,
    }

    if Stroke.begin(deal, game.attempt.crossed.has(deal), event) is some(begun) { @stroke = begun }
  }

  pub fn enter(deal: Deal) {
    game.point_at(deal)
    drag_over([deal])
  }

  // The browser reports the pointer once a frame, so a quick drag passes cells that it never
  // enters.
  pub fn move_to(spot: Spot) {
    from = replace(edit @last_spot, spot) else return
    drag_over(game.attempt.standing().filter(deal => is_on_the_way(deal, from, spot)))
  }

  pub fn leave_at(spot: Spot) {
    move_to(spot)
    @last_spot = none
    game.point_at(none)
  }

  fn drag_over(deals: [Deal]) {
    held = @stroke else return
    if deals.all(deal => deal == held.start) { return }
    game.mark([held.start] + deals, held.is_crossing, continues: @has_dragged)
    @has_dragged = true
  }

  // A drag that ends where it began is followed by a click, which mustn't undo its first cross. A
  // click from the keyboard has no count.
  pub fn click(deal: Deal, event: PointerEvent) {
    if @has_dragged and event.click_count > 0 { return }

    // Safari gives a tapped button no focus, and a finger doesn't hover.
    game.point_at(deal)
    game.mark([deal], not game.attempt.crossed.has(deal))
  }

  pub fn focus(deal: Deal) {
    @last_focused = deal
    game.point_at(deal)
  }

  pub fn steer(event: KeyEvent) {
    if event.alt or event.ctrl or event.meta { return }
    next =
      cursor.after_key(event.key, @last_focused else @tab_stop, game.attempt.standing()) else return
    event.prevent_default()
    Window.focus(cell_id(next))
  }

  // The button may be let go anywhere, or out of the page's sight. A key ends the drag too, since
  // it may undo it or finish the round.
  task lift {
    loop {
      await Window.wait_for(["pointerup", "pointercancel", "blur", "contextmenu", "keydown"])
      @stroke = none
    }
  }
}
