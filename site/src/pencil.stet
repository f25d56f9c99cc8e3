// The pointer and the arrow keys, as they move over the grid.
import browser
import page
import ./cursor
import ./deals { Deal }
import ./game { game }
import ./stroke { Spot, Stroke, is_in_cell, is_on_the_way }

pub fn cell_id(deal: Deal) -> HtmlName { "deal-{deal.hare}-{deal.fox}" }

pub helper pencil(game: game) {
  var stroke: Stroke? = none
  var has_dragged = false
  var last_spot = Spot { hare: 0.0, fox: 0.0 }
  var last_focused: Deal? = none

  // The Tab key stops at only this cell.
  pub live tab_stop: Deal = match @last_focused {
    some(deal) if game.attempt.standing().has(deal) => deal
    else => game.attempt.standing()[0]
  }

  pub fn press(deal: Deal, event: PointerEvent) {
    @has_dragged = false
    @stroke = Stroke.begin(deal, game.attempt.crossed.has(deal), event) else return
    @last_spot = spot_at(event.client_x, event.client_y)
  }

  // A drag is followed wherever it goes, since a move may pass over the grid without beginning or
  // ending there. A page that's scrolled under a resting pointer sends only "pointerover".
  task follow {
    run while @stroke is not none

    window.on_pointermove(event => move_to(event.pointer_id, event.client_x, event.client_y))
    window.on_pointerover(event => move_to(event.pointer_id, event.client_x, event.client_y))
  }

  // The browser reports the pointer once a frame, so a quick drag passes cells that it never
  // enters. Until it leaves its first cell, it may still be a click.
  fn move_to(pointer: Int, x: F64, y: F64) {
    held = @stroke else return
    if pointer != held.pointer { return }
    spot = spot_at(x, y)
    from = replace(edit @last_spot, spot)
    if not @has_dragged and is_in_cell(held.start, spot) { return }
    passed = game.attempt.standing().filter(deal => is_on_the_way(deal, from, spot))
    game.mark([held.start] + passed, held.is_crossing, continues: @has_dragged)
    @has_dragged = true
  }

  fn spot_at(x: F64, y: F64) -> Spot {
    grid = page.rect(".cells") else panic("there's no grid")
    deck = game.attempt.puzzle.setup.deck
    (rows, columns) = (deck.hare_cards(), deck.fox_cards())
    Spot {
      hare: F64(rows[0]) - 0.5 + F64(rows.size) * (y - grid.y) / grid.height,
      fox: F64(columns[0]) - 0.5 + F64(columns.size) * (x - grid.x) / grid.width,
    }
  }

  // A drag that ends where it began is followed by a click, which mustn't undo its first cross. A
  // click from the keyboard has no count.
  pub fn click(deal: Deal, event: PointerEvent) {
    if @has_dragged and event.click_count > 0 { return }

    // Safari gives a tapped button no focus, and a finger doesn't hover.
    game.point_at(deal)
    game.mark([deal], not game.attempt.crossed.has(deal))
  }

  pub fn focus(deal: Deal) {
    @last_focused = deal
    game.point_at(deal)
  }

  pub fn steer(event: KeyEvent) {
    if event.alt or event.ctrl or event.meta { return }
    next =
      cursor.after_key(event.key, @last_focused else @tab_stop, game.attempt.standing()) else return
    event.prevent_default()
    Window.focus(cell_id(next))
  }

  // The button may be let go anywhere, or out of the page's sight. A key ends the drag too, since
  // it may undo it or finish the round.
  task lift {
    loop {
      await Window.wait_for(["pointerup", "pointercancel", "blur", "contextmenu", "keydown"])
      @stroke = none
    }
  }
}
