// The threads that are strung over the grid between deals that look alike. One unit is one cell.
import ./deals { Deal }
import ./game { game }
import ./hints
import ./knowledge { Player, lookalikes }

data Point { x: F64, y: F64 }

const middle = Point { x: 0.5, y: 0.5 }

// These are the places of the numbers in a cell, which grid.css sets.
table place_in_cell(player: Player, has_lynx: Bool) -> Point {
  :hare | false => Point { x: 0.3, y: 0.3 }
  :fox  | false => Point { x: 0.7, y: 0.7 }
  :hare | true  => Point { x: 0.26, y: 0.2 }
  :fox  | true  => Point { x: 0.74, y: 0.8 }
  :lynx | _     => middle
}

// Neighboring numbers are a golden angle apart, so that their piles never have similar colors.
pub fn hue_of(number: Int) -> Int { number * 137 % 360 }

// `corner` is the deal in the top left cell.
pub view Threads(game: game, corner: Deal, rows: Int, columns: Int) {
  <svg
    class="threads"
    class.three={game.has_lynx}
    viewBox="0 0 {columns} {rows}"
    aria-hidden="true"
  >
    if game.lens is some(player) {
      for pile in hints.piles(game.briefing.fact(player), game.attempt.standing())
          if not pile.is_lone() {
        <path
          class="pile"
          style.--hue={hue_of(pile.number)}
          d={thread(pile.deals, corner, middle)}
        />
      }
    } else if game.supposed is some(deal) {
      for player in game.briefing.players() {
        alike = lookalikes(game.briefing.fact(player), deal, game.attempt.standing())
        inset = place_in_cell(player, game.has_lynx)
        if alike.size > 1 {
          <path class={player.name} d={thread(alike, corner, inset)}/>
        }
      }
    }
  </svg>
}

// Joins the deals in order, at a point that's `inset` across and down each one's cell.
fn thread(deals: [Deal], corner: Deal, inset: Point) -> Text {
  points = deals.map(deal => Point {
    x: F64(deal.fox - corner.fox) + inset.x,
    y: F64(deal.hare - corner.hare) + inset.y,
  })

  var path = ""
  for at, point in points {
    path.add(
      if at == 0 {
        "M {point.text()}"
      } else {
        " Q {bend(points[at - 1], point).text()} {point.text()}"
      }
    )
  }

  path
}

// A thread bows to one side, or a long one would seem to join the cells that it passes.
fn bend(from: Point, to: Point) -> Point {
  (across, down) = (to.x - from.x, to.y - from.y)
  bow = if max(across.abs(), down.abs()) > 1.5 { 0.2 } else { 0.07 }
  Point { x: (from.x + to.x) / 2.0 - down * bow, y: (from.y + to.y) / 2.0 + across * bow }
}

fn Point.text(self) -> Text { "{@x.to_fixed(2)},{@y.to_fixed(2)}" }
