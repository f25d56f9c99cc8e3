// The threads that are strung over the grid between deals that look alike.
import ./deals { Deal }
import ./game { game }
import ./geometry { Layout, Point, middle, place_in_cell }
import ./hints
import ./knowledge { lookalikes }

// Neighboring numbers are a golden angle apart, so that their piles never have similar colors.
pub fn hue_of(number: Int) -> Int { number * 137 % 360 }

pub view Threads(game: game, layout: Layout) {
  <svg
    class="threads"
    class.has-lynx={game.has_lynx}
    viewBox="0 0 {layout.columns.size} {layout.rows.size}"
    aria-hidden="true"
  >
    if game.lens is some(player) {
      for pile in hints.piles(game.briefing.fact(player), game.attempt.standing())
          if not pile.is_lone() {
        <path
          class="pile"
          style.--hue={hue_of(pile.number)}
          d={thread(pile.deals, layout, middle)}
        />
      }
    } else if game.supposed is some(deal) {
      for player in game.briefing.players() {
        alike = lookalikes(game.briefing.fact(player), deal, game.attempt.standing())
        place = place_in_cell(player, game.has_lynx)
        if alike.size > 1 {
          <path class={player.name} d={thread(alike, layout, place)}/>
        }
      }
    }
  </svg>
}

// Joins the deals in order, at the same place in each one's cell.
fn thread(deals: [Deal], layout: Layout, place: Point) -> Text {
  points = deals.map(deal => layout.point_in(deal, place))
  var path = ""
  for at, point in points {
    path.add(
      if at == 0 {
        "M {in_path(point)}"
      } else {
        " Q {in_path(bend(points[at - 1], point))} {in_path(point)}"
      }
    )
  }

  path
}

// A thread bows to one side, or a long one would seem to join the cells that it passes.
fn bend(from: Point, to: Point) -> Point {
  (across, down) = (to.x - from.x, to.y - from.y)
  bow = if max(across.abs(), down.abs()) > 1.5 { 0.2 } else { 0.07 }
  Point { x: (from.x + to.x) / 2.0 - down * bow, y: (from.y + to.y) / 2.0 + across * bow }
}

fn in_path(point: Point) -> Text { "{point.x.to_fixed(2)},{point.y.to_fixed(2)}" }
