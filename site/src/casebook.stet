// The list of cases to choose from.
import ./cases
import ./deals { Deck }
import ./tile { Tile }

pub view Casebook(current: Str, on.pick) {
  <ol class="casebook">
    for at, case in cases.all {
      (number, puzzle) = (at + 1, case.puzzle)
      deals = puzzle.setup.deck.deals()
      <li>
        <Tile
          name={case.name}
          puzzle={puzzle}
          is_current={case.name == current}
          on.pick={on.pick()}
        >
          <svg viewBox={frame(puzzle.setup.deck)} aria-hidden="true">
            for deal in deals key deal.label() {
              <circle cx={deal.fox} cy={deal.hare} r="0.38"/>
            }
          </svg>
          <b>"{number}. {case.title}"</b>
          <small>"{deals.size} deals, {puzzle.round_count()} rounds"</small>
        </Tile>
      </li>
    }
  </ol>
}

// Centers a deck's little picture, in which each card is one unit.
fn frame(deck: Deck) -> Text {
  corner = F64(deck.lowest + deck.highest) / 2.0 - 5.3
  "{corner} {corner} 10.6 10.6"
}
