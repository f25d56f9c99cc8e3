// The grid of deals, with a row for each card that Hare may have and a column for each of Fox's.
import ./deals { Card, Deal }
import ./game { game }
import ./geometry { Layout }
import ./hints
import ./knowledge { Player }
import ./pencil { cell_id, pencil }
import ./threads { Threads, hue_of }

type CellState = open | crossed | gone | found

// grid.css sizes the numbers by this.
type Spacing = roomy | regular | dense

fn spacing(column_count: Int) -> Spacing {
  if column_count <= 4 { :roomy } else if column_count <= 6 { :regular } else { :dense }
}

pub view Grid(game: game) {
  live deck = game.attempt.puzzle.setup.deck
  live layout = Layout(@deck)
  live hand = pencil(game, @layout)
  live lit: Deal? = game.attempt.answer() else game.pointed

  <div
    class="board {spacing(@layout.columns.size).name}"
    class.has-lynx={game.has_lynx}
    class.solved={game.attempt.is_solved()}
    data-lens={game.lens?.name}
    style.--rows={@layout.rows.size}
    style.--columns={@layout.columns.size}
    style.--cell-margin={geometry.cell_margin}
    style.--cell-radius={geometry.cell_radius}
  >
    <Axis player={:fox} cards={@layout.columns} lit={@lit?.fox}/>
    <Axis player={:hare} cards={@layout.rows} lit={@lit?.hare}/>
    <div
      class="cells"
      role="group"
      aria-label="Possible deals"
      on.keydown={@hand.steer(event)}
      on.pointerleave={game.point_at(none)}
    >
      for hare in @layout.rows {
        for fox in @layout.columns {
          deal = Deal { hare, fox }
          if @deck.allows(deal) {
            <Cell game={game} hand={@hand} deal={deal}/>
          } else {
            <div class="void" on.pointerenter={game.point_at(none)}></div>
          }
        }
      }
      <Threads game={game} layout={@layout}/>
    </div>
  </div>
}

view Axis(player: Player, cards: [Card], lit: Card?) {
  <div class="axis {player.name}" aria-hidden="true">
    <span class="axis-title">"{player.title}’s card"</span>
    <div class="axis-cards">
      for card in cards {
        <span class="axis-card" class.lit={lit == card}>"{card}"</span>
      }
    </div>
  </div>
}

view Cell(game: game, hand: pencil, deal: Deal) {
  live state: CellState = if not game.attempt.standing().has(deal) {
    :gone
  } else if game.attempt.is_solved() {
    :found
  } else if game.attempt.crossed.has(deal) {
    :crossed
  } else {
    :open
  }

  live is_in_play = @state is :open | :crossed
  live fell_in = game.attempt.fell_in(deal)
  live description = match @fell_in {
    some(round) => "ruled out in round {round}"
    none =>
      game.briefing.players().map(player => game.briefing.fact(player).phrase(deal)).join(", ")
  }

  <button
    id={cell_id(deal)}
    class="plain cell {@state.name}"
    style.--lateness={F64(@fell_in else 0) / F64(game.attempt.puzzle.round_count())}
    class.nudged={game.nudged == deal}
    data-deal={deal.label()}
    aria-label="{deal.label()}: {@description}"
    aria-pressed={if @is_in_play { some(@state == :crossed) } else { none }}
    aria-disabled={not @is_in_play}
    tabindex={if deal == hand.tab_stop { 0 } else { -1 }}
    on.click={hand.click(deal, event)}
    on.pointerdown={if @is_in_play { hand.press(deal, event) }}
    on.pointerenter={game.point_at(deal)}
    on.focus={hand.focus(deal)}
    on.blur={game.point_at(none)}
  >
    if @fell_in is some(round) {
      <span class="fell-in"><span class="patch">"{round}"</span></span>
    } else if @state == :found {
      <span class="answer">{deal.label()}</span>
    } else {
      <Numbers game={game} deal={deal}/>
    }
    if @state is :crossed | :gone {
      <svg class="cross" viewBox="0 0 100 100">
        <path pathLength="1" d="M 17 15 Q 47 52 85 83"/>
        <path pathLength="1" d="M 83 16 Q 52 45 16 86"/>
      </svg>
    }
  </button>
}

// A cell has every player's number, unless it's being seen through one player's eyes.
view Numbers(game: game, deal: Deal) {
  if game.lens is some(player) {
    number = game.briefing.fact(player).of(deal)
    is_lone = hints.rivals(game.attempt, player, deal).is_empty()
    <span class="seen" class.lone={is_lone} style.--hue={hue_of(number)}>"{number}"</span>
  } else {
    for player in game.briefing.players() {
      fact = game.briefing.fact(player)
      is_alike = game.supposed is some(other) and fact.of(other) == fact.of(deal)
      <span class="bead {player.name}" class.alike={is_alike}>
        <span class="patch">"{fact.of(deal)}"</span>
      </span>
      <span class="caption {player.name}"><span class="patch">{fact.noun}</span></span>
    }
  }
}
