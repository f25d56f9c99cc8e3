// The hints, and the buttons that ask for them.
import icons { Icon }
import ./game { game }
import ./hints { Pile }
import ./knowledge { Player }
import ./threads { hue_of }
import ./wording

pub view Coach(game: game, is_guided: Bool) {
  <section class="coach" aria-label="Hints">
    <div class="asks" class.has-lynx={game.has_lynx}>
      <span class="label"><Icon name={icons.lightbulb}/>"Hints" <small>"cost a star"</small></span>
      for player in game.briefing.players() {
        <button
          class="small"
          aria-pressed={game.lens == player}
          on.click={game.toggle_lens(player)}
        >
          "See as {player.title}"
        </button>
      }
      <button class="small" on.click={game.ask_for_nudge()}>"Explain a deal"</button>
    </div>
    <div class="explanation" data-room={game.nudge.room()}>
      <div role="status">
        if game.nudge is :shown(_, words) { <p class="nudge">{words}</p> }
      </div>
      if not is_guided and game.lens is none and game.nudge is not :shown(_, _) {
        <p class="aside">"Point at a deal to see which others look like it. That’s always free."</p>
      }
    </div>
    if game.lens is some(player) {
      if not is_guided { <Reading game={game} player={player}/> }
      <Piles game={game} player={player}/>
    }
  </section>

  // This is outside the hints, so that a phone can show it above the grid.
  if is_guided {
    <div class="coach">
      for player in game.briefing.players() { <Reading game={game} player={player}/> }
      <p class="aside">"A deal that you cross out still counts until the round is over."</p>
    </div>
  }
}

view Reading(game: game, player: Player) {
  live reading = wording.reading(player, game.briefing.fact(player), game.attempt.ears())

  <p class="reading {player.name}">{@reading.meaning} " " <b>{@reading.advice}</b></p>
}

view Piles(game: game, player: Player) {
  live piles = hints.piles(game.briefing.fact(player), game.attempt.standing())

  <Shelf
    game={game}
    class="lone"
    title="Alone, so {player.possessive} ear would twitch"
    piles={@piles.filter(pile => pile.is_lone())}
  />
  <Shelf
    game={game}
    class="shared"
    title="Alike, so {player.possessive} ear would be still"
    piles={@piles.filter(pile => not pile.is_lone())}
  />
}

view Shelf(game: game, title: Str, piles: [Pile], ...div) {
  <div ...>
    <h4>{title}</h4>
    if piles.is_empty() { <p class="none">"There are none in this round."</p> }
    <ul>
      for pile in piles {
        <li style.--hue={hue_of(pile.number)}>
          <b class="heard">"{pile.number}"</b>
          for deal in pile.deals key deal.label() {
            <span class="deal" class.crossed={game.attempt.crossed.has(deal)}>{deal.label()}</span>
          }
        </li>
      }
    </ul>
  </div>
}
