// The solver's pad of paper, which has the grid and the buttons that work on it.
import icons { Icon }
import ./game { game }
import ./grid { Grid }
import ./rounds { Rounds }
import ./wording

pub view Pad(game: game) {
  <section class="pad light" aria-label="Your notes">
    <Rounds attempt={game.attempt}/>
    <header>
      <p class="deck">{wording.deck(game.attempt.puzzle.setup.deck)}</p>
      <div class="tally" data-room={wording.tally(game.attempt, game.attempt.standing().size)}>
        <p>{wording.tally(game.attempt, game.attempt.crossed.size)}</p>
      </div>
    </header>
    <Grid game={game}/>
    <p
      class="verdict"
      class.wrong={game.verdict is :shown(:wrong(_, _), _)}
      role="status"
      data-room={game.verdict.room()}
    >
      if game.attempt.is_solved() {
        <span>"Each number is the round that ruled a deal out."</span>
      } else if game.verdict is :shown(_, words) {
        <span>{words}</span>
      }
    </p>
    if not game.attempt.is_solved() { <Tools game={game}/> }
  </section>
}

view Tools(game: game) {
  live is_final = game.attempt.rounds_done + 1 == game.attempt.puzzle.round_count()

  <footer>
    <button
      class="ghost icon"
      aria-label="Undo"
      data-tip="Undo"
      disabled={not game.history.can_undo()}
      on.click={game.undo()}
    >
      <Icon name={icons.undo_2}/>
    </button>
    <button
      class="ghost icon"
      aria-label="Redo"
      data-tip="Redo"
      disabled={not game.history.can_redo()}
      on.click={game.redo()}
    >
      <Icon name={icons.redo_2}/>
    </button>
    <button
      class="ghost"
      data-tip="Swap the crossed deals with the others"
      on.click={game.invert()}
    >
      <Icon name={icons.contrast}/>"Invert"
    </button>
    <button class="primary" on.click={game.check()}>
      if @is_final { "Turn the cards over" } else { "Next round" }
      <Icon name={icons.arrow_right}/>
    </button>
  </footer>
}
