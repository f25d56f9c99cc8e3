// What's shown once the cards are face up: the stars, where to go next, and each player's story.
import icons { Icon }
import ./cases { Case }
import ./deals { Deal }
import ./game { game }
import ./knowledge { Player }
import ./masthead
import ./puzzle { Puzzle }
import ./recap
import ./wording

pub view Ending(game: game, case: Case, answer: Deal) {
  live attempt = game.attempt

  <section class="ending" aria-label="The solution">
    <header>
      // The button that had the focus has just gone.
      <h3 tabindex="-1" autofocus>"It was {answer.label()}!"</h3>
      <ul class="awards">
        <Award label="Solved" is_won={true}/>
        <Award label="No slips" is_won={not @attempt.has_slipped}/>
        <Award label="No hints" is_won={not @attempt.has_had_hint}/>
      </ul>
    </header>
    <div class="onward">
      <button class="ghost" on.click={game.start_over()}>
        <Icon name={icons.rotate_ccw}/>"Play again"
      </button>
      if cases.after(case.name) is some(next) {
        <a class="button primary" href="?case={next.name}">
          "Next case" <Icon name={icons.arrow_right}/>
        </a>
      } else {
        <button class="primary" on.click={masthead.open(:new_deal)}>
          "Deal another" <Icon name={icons.shuffle}/>
        </button>
      }
    </div>
    <div class="stories">
      for player in game.briefing.players() {
        <Story puzzle={case.puzzle} answer={answer} player={player}/>
      }
    </div>
  </section>
}

view Award(label: Str, is_won: Bool) {
  <li class.won={is_won}>
    <Icon name={icons.star}/>
    {label}
    if not is_won { <span class="sr-only">" (not won)"</span> }
  </li>
}

view Story(puzzle: Puzzle, answer: Deal, player: Player) {
  live doubts = recap.doubts(puzzle, player)
  live heard = puzzle.setup.briefing.fact(player).phrase(answer)

  <div class="story-of {player.name}">
    <p>{wording.story(player, @heard, @doubts.size, recap.first_twitch(puzzle, player))}</p>
    <ul aria-label="{player.title}’s doubts">
      for doubt in @doubts key doubt.deal.label() {
        <li><s>{doubt.deal.label()}</s> " round {doubt.round}"</li>
      }
    </ul>
  </div>
}
