// The public history, which is what each ear has done in each round so far.
import ./attempt { Attempt }
import ./knowledge { Player }
import ./wording

pub view Rounds(attempt: Attempt) {
  live count = attempt.puzzle.round_count()
  live history = attempt.history()
  live has_lynx = attempt.puzzle.setup.briefing.seats(:lynx)

  <div class="rounds" class.three={@has_lynx}>
    <h3 aria-live="polite">
      if attempt.is_solved() { "Solved" } else { "Round {attempt.rounds_done + 1} of {@count}" }
    </h3>
    <ol aria-label="Rounds">
      for at in 0..@count {
        <li aria-current={if at == attempt.rounds_done { "step" }}>
          if @history.get(at) is some(ears) {
            label = "Round {at + 1}: {wording.tells(ears)}"
            <svg
              viewBox={if @has_lynx { "0 0 52 30" } else { "0 0 36 30" }}
              role="img"
              aria-label={label}
              data-tip={label}
              tabindex="0"
            >
              for player in attempt.puzzle.setup.briefing.players() {
                <Ear player={player} is_twitching={ears.twitches(player)}/>
              }
            </svg>
          } else {
            "{at + 1}"
          }
        </li>
      }
    </ol>
  </div>
}

view Ear(player: Player, is_twitching: Bool) {
  <g class="ear {player.name}" class.twitching={is_twitching}>
    match player {
      :hare => <path d="M 10 25 C 6 18 7 10 11.5 5 C 16 10 17 18 13 25 Z"/>
      :fox => <path d="M 19 25 C 19 18 21 13 24.5 9 C 28 13 30 18 30 25 Z"/>
      :lynx => <path d="M 20.5 25 C 20.5 19 22.5 15 26 11 V 4 V 11 C 29.5 15 31.5 19 31.5 25 Z"/>
    }
  </g>
}
