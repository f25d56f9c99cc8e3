// The public history, which is what each ear has done in each round so far.
import ./attempt { Attempt }
import ./knowledge { Ears, Player }
import ./wording

pub view Rounds(attempt: Attempt) {
  live count = attempt.puzzle.round_count()
  live history = attempt.history()
  live has_lynx = attempt.puzzle.setup.briefing.has_lynx()

  <div class="rounds" class.has-lynx={@has_lynx}>
    <h3 aria-live="polite">
      if attempt.is_solved() { "Solved" } else { "Round {attempt.rounds_done + 1} of {@count}" }
    </h3>
    <ol aria-label="Rounds">
      for at in 0..@count {
        <li aria-current={if at == attempt.rounds_done { "step" }}>
          if @history.get(at) is some(ears) {
            label = wording.round(at + 1, ears)
            <Picture ears={ears} role="img" aria-label={label} data-tip={label} tabindex="0"/>
          } else {
            "{at + 1}"
          }
        </li>
      }
    </ol>
  </div>
}

// The same history for a tile. That's a link, so this is one picture, which Tab doesn't stop at.
pub view SmallRounds(attempt: Attempt) {
  live history = attempt.history()

  <span
    class="small-rounds"
    class.has-lynx={attempt.puzzle.setup.briefing.has_lynx()}
    role="img"
    aria-label={wording.history(@history)}
  >
    for at in 0..attempt.puzzle.round_count() {
      <span>
        if @history.get(at) is some(ears) { <Picture ears={ears}/> } else { "{at + 1}" }
      </span>
    }
  </span>
}

view Picture(ears: Ears, ...svg) {
  <svg viewBox={if ears.has_lynx() { "0 0 52 30" } else { "0 0 36 30" }} ...>
    <Ear player={:hare} is_twitching={ears.hare}/>
    <Ear player={:fox} is_twitching={ears.fox}/>
    if ears.lynx is some(twitches) { <Ear player={:lynx} is_twitching={twitches}/> }
  </svg>
}

view Ear(player: Player, is_twitching: Bool) {
  <g class="ear {player.name}" class.twitching={is_twitching}>
    match player {
      :hare => <path d="M 10 25 C 6 18 7 10 11.5 5 C 16 10 17 18 13 25 Z"/>
      :fox => <path d="M 19 25 C 19 18 21 13 24.5 9 C 28 13 30 18 30 25 Z"/>
      :lynx => <path d="M 20.5 25 C 20.5 19 22.5 15 26 11 V 4 V 11 C 29.5 15 31.5 19 31.5 25 Z"/>
    }
  </g>
}
