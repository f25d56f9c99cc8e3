// The card table, where the solver watches the ears.
import ./animals { Fox, Hare, Lynx }
import ./deals { Card, Deal }
import ./game { game }
import ./knowledge { Briefing, Player }
import ./wording

// Lynx sits in the middle, so Hare and Fox each move over by this much, and the picture grows with
// them.
fn shift_for(has_lynx: Bool) -> Int {
  if has_lynx { 48 } else { 0 }
}

pub view Scene(game: game) {
  live is_solved = game.attempt.is_solved()
  live ears = game.attempt.ears()

  // The table tries on the deal that's pointed at. It shows the true one only at the end.
  live shown: Deal? = game.attempt.answer() else game.supposed

  live shift = shift_for(game.has_lynx)

  // With Lynx the picture also grows at the top, for the thoughts.
  live rise = if game.has_lynx { 54 } else { 0 }

  <figure class="scene" class.solved={@is_solved} class.has-lynx={game.has_lynx}>
    <svg
      viewBox="{-@shift} {-@rise} {560 + 2 * @shift} {300 + @rise}"
      role="img"
      aria-label="{if game.has_lynx { "Hare, Fox and Lynx" } else { "Hare and Fox" }} at a card table"
    >
      <Backdrop/>
      // The key makes each round's twitch begin afresh.
      <g key={game.attempt.rounds_done}>
        <g transform="translate({104 - @shift} 152)">
          <Hare is_twitching={@ears.hare} is_pleased={@is_solved}/>
        </g>
        <g transform="translate({455 + @shift} 156)">
          <Fox is_twitching={@ears.fox} is_pleased={@is_solved}/>
        </g>
        if @ears.lynx is some(is_twitching) {
          <g transform="translate(280 154)">
            <Lynx is_twitching={is_twitching} is_pleased={@is_solved}/>
          </g>
        }
      </g>
      <Tabletop has_lynx={game.has_lynx}/>
      for player in game.briefing.players() {
        <Thought player={player} briefing={game.briefing} deal={@shown} is_known={@is_solved}/>
      }
      <g transform="translate({212 - @shift} 247) rotate(-7)">
        <PlayingCard player={:hare} card={@shown?.hare} is_face_up={@is_solved}/>
      </g>
      <g transform="translate({348 + @shift} 247) rotate(6)">
        <PlayingCard player={:fox} card={@shown?.fox} is_face_up={@is_solved}/>
      </g>
    </svg>
    <figcaption>
      for player in game.briefing.players() {
        fact = game.briefing.fact(player)
        <div class="seat {player.name}">
          <p class="told">
            "{player.title} is told the " <b>{fact.noun}</b> <small>{fact.meaning}</small>
          </p>
          <p class="tell" class.twitching={@ears.twitches(player)} key={game.attempt.rounds_done}>
            {wording.tell(player, @ears)}
          </p>
        </div>
      }
    </figcaption>
  </figure>
}

view Backdrop() {
  <defs>
    <radialGradient id="candlelight">
      <stop offset="0" stop-color="#f3c55b" stop-opacity="0.5"/>
      <stop offset="0.45" stop-color="#c98f3a" stop-opacity="0.16"/>
      <stop offset="1" stop-color="#c98f3a" stop-opacity="0"/>
    </radialGradient>
  </defs>
  <circle class="glow" cx="280" cy="190" r="290" fill="url(#candlelight)"/>
}

view Tabletop(has_lynx: Bool) {
  shift = shift_for(has_lynx)

  <ellipse class="rim" cx="280" cy="330" rx={480 + 2 * shift} ry="92"/>
  <ellipse class="baize" cx="280" cy="338" rx={480 + 2 * shift} ry="92"/>
  <g class="paws hare">
    <ellipse cx={84 - shift} cy="262" rx="19" ry="12"/>
    <ellipse cx={134 - shift} cy="256" rx="19" ry="12"/>
  </g>
  <g class="paws fox">
    <ellipse cx={429 + shift} cy="256" rx="19" ry="12"/>
    <ellipse cx={479 + shift} cy="262" rx="19" ry="12"/>
  </g>
  if has_lynx {
    <g class="paws lynx">
      <ellipse cx="240" cy="250" rx="21" ry="13"/><ellipse cx="320" cy="250" rx="21" ry="13"/>
    </g>
  }
  <g class="candle">
    <ellipse class="brass" cx="280" cy="256" rx="20" ry="6"/>
    <rect class="wax" x="272" y="206" width="16" height="50" rx="3"/>
    <path class="flame" d="M 280 176 C 291 191 289 203 280 203 C 271 203 269 191 280 176 Z"/>
  </g>
}

// The middle of a thought, and how far to the right of that its trail begins.
table bubble(player: Player, has_lynx: Bool) -> (Int, Int, Int) {
  :hare | false => (222, 72, -46)
  :fox  | false => (338, 72, 46)
  :hare | true  => (164, 0, -35)
  :fox  | true  => (396, 0, 35)
  :lynx | _     => (280, -8, 0)
}

// The number that a player has heard is a secret, unless there's a deal to try on.
view Thought(player: Player, briefing: Briefing, deal: Deal?, is_known: Bool) {
  fact = briefing.fact(player)
  (x, y, lean) = bubble(player, briefing.has_lynx())

  <g class="thought {player.name}" transform="translate({x} {y})">
    <circle cx={lean} cy="50" r="6"/>
    <circle cx={lean * 58 / 46} cy="63" r="3.5"/>
    <rect x="-52" y="-38" width="104" height="76" rx="26"/>
    <text class="noun" y="-14">{fact.noun}</text>
    <text class="number" y="24">
      if deal is some(tried) { "{fact.of(tried)}" }
      if not is_known { "?" }
    </text>
  </g>
}

view PlayingCard(player: Player, card: Card?, is_face_up: Bool) {
  <g class="playing-card {player.name}" class.face-up={is_face_up}>
    <rect class="stock" x="-29" y="-40" width="58" height="80" rx="6"/>
    <rect class="panel" x="-24" y="-35" width="48" height="70" rx="3"/>
    if card is some(number) {
      <text y="13">
        if is_face_up { "{number}" } else { "{number}?" }
      </text>
    } else {
      <path class="ornament" d="M 0 -26 L 17 0 L 0 26 L -17 0 Z M 0 -13 L 8.5 0 L 0 13 L -8.5 0 Z"/>
    }
  </g>
}
