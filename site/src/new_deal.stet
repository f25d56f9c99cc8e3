// The two ways to get a puzzle that isn't one of the cases: by chance, or by setting the table.
import router
import ./chance { Length }
import ./dealer
import ./deals { Card, Deck, Pairing }
import ./facts { Fact }
import ./knowledge { Briefing, Player, are_different }
import ./links
import ./progress
import ./puzzle { Setup, highest_with_lynx }
import ./tile { Tile }

// These outlast the dialog, so that someone can come back for a table's next puzzle.
var has_lynx = false
var hare_fact = Fact.gap
var fox_fact = Fact.product
var lynx_fact = Fact.sum
var lowest: Card = 1
var highest: Card = 8
var pairing = Pairing.hare_lower

pub view NewDeal(current: Str, on.pick) {
  var notice = ""
  live lynx: Fact? = if @has_lynx { @lynx_fact } else { none }

  fn seat_lynx(is_seated: Bool) {
    @has_lynx = is_seated
    if is_seated { @highest = min(@highest, highest_with_lynx) }

    // That was about the other kind of table.
    @notice = ""
  }

  fn deal(length: Length) {
    seed = Random.below(1 << 30)
    name = chance.deal(length, @has_lynx, seed, current, progress.names_with_records()) else {
      kind = if @has_lynx { "puzzles with Lynx" } else { "puzzles" }
      @notice = "There are no new {length.name} {kind} left to deal you. Well done!"
      return
    }

    router.push("?case={name}")
    on.pick()
  }

  <div class="new-deal">
    <label class="joins lynx">
      <input type="checkbox" role="switch" checked={@has_lynx} on.change={seat_lynx(checked)}/>
      "Lynx joins the table"
    </label>
    <h3>"Take a chance"</h3>
    <div class="lengths">
      for length in Length.all {
        <button on.click={deal(length)}>
          <b>{length.title}</b> " " <small>{length.rounds}</small>
        </button>
      }
    </div>
    <p role="status">{@notice}</p>
    <h3>"Or set the table yourself"</h3>
    <Choices/>
    if not are_different(@hare_fact, @fox_fact, @lynx) {
      <p class="found">
        if @has_lynx {
          "Two of these facts match. Tell all three players different facts."
        } else {
          "Tell them different facts, or neither has anything to learn from the other."
        }
      </p>
    } else {
      deck = Deck { lowest: @lowest, highest: @highest, pairing: @pairing }
      <Found
        setup={Setup { deck, briefing: Briefing { hare: @hare_fact, fox: @fox_fact, lynx: @lynx } }}
        current={current}
        on.pick={on.pick()}
      />
    }
  </div>
}

view Choices() {
  <div class="choices" class.has-lynx={@has_lynx}>
    <FactChoice player={:hare} fact={edit @hare_fact}/>
    <FactChoice player={:fox} fact={edit @fox_fact}/>
    if @has_lynx {
      <FactChoice player={:lynx} fact={edit @lynx_fact}/>
    }
    <CardChoice label="Lowest card" cards={dealer.lowest_cards} card={edit @lowest}/>
    <CardChoice label="Highest card" cards={dealer.highest_cards(@has_lynx)} card={edit @highest}/>
    <label class="rule-choice">
      "House rule"
      <select value={edit @pairing}>
        for choice in Pairing.all {
          <option value={choice.name}>{choice.description}</option>
        }
      </select>
    </label>
  </div>
}

view FactChoice(player: Player, edit fact: Fact) {
  <label class="fact-choice {player.name}">
    "{player.title} is told the"
    <select value={edit @fact}>
      for choice in Fact.all { <option value={choice.name}>{choice.noun}</option> }
    </select>
    <small>{@fact.meaning}</small>
  </label>
}

view CardChoice(label: Str, cards: [Card], edit card: Card) {
  <label class="card-choice">
    {label}
    <select value={edit @card}>
      for choice in cards { <option value="{choice}">"{choice}"</option> }
    </select>
  </label>
}

view Found(setup: Setup, current: Str, on.pick) {
  live listings = dealer.listings(setup)

  <p class="found" role="status">
    if @listings.is_empty() and setup.briefing.has_lynx() {
      "At this table, no deal is singled out with all three ears counting. Try another deck or rule."
    } else if @listings.is_empty() {
      "At this table, the ears would never leave you with just one deal. Try another deck or rule."
    } else {
      "This table hides {@listings.size.with_noun("puzzle", "puzzles")}."
    }
  </p>
  <ul>
    for listing in @listings {
      (name, puzzle) = (links.name_of(listing), listing.puzzle)
      <li>
        <Tile name={name} puzzle={puzzle} is_current={name == current} on.pick={on.pick()}>
          <span class="title">
            <b>"Puzzle {listing.at + 1}"</b>
            " "
            <small>{puzzle.round_count().with_noun("round", "rounds")}</small>
          </span>
        </Tile>
      </li>
    }
  </ul>
}
