// How a puzzle looked from one player's seat, which can be told once it's solved.
import ./deals { Deal }
import ./knowledge { Player, lookalikes }
import ./puzzle { Puzzle }

// A deal that fitted what the player heard, until the round with this number ruled it out.
pub data Doubt { deal: Deal, round: Int }

// The doubts are in the order that they went.
pub fn doubts(puzzle: Puzzle, player: Player) -> List<Doubt> {
  require puzzle.setup.briefing.seats(player)
  spec fact = puzzle.setup.briefing.fact(player)
  claim every deal: Deal {
    (any doubt in result { doubt.deal == deal })
      == (puzzle.setup.deck.allows(deal)
        and deal != puzzle.truth()
        and fact.of(deal) == fact.of(puzzle.truth()))
  }

  claim every doubt in result {
    1 <= doubt.round <= puzzle.round_count()
      and puzzle.rounds()[doubt.round - 1].rules_out(doubt.deal)
  }

  claim every at in 1..result.size { result[at - 1].round <= result[at].round }

  lookalikes(puzzle.setup.briefing.fact(player), puzzle.truth(), puzzle.rounds()[0].before)
    .filter_map(deal => puzzle.round_against(deal).map(at => Doubt { deal, round: at + 1 }))
    .sorted_by(doubt => doubt.round)
}

// The number of the round in which the player's ear first twitched, if it did before the end.
pub fn first_twitch(puzzle: Puzzle, player: Player) -> Int? {
  claim if result is some(number) {
    1 <= number <= puzzle.round_count() and puzzle.rounds()[number - 1].ears.twitches(player)
  }

  claim every at, round in puzzle.rounds() {
    if round.ears.twitches(player) { result is some(number) and number <= at + 1 }
  }

  puzzle.rounds().find_where(round => round.ears.twitches(player)).map(at => at + 1)
}
