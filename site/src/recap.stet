// How a puzzle looked from one player's seat, which can be told once it's solved.
import ./deals { Deal }
import ./knowledge { Player, lookalikes }
import ./puzzle { Puzzle }

// A deal that fitted what the player heard, until the round with this number ruled it out.
pub data Doubt { deal: Deal, round: Int }

// The doubts are in the order that they went.
pub fn doubts(puzzle: Puzzle, player: Player) -> List<Doubt> {
  lookalikes(puzzle.setup.briefing.fact(player), puzzle.truth(), puzzle.rounds()[0].before)
    .filter_map(deal => puzzle.round_against(deal).map(at => Doubt { deal, round: at + 1 }))
    .sorted_by(doubt => doubt.round)
}

// The number of the round in which the player's ear first twitched, if it did before the end.
pub fn first_twitch(puzzle: Puzzle, player: Player) -> Int? {
  puzzle.rounds().find_where(round => round.ears.twitches(player)).map(at => at + 1)
}
