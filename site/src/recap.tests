import ./cases

test "in every case, a player's ear first twitches in the round after their last doubt goes" {
  for case in cases.all {
    for player in case.puzzle.setup.briefing.players() {
      certain_from = (doubts(case.puzzle, player).last()?.round else 0) + 1
      twitched_in = first_twitch(case.puzzle, player) else case.puzzle.rounds.size + 1
      expect twitched_in == certain_from
    }
  }
}
