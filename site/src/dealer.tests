test "the quick search finds just the deals that play out" (setup: Setup) {
  slow = setup.deck.deals().filter(deal => Puzzle.play_out(setup, deal) is not none)
  expect puzzles(setup).map(puzzle => puzzle.truth).sorted_by(deal => (deal.hare, deal.fox)) == slow
}

test "the sum and the product hide eight puzzles, in an order that links rely on" {
  setup = Setup {
    deck: Deck { lowest: 1, highest: 9, pairing: :hare_no_higher },
    briefing: Briefing { hare: :sum, fox: :product },
  }

  expect puzzles(setup).map(puzzle => "{puzzle.truth.label()} in {puzzle.rounds.size}") == [
    "1 & 4 in 3", "2 & 2 in 3", "2 & 3 in 4", "1 & 6 in 5",
    "3 & 4 in 6", "2 & 6 in 7", "4 & 4 in 8", "2 & 8 in 9",
  ]
}

test "a table with Lynx lists only the deals in which all three ears count" {
  setup = Setup {
    deck: Deck { lowest: 1, highest: 7, pairing: :hare_lower },
    briefing: Briefing { hare: :gap, fox: :product, lynx: :sum },
  }

  expect puzzles(setup).map(puzzle => "{puzzle.truth.label()} in {puzzle.rounds.size}")
    == ["1 & 6 in 2", "2 & 3 in 2", "2 & 6 in 2", "2 & 7 in 2", "3 & 4 in 2", "3 & 5 in 3"]

  idle = Setup {
    deck: Deck { lowest: 1, highest: 4, pairing: :anything },
    briefing: Briefing { hare: :sum, fox: :product, lynx: :gap },
  }

  expect singled_out(idle.briefing, idle.deck.deals()).map(deal => deal.label()).sorted()
    == ["2 & 2", "3 & 3"]
  expect puzzles(idle).is_empty()
}

test "the tables that New deal offers with Lynx hide 25,140 puzzles" {
  set_time_limit(180s)
  tables = decks(true).flat_map(deck => briefings(true).map(briefing => Setup { deck, briefing }))
  expect tables.size == 24192 and tables.sum(setup => puzzles(setup).size) == 25140
}
