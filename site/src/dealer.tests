test "the quick search finds just the deals that play out" (setup: Setup) {
  slow = setup.deck.deals().filter(deal => Puzzle.play_out(setup, deal) is not none)
  expect puzzles(setup).map(puzzle => puzzle.truth).sorted_by(deal => (deal.hare, deal.fox)) == slow
}

test "the sum and the product hide eight puzzles, in an order that links rely on" {
  setup = Setup {
    deck: Deck { lowest: 1, highest: 9, pairing: :hare_no_higher },
    briefing: Briefing { hare: :sum, fox: :product },
  }

  expect puzzles(setup).map(puzzle => "{puzzle.truth.label()} in {puzzle.rounds.size}") == [
    "1 & 4 in 3", "2 & 2 in 3", "2 & 3 in 4", "1 & 6 in 5",
    "3 & 4 in 6", "2 & 6 in 7", "4 & 4 in 8", "2 & 8 in 9",
  ]
}

test "a table with Lynx lists only the deals in which all three ears count" {
  setup = Setup {
    deck: Deck { lowest: 1, highest: 7, pairing: :hare_lower },
    briefing: Briefing { hare: :gap, fox: :product, lynx: :sum },
  }

  expect puzzles(setup).map(puzzle => "{puzzle.truth.label()} in {puzzle.rounds.size}")
    == ["1 & 6 in 2", "2 & 3 in 2", "2 & 6 in 2", "2 & 7 in 2", "3 & 4 in 2", "3 & 5 in 3"]

  idle = Setup {
    deck: Deck { lowest: 1, highest: 4, pairing: :anything },
    briefing: Briefing { hare: :sum, fox: :product, lynx: :gap },
  }

  expect singled_out(idle.briefing, idle.deck.deals()).map(deal => deal.label()).sorted()
    == ["2 & 2", "3 & 3"]
  expect puzzles(idle).is_empty()
}

test "a surprise has the length that was asked for, and isn't one that's unwanted" {
  has_lynx = each(false, true)
  for seed in 0..5 {
    for (length, fewest, most) in [
      (Length.short, 2, 2),
      (Length.medium, 3, 4),
      (Length.long, 5, if has_lynx { 11 } else { 9 }),
    ] {
      first = surprise(length, has_lynx, seed, (_, _) => true) else panic("there's no puzzle")
      second = surprise(length, has_lynx, seed, (puzzle, _) => puzzle != first)
        else panic("there's only one")
      expect fewest <= first.rounds.size <= most
        and fewest <= second.rounds.size <= most
        and second != first
      for puzzle in [first, second] {
        expect puzzle.setup.briefing.seats(:lynx) == has_lynx
          and puzzle.setup.deck.deals().size >= 10
      }
    }
  }
}

test "the tables that New deal offers with Lynx hide 25,140 puzzles" {
  set_time_limit(180s)
  tables = decks(true).flat_map(deck => briefings(true).map(briefing => Setup { deck, briefing }))
  expect tables.size == 24192 and tables.sum(setup => puzzles(setup).size) == 25140
}

// Chance relies on this to know a puzzle's links in its other seatings.
test "every table that chance deals from has the same list in each of its seatings" {
  set_time_limit(180s)
  var lists = Map<(Deck, List<Int>), List<(Deal, Size)>>()
  for setup in setups(false) + setups(true) {
    listed = puzzles(setup).map(puzzle => (puzzle.truth, puzzle.round_count()))
    expect lists.get_or_insert((setup.deck, facts_told(setup.briefing)), listed) == listed
  }
}

// These counts come from a separate program, which passes over no table.
test "a surprise can be any puzzle of its length" {
  set_time_limit(180s)
  for (has_lynx, counts) in [(false, [1772, 876, 86]), (true, [10950, 8982, 2628])] {
    for at, length in Length.all {
      var offered = 0
      _ = surprise(length, has_lynx, at, (_, _) => {
        offered += 1
        false
      })

      expect offered == counts[at]
    }
  }
}
