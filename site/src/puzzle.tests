import ./deals { Card, Pairing }
import ./model { are_all_three_needed, histories }

const sum_and_product = Setup {
  deck: Deck { lowest: 1, highest: 9, pairing: :hare_no_higher },
  briefing: Briefing { hare: :sum, fox: :product },
}

test "the classic puzzle has eight still rounds, and then Fox knows that it's 2 and 8" {
  puzzle = Puzzle.play_out(sum_and_product, Deal { hare: 2, fox: 8 }) else panic("it has no end")
  expect puzzle.rounds.map(round => round.after.size) == [18, 15, 14, 13, 12, 11, 10, 9, 1]
  expect puzzle.rounds[..8].all(round => round.ears == Ears { hare: false, fox: false })
  expect puzzle.rounds[8].ears == Ears { hare: false, fox: true }
  expect puzzle.round_against(Deal { hare: 4, fox: 4 }) == 7
  expect puzzle.round_against(puzzle.truth) is none
}

test "a deal that the solver could never single out isn't a puzzle" {
  // Fox knows 5 & 7 at once, but he'd know many others just as soon.
  expect Puzzle.play_out(sum_and_product, Deal { hare: 5, fox: 7 }) is none
}

test "a deal that the deck doesn't allow isn't a puzzle" {
  expect Puzzle.play_out(sum_and_product, Deal { hare: 8, fox: 2 }) is none
}

test "with Lynx, a deal that's singled out isn't a puzzle if an ear is idle" {
  setup = Setup {
    deck: Deck { lowest: 1, highest: 7, pairing: :hare_lower },
    briefing: Briefing { hare: :gap, fox: :product, lynx: :sum },
  }

  // Only Hare's ear counts here.
  (idle, deals) = (Deal { hare: 1, fox: 7 }, setup.deck.deals())
  seen = setup.briefing.ears(idle, deals)
  expect setup.briefing.survivors(deals, seen) == [idle]
  expect setup.briefing.counting(deals, seen) == [:hare]
  expect Puzzle.play_out(setup, idle) is none
  expect Puzzle.play_out(setup, Deal { hare: 1, fox: 6 }) is not none
}

test "the puzzles are just the deals whose history no other deal shares" (
  briefing: Briefing,
  pairing: Pairing,
  highest: Card,
) {
  set_time_limit(120s)
  most: Card = if briefing.lynx is none { 9 } else { 7 }
  setup = Setup { deck: Deck { lowest: 1, highest: highest.clamp(3, most), pairing }, briefing }
  shown = histories(setup, 12)
  for deal, history in shown {
    found = Puzzle.play_out(setup, deal)
    has_idle_ear = briefing.lynx is not none and not are_all_three_needed(shown, deal)
    expect (found is not none)
      == (shown.count((_, other) => other == history) == 1 and not has_idle_ear)
    if found is some(puzzle) {
      expect puzzle.rounds.map(round => round.ears) == history[..puzzle.rounds.size]
    }
  }
}
