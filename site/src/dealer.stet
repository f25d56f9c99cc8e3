// Finds puzzles beyond the cases. It only proposes deals, and Puzzle.play_out decides.
import ./deals { Card, Deal, Deck, Pairing }
import ./facts { Fact }
import ./knowledge { Briefing, Ears, are_different }
import ./puzzle { Puzzle, Setup, highest_with_lynx, is_singled_out }

pub const lowest_cards: List<Card> = [1, 2, 3]

pub fn highest_cards(has_lynx: Bool) -> List<Card> {
  cards: List<Card> = [4, 5, 6, 7, 8, 9]
  cards.filter(card => not has_lynx or card <= highest_with_lynx)
}

// Every puzzle that a setup hides, shortest first. Links name a puzzle by its place in this list.
pub fn puzzles(setup: Setup) -> List<Puzzle> {
  claim every puzzle in result { puzzle.setup == setup }
  claim every deal: Deal {
    setup.hides(deal) == any puzzle in result { puzzle.truth() == deal }
  }

  singled_out(setup.briefing, setup.deck.deals())
    .filter_map(truth => Puzzle.play_out(setup, truth))
    .sorted_by(puzzle => (puzzle.round_count(), puzzle.truth().hare, puzzle.truth().fox))
}

// A puzzle with its position in its table's list, which together make its link.
pub data Listing { puzzle: Puzzle, key at: Size }

pub fn listings(setup: Setup) -> List<Listing> {
  var found = List<Listing>()
  for puzzle in take puzzles(setup) { found.push(Listing { puzzle, at: found.size }) }
  found
}

// Follows each thing that the ears could do next, which is far quicker than playing out each deal.
fn singled_out(briefing: Briefing, remaining: [Deal]) -> List<Deal> {
  claim every deal in remaining {
    if remaining.size == 1 or is_singled_out(briefing, deal, remaining) { result.has(deal) }
  }

  if remaining.size <= 1 { return remaining }

  var found = List<Deal>(), followed = List<Ears>()
  for at, deal in remaining {
    invariant every done in remaining[..at] { followed.has(briefing.ears(done, remaining)) }
    invariant every other in remaining {
      if followed.has(briefing.ears(other, remaining))
          and is_singled_out(briefing, other, remaining) {
        found.has(other)
      }
    }

    seen = briefing.ears(deal, remaining)
    if followed.has(seen) { continue }
    followed.push(seen)
    after = briefing.survivors(remaining, seen)
    if after.size < remaining.size { found += singled_out(briefing, after) }
  }

  found
}

// Between them, the next two make every table that New deal offers.
pub fn briefings(has_lynx: Bool) -> List<Briefing> {
  lynx_facts: List<Fact?> = if has_lynx { Fact.all.map(fact => some(fact)) } else { [none] }
  var found = List<Briefing>()
  for hare in Fact.all {
    for fox in Fact.all {
      for lynx in lynx_facts {
        if are_different(hare, fox, lynx) { found.push(Briefing { hare, fox, lynx }) }
      }
    }
  }

  found
}

pub fn decks(has_lynx: Bool) -> List<Deck> {
  var found = List<Deck>()
  for lowest in lowest_cards {
    for highest in highest_cards(has_lynx) {
      for pairing in Pairing.all { found.push(Deck { lowest, highest, pairing }) }
    }
  }

  found
}
