// Finds puzzles beyond the cases. It only proposes deals, and Puzzle.play_out decides.
import random
import ./deals { Card, Deal, Deck, Pairing }
import ./facts { Fact }
import ./knowledge { Briefing, Ears, are_different }
import ./puzzle { Puzzle, Setup, highest_with_lynx, is_singled_out }

pub table Length | title: Str | rounds: Str        | fewest: Int | most: Int {
  short          | "Short"    | "2 rounds"         | 2           | 2
  medium         | "Medium"   | "3 or 4 rounds"    | 3           | 4
  long           | "Long"     | "5 rounds or more" | 5           | 99
}

pub const lowest_cards: List<Card> = [1, 2, 3]

pub fn highest_cards(has_lynx: Bool) -> List<Card> {
  cards: List<Card> = [4, 5, 6, 7, 8, 9]
  cards.filter(card => not has_lynx or card <= highest_with_lynx)
}

// A surprise on a smaller grid than this would be over at a glance.
const fewest_deals = 10

// Every puzzle that a setup hides, shortest first. Links name a puzzle by its place in this list.
pub fn puzzles(setup: Setup) -> List<Puzzle> {
  claim every puzzle in result { puzzle.setup == setup }
  claim every deal: Deal {
    setup.hides(deal) == any puzzle in result { puzzle.truth() == deal }
  }

  singled_out(setup.briefing, setup.deck.deals())
    .filter_map(truth => Puzzle.play_out(setup, truth))
    .sorted_by(puzzle => (puzzle.round_count(), puzzle.truth().hare, puzzle.truth().fox))
}

// Follows each thing that the ears could do next, which is far quicker than playing out each deal.
fn singled_out(briefing: Briefing, remaining: [Deal]) -> List<Deal> {
  claim every deal in remaining {
    if remaining.size == 1 or is_singled_out(briefing, deal, remaining) { result.has(deal) }
  }

  if remaining.size <= 1 { return remaining }

  var found = List<Deal>(), followed = List<Ears>()
  for at, deal in remaining {
    invariant every done in remaining[..at] { followed.has(briefing.ears(done, remaining)) }
    invariant every other in remaining {
      if followed.has(briefing.ears(other, remaining))
          and is_singled_out(briefing, other, remaining) {
        found.has(other)
      }
    }

    seen = briefing.ears(deal, remaining)
    if followed.has(seen) { continue }
    followed.push(seen)
    after = briefing.survivors(remaining, seen)
    if after.size < remaining.size { found += singled_out(briefing, after) }
  }

  found
}

// A random puzzle of this length that `is_wanted`, which is also given its position in its table's
// list. It's none only if there's no such puzzle.
pub fn surprise(
  length: Length,
  has_lynx: Bool,
  seed: Int,
  is_wanted: fn(Puzzle, Int) -> Bool,
) -> Puzzle? {
  var rng = random.new(seed), candidates = setups(has_lynx)
  rng.shuffle(edit candidates)

  // Who hears which fact makes no difference to a table's lengths, so once one seating has turned
  // out to have none of this length, the others are passed over.
  var barren = Set<(Deck, List<Int>)>()
  for setup in candidates {
    kind = (setup.deck, facts_told(setup.briefing))
    if barren.has(kind) { continue }

    var fitting = List<Puzzle>(), is_barren = true
    for at, puzzle in puzzles(setup) {
      if not (length.fewest <= puzzle.round_count() <= length.most) { continue }
      is_barren = false
      if is_wanted(puzzle, at) { fitting.push(puzzle) }
    }

    if rng.choice(fitting) is some(puzzle) { return puzzle }
    if is_barren { barren.add(kind) }
  }

  none
}

fn facts_told(briefing: Briefing) -> List<Int> {
  briefing.players().map(player => Int(briefing.fact(player))).sorted()
}

fn setups(has_lynx: Bool) -> List<Setup> {
  choices = briefings(has_lynx)
  decks(has_lynx)
    .filter(deck => deck.deals().size >= fewest_deals)
    .flat_map(deck => choices.map(briefing => Setup { deck, briefing }))
}

fn briefings(has_lynx: Bool) -> List<Briefing> {
  lynx_facts: List<Fact?> = if has_lynx { Fact.all.map(fact => some(fact)) } else { [none] }
  var found = List<Briefing>()
  for hare in Fact.all {
    for fox in Fact.all {
      for lynx in lynx_facts {
        if are_different(hare, fox, lynx) { found.push(Briefing { hare, fox, lynx }) }
      }
    }
  }

  found
}

fn decks(has_lynx: Bool) -> List<Deck> {
  var found = List<Deck>()
  for lowest in lowest_cards {
    for highest in highest_cards(has_lynx) {
      for pairing in Pairing.all { found.push(Deck { lowest, highest, pairing }) }
    }
  }

  found
}
