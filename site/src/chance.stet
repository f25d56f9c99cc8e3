// Dealing by chance, and all of rule 11: a chance deal is never a case, the puzzle on the screen or
// one that's been begun, in any seating.
import random
import ./cases { Case }
import ./dealer { Listing }
import ./facts { Fact }
import ./knowledge { Briefing }
import ./links
import ./puzzle { Puzzle, Setup }

pub table Length | title: Str | rounds: Str        | fewest: Int | most: Int {
  short          | "Short"    | "2 rounds"         | 2           | 2
  medium         | "Medium"   | "3 or 4 rounds"    | 3           | 4
  long           | "Long"     | "5 rounds or more" | 5           | 99
}

// A surprise on a smaller grid than this would be over at a glance.
const fewest_deals = 10

// Returns the name of a fresh puzzle, if one is left. `current` names the one that's on the screen.
pub fn deal(length: Length, has_lynx: Bool, seed: Int, current: Str, begun: Set<Text>) -> Text? {
  surprise(length, has_lynx, seed, listing => is_fresh(listing, cases.all, current, begun))
    .map(links.name_of)
}

// Changing the seats changes neither the crosses nor the answer, so it doesn't make another puzzle.
spec fn is_same_table(one: Setup, other: Setup) -> Bool {
  one.deck == other.deck
    and every fact: Fact { one.briefing.tells(fact) == other.briefing.tells(fact) }
}

spec fn is_same_puzzle(one: Puzzle, other: Puzzle) -> Bool {
  is_same_table(one.setup, other.setup) and one.truth() == other.truth()
}

// This table with every way to tell its facts, whoever is told which.
fn seatings(setup: Setup) -> List<Setup> {
  claim every other: Setup { result.has(other) == is_same_table(other, setup) }

  (hare, fox) = (setup.briefing.hare, setup.briefing.fox)
  briefings: List<Briefing> = match setup.briefing.lynx {
    none => [setup.briefing, Briefing { hare: fox, fox: hare }]
    some(lynx) => [
      setup.briefing,
      Briefing { hare: fox, fox: hare, lynx },
      Briefing { hare, fox: lynx, lynx: fox },
      Briefing { hare: lynx, fox: hare, lynx: fox },
      Briefing { hare: fox, fox: lynx, lynx: hare },
      Briefing { hare: lynx, fox, lynx: hare },
    ]
  }

  briefings.map(briefing => Setup { deck: setup.deck, briefing })
}

// A table has the same list in all of its seatings, so the puzzle's position is the same in each.
fn is_fresh(listing: Listing, casebook: [Case], current: Str, begun: Set<Text>) -> Bool {
  claim result
    == ((every case in casebook { not is_same_puzzle(case.puzzle, listing.puzzle) })
      and every other: Setup {
        if is_same_table(other, listing.puzzle.setup) {
          links.link(other, listing.at) != current and not begun.has(links.link(other, listing.at))
        }
      })

  seatings(listing.puzzle.setup).all(seating => {
    is_a_case = casebook.any(
      case => case.puzzle.setup == seating and case.puzzle.has_same_deal_as(listing.puzzle)
    )

    link = links.link(seating, listing.at)
    not is_a_case and link != current and not begun.has(link)
  })
}

// A random puzzle of this length that `is_wanted`. It's none only if there's no such puzzle.
pub fn surprise(
  length: Length,
  has_lynx: Bool,
  seed: Int,
  is_wanted: fn(Listing) -> Bool,
) -> Listing? {
  var rng = random.new(seed), candidates = setups(has_lynx)
  rng.shuffle(edit candidates)

  // Once one seating has turned out to have no puzzle of this length, the others are passed over.
  var barren = Set<Setup>()
  for setup in candidates {
    if barren.has(setup) { continue }
    fitting = dealer.listings(setup)
      .filter(listing => length.fewest <= listing.puzzle.round_count() <= length.most)

    if fitting.is_empty() {
      for seating in seatings(setup) { barren.add(seating) }
    }

    if rng.choice(fitting.filter(listing => is_wanted(listing))) is some(listing) { return listing }
  }

  none
}

fn setups(has_lynx: Bool) -> List<Setup> {
  choices = dealer.briefings(has_lynx)
  dealer.decks(has_lynx)
    .filter(deck => deck.deals().size >= fewest_deals)
    .flat_map(deck => choices.map(briefing => Setup { deck, briefing }))
}
