// The names by which an address calls for a puzzle. A dealt puzzle's name is its setup and its
// place among that setup's puzzles, as in "sum.product.hare_no_higher.1.9.8", so it hides the
// cards. If Lynx is at the table, her fact comes after Fox's.
import ./cases { Case }
import ./dealer { Listing }
import ./deals { Card, Deck, Pairing }
import ./facts { Fact }
import ./knowledge { Briefing, are_different }
import ./puzzle { Puzzle, Setup, can_be_played }
import ./wording

// A dealt puzzle may happen to be one of the cases, and then it goes by that case's name.
pub fn name_of(listing: Listing) -> Text {
  if case_of(listing.puzzle) is some(case) { return case.name }
  link(listing.puzzle.setup, listing.at)
}

// `at` is the puzzle's position in its table's list.
pub fn link(setup: Setup, at: Int) -> Text {
  (deck, briefing) = (setup.deck, setup.briefing)
  fact_names = briefing.players().map(player => briefing.fact(player).name).join(".")
  "{fact_names}.{deck.pairing.name}.{deck.lowest}.{deck.highest}.{at + 1}"
}

fn case_of(puzzle: Puzzle) -> Case? { cases.all.first_where(case => case.puzzle == puzzle) }

pub fn case_named(name: Str) -> Case? {
  if cases.position_of(name) is some(at) { return cases.all[at] }
  Listing { puzzle, at } = try read_link(name)
  if case_of(puzzle) is some(case) { return case }
  Case {
    name: link(puzzle.setup, at),
    title: "A fresh deal",
    lesson: "It’s {wording.contest(puzzle.setup.briefing)}. "
      + "Send this page’s address to a friend, and they’ll get the same puzzle.",
    puzzle,
  }
}

fn read_link(name: Str) -> Listing? {
  parts = name.split('.').list()
  [.., pairing, lowest, highest, place] = parts else return none
  briefing = try read_briefing(parts[..parts.size - 4])
  deck = Deck {
    lowest: try Card.of(try lowest.to_int()),
    highest: try Card.of(try highest.to_int()),
    pairing: try Pairing.from_name(pairing),
  }

  number = try place.to_int()
  if number < 1 or not can_be_played(deck, briefing) { return none }
  dealer.listings(Setup { deck, briefing }).get(number - 1)
}

fn read_briefing(names: [Str]) -> Briefing? {
  if not (2 <= names.size <= 3) { return none }
  (hare, fox) = (try Fact.from_name(names[0]), try Fact.from_name(names[1]))
  lynx: Fact? = if names.get(2) is some(third) { try Fact.from_name(third) } else { none }
  if are_different(hare, fox, lynx) { Briefing { hare, fox, lynx } } else { none }
}
