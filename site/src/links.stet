// The names by which an address calls for a puzzle. A dealt puzzle's name is its setup and its
// place among that setup's puzzles, as in "sum.product.hare_no_higher.1.9.8", so it hides the
// cards. If Lynx is at the table, her fact comes after Fox's.
import ./cases { Case }
import ./dealer
import ./deals { Card, Deck, Pairing }
import ./facts { Fact }
import ./knowledge { Briefing, are_different }
import ./puzzle { Puzzle, Setup, can_be_played }
import ./wording

pub fn name_of(puzzle: Puzzle) -> Text {
  at = dealer.puzzles(puzzle.setup).find(puzzle) else panic("the dealer missed a puzzle")
  name_at(puzzle, at)
}

// `at` is the puzzle's position in the dealer's list. A dealt puzzle may happen to be one of the
// cases, and then it goes by that case's name.
pub fn name_at(puzzle: Puzzle, at: Int) -> Text {
  if cases.all.first_where(case => case.puzzle == puzzle) is some(case) { return case.name }
  link(puzzle.setup.deck, puzzle.setup.briefing, at)
}

// The links to the puzzle at this position, in every seating. A table's list is the same in all of
// them, so the position is too.
pub fn in_every_seating(setup: Setup, at: Int) -> List<Text> {
  setup.briefing.seatings().map(briefing => link(setup.deck, briefing, at))
}

fn link(deck: Deck, briefing: Briefing, at: Int) -> Text {
  fact_names = briefing.players().map(player => briefing.fact(player).name).join(".")
  "{fact_names}.{deck.pairing.name}.{deck.lowest}.{deck.highest}.{at + 1}"
}

pub fn case_named(name: Str) -> Case? {
  if cases.position_of(name) is some(at) { return cases.all[at] }
  puzzle = try read_puzzle(name)
  if cases.all.first_where(case => case.puzzle == puzzle) is some(case) { return case }
  Case {
    name: name_of(puzzle),
    title: "A fresh deal",
    lesson: "It’s {wording.contest(puzzle.setup.briefing)}. "
      + "Send this page’s address to a friend, and they’ll get the same puzzle.",
    puzzle,
  }
}

fn read_puzzle(name: Str) -> Puzzle? {
  parts = name.split('.').list()
  [.., pairing, lowest, highest, place] = parts else return none
  briefing = try read_briefing(parts[..parts.size - 4])
  deck = Deck {
    lowest: try Card.of(try lowest.to_int()),
    highest: try Card.of(try highest.to_int()),
    pairing: try Pairing.from_name(pairing),
  }

  number = try place.to_int()
  if number < 1 or not can_be_played(deck, briefing) { return none }
  dealer.puzzles(Setup { deck, briefing }).get(number - 1)
}

fn read_briefing(names: [Str]) -> Briefing? {
  if not (2 <= names.size <= 3) { return none }
  (hare, fox) = (try Fact.from_name(names[0]), try Fact.from_name(names[1]))
  lynx: Fact? = if names.get(2) is some(third) { try Fact.from_name(third) } else { none }
  if are_different(hare, fox, lynx) { Briefing { hare, fox, lynx } } else { none }
}
