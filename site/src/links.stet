// The names by which an address calls for a puzzle. A dealt puzzle's name is its setup and its
// place among that setup's puzzles, as in "sum.product.hare_no_higher.1.9.8", so it hides the
// cards.
import ./cases { Case }
import ./dealer
import ./deals { Card, Deck, Pairing }
import ./facts { Fact }
import ./knowledge { Briefing }
import ./puzzle { Puzzle, Setup }

// A dealt puzzle may happen to be one of the cases, and then it goes by that case's name.
pub fn name_of(puzzle: Puzzle) -> Text {
  if cases.all.first_where(case => case.puzzle == puzzle) is some(case) { return case.name }
  Setup { deck, briefing } = puzzle.setup
  at = dealer.puzzles(puzzle.setup).find(puzzle) else panic("the dealer missed a puzzle")
  "{briefing.hare.name}.{briefing.fox.name}.{deck.pairing.name}.{deck.lowest}.{deck.highest}.{at + 1}"
}

pub fn case_named(name: Str) -> Case? {
  if cases.position_of(name) is some(at) { return cases.all[at] }
  puzzle = try read_puzzle(name)
  if cases.all.first_where(case => case.puzzle == puzzle) is some(case) { return case }
  Case {
    name: name_of(puzzle),
    title: "A fresh deal",
    lesson: "It’s the {puzzle.setup.briefing.hare.noun} against the {puzzle.setup.briefing.fox.noun}. "
      + "Send this page’s address to a friend, and they’ll get the same puzzle.",
    puzzle,
  }
}

fn read_puzzle(name: Str) -> Puzzle? {
  [hare_name, fox_name, pairing, lowest, highest, place] = name.split('.').list() else return none
  (hare, fox) = (try Fact.from_name(hare_name), try Fact.from_name(fox_name))
  if hare == fox { return none }
  deck = Deck {
    lowest: try Card.of(try lowest.to_int()),
    highest: try Card.of(try highest.to_int()),
    pairing: try Pairing.from_name(pairing),
  }

  number = try place.to_int()
  if number < 1 { return none }
  dealer.puzzles(Setup { deck, briefing: Briefing { hare, fox } }).get(number - 1)
}
