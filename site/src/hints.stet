// What the hints have to say, apart from how it's worded.
import ./attempt { Attempt }
import ./deals { Deal }
import ./facts { Fact }
import ./knowledge { Player, lookalikes }

// The deals that give one player the same number, which is to say that they look alike.
pub data Pile { key number: Int, deals: List<Deal> }

pub fn Pile.is_lone(self) -> Bool { @deals.size == 1 }

// Sorts the deals into piles, from the lowest number up.
pub fn piles(fact: Fact, remaining: [Deal]) -> List<Pile> {
  claim every pile in result {
    pile.deals == remaining.filter(deal => fact.of(deal) == pile.number)
  }

  claim every deal in remaining {
    any pile in result { pile.number == fact.of(deal) }
  }

  var numbers = List<Int>()
  for at, deal in remaining {
    invariant every seen in remaining[..at] { numbers.has(fact.of(seen)) }

    if not numbers.has(fact.of(deal)) { numbers.push(fact.of(deal)) }
  }

  numbers.sort()
  numbers.map(number => Pile { number, deals: remaining.filter(deal => fact.of(deal) == number) })
}

// The other deals in play that a player can't tell from this one.
pub fn rivals(attempt: Attempt, player: Player, deal: Deal) -> List<Deal> {
  fact = attempt.puzzle.setup.briefing.fact(player)
  lookalikes(fact, deal, attempt.standing()).filter(other => other != deal)
}

// One thing to do next. The witness is a player whose ear would have behaved differently.
pub type Nudge = cross_out(deal: Deal, witness: Player) | bring_back(deal: Deal) | go_on

// A wrong cross comes first, since it shows that something has been misunderstood.
pub fn nudge(attempt: Attempt) -> Nudge {
  proved require not attempt.is_solved()
  spec left = attempt.left_so_far()
  spec briefing = attempt.puzzle.setup.briefing
  claim match result {
    :cross_out(deal, witness) => left.has(deal)
      and not attempt.crossed.has(deal)
      and briefing.ears(deal, left).twitches(witness) != attempt.ears().twitches(witness)
    :bring_back(deal) => attempt.crossed.has(deal) and attempt.fits_the_ears(deal)
    :go_on => attempt.are_crosses_right()
  }

  // Nobody who follows a hint loses the true deal by it.
  claim if result is :cross_out(deal, _) { deal != attempt.puzzle.truth }

  if attempt.mistaken().first() is some(deal) { return :bring_back(deal) }
  deal = attempt.missed().first() else return :go_on
  supposed = attempt.puzzle.setup.briefing.ears(deal, attempt.round().before)
  :cross_out(deal, witness: if supposed.hare != attempt.round().ears.hare { :hare } else { :fox })
}

pub fn Nudge.deal(self) -> Deal? {
  match self {
    :cross_out(deal, _) | :bring_back(deal) => deal
    :go_on => none
  }
}
