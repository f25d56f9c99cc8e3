// What the hints have to say, apart from how it's worded.
import ./attempt { Attempt }
import ./deals { Deal, are_distinct }
import ./facts { Fact }
import ./knowledge { Briefing, Player, lookalikes }

// The deals that give one player the same number, which is to say that they look alike.
pub data Pile { key number: Int, deals: List<Deal> }

pub fn Pile.is_lone(self) -> Bool { @deals.size == 1 }

// Sorts the deals into piles, from the lowest number up.
pub fn piles(fact: Fact, remaining: [Deal]) -> List<Pile> {
  claim every pile in result {
    pile.deals == remaining.filter(deal => fact.of(deal) == pile.number)
  }

  claim every deal in remaining {
    any pile in result { pile.number == fact.of(deal) }
  }

  claim every pile in result { not pile.deals.is_empty() }
  claim every later in 0..result.size {
    every earlier in 0..later { result[earlier].number < result[later].number }
  }

  var numbers = List<Int>()
  for at, deal in remaining {
    invariant every seen in remaining[..at] { numbers.has(fact.of(seen)) }
    invariant every number in numbers {
      any seen in remaining { fact.of(seen) == number }
    }

    invariant every later in 0..numbers.size {
      every earlier in 0..later { numbers[earlier] != numbers[later] }
    }

    if not numbers.has(fact.of(deal)) { numbers.push(fact.of(deal)) }
  }

  numbers.sort()
  numbers.map(number => Pile { number, deals: remaining.filter(deal => fact.of(deal) == number) })
}

// The piles are shelved as "would twitch" or "would be still" by whether they're lone.
pub proof fn a_lone_pile_means_a_twitch(briefing: Briefing, player: Player, remaining: [Deal]) {
  require briefing.seats(player)
  claim every pile in piles(briefing.fact(player), remaining) {
    every deal in pile.deals {
      pile.is_lone() == briefing.ears(deal, remaining).twitches(player)
    }
  }

  // A deal's pile is its lookalikes. Saying so spares the prover a long search.
  fact = briefing.fact(player)
  prove every pile in piles(fact, remaining) {
    every deal in pile.deals { pile.deals == lookalikes(fact, deal, remaining) }
  }
}

// The other deals in play that a player can't tell from this one.
pub fn rivals(attempt: Attempt, player: Player, deal: Deal) -> List<Deal> {
  require attempt.puzzle.setup.briefing.seats(player)
  spec briefing = attempt.puzzle.setup.briefing
  spec left = attempt.left_so_far()
  claim every other: Deal {
    result.has(other)
      == (left.has(other)
        and other != deal
        and briefing.fact(player).of(other) == briefing.fact(player).of(deal))
  }

  claim are_distinct(result)

  // An explanation says that an ear would twitch if this list is empty.
  claim if left.has(deal) {
    result.is_empty() == briefing.ears(deal, left).twitches(player)
  }

  fact = attempt.puzzle.setup.briefing.fact(player)
  lookalikes(fact, deal, attempt.standing()).filter(other => other != deal)
}

// One thing to do next. The witness is the first player whose ear would have behaved differently.
pub type Nudge = cross_out(deal: Deal, witness: Player) | bring_back(deal: Deal) | go_on

// A wrong cross comes first, since it shows that something has been misunderstood.
pub fn nudge(attempt: Attempt) -> Nudge {
  proved require not attempt.is_solved()
  spec left = attempt.left_so_far()
  spec briefing = attempt.puzzle.setup.briefing
  claim match result {
    :cross_out(deal, witness) => left.has(deal)
      and not attempt.crossed.has(deal)
      and briefing.ears(deal, left).twitches(witness) != attempt.ears().twitches(witness)
    :bring_back(deal) => attempt.crossed.has(deal) and attempt.fits_the_ears(deal)
    :go_on => attempt.are_crosses_right()
  }

  // The witness is at the table, and the ears of those who come before all agree with the deal.
  claim if result is :cross_out(deal, witness) {
    briefing.seats(witness) and every earlier: Player {
      if Int(earlier) < Int(witness) {
        briefing.ears(deal, left).twitches(earlier) == attempt.ears().twitches(earlier)
      }
    }
  }

  // Nobody who follows a hint loses the true deal by it.
  claim if result is :cross_out(deal, _) { deal != attempt.puzzle.truth() }

  if attempt.mistaken().first() is some(deal) { return :bring_back(deal) }
  deal = attempt.missed().first() else return :go_on
  supposed = attempt.puzzle.setup.briefing.ears(deal, attempt.round().before)
  :cross_out(deal, witness: supposed.disagreeing(attempt.round().ears)[0])
}

pub fn Nudge.deal(self) -> Deal? {
  match self {
    :cross_out(deal, _) | :bring_back(deal) => deal
    :go_on => none
  }
}
