// What the players know, and what their ears give away. The whole game rests on this file.
import ./deals { Deal, are_distinct }
import ./facts { Fact }

pub table Player | title: Str | pronoun: Str | possessive: Str {
  hare           | "Hare"     | "She"        | "her"
  fox            | "Fox"      | "He"         | "his"
}

// Which fact each player is told. Everyone knows this much, but only that player hears the number.
pub data Briefing { hare: Fact, fox: Fact } where hare != fox

pub fn Briefing.fact(self, player: Player) -> Fact {
  match player {
    :hare => @hare
    :fox => @fox
  }
}

// Whose ear twitches in one round.
pub data Ears { hare: Bool, fox: Bool }

pub fn Ears.twitches(self, player: Player) -> Bool {
  match player {
    :hare => @hare
    :fox => @fox
  }
}

// The remaining deals that someone who's told `fact` can't tell from `deal`. If that one remains,
// it's among them.
pub fn lookalikes(fact: Fact, deal: Deal, remaining: [Deal]) -> List<Deal> {
  claim every other: Deal {
    result.has(other) == (remaining.has(other) and fact.of(other) == fact.of(deal))
  }

  claim result.size == remaining.count(other => fact.of(other) == fact.of(deal))
  claim if are_distinct(remaining) { are_distinct(result) }

  remaining.filter(other => fact.of(other) == fact.of(deal))
}

// What the ears would do if `deal` were the true one. Both players reason from the same deals, so
// neither gains from what the other's ear does in this round.
pub fn Briefing.ears(self, deal: Deal, remaining: [Deal]) -> Ears {
  claim every player: Player {
    result.twitches(player)
      == (remaining.count(other => @fact(player).of(other) == @fact(player).of(deal)) == 1)
  }

  Ears {
    hare: lookalikes(@hare, deal, remaining).size == 1,
    fox: lookalikes(@fox, deal, remaining).size == 1,
  }
}

// The deals that are still possible once the ears have been `seen`. This isn't given the true deal,
// so it's what both players and the solver can work out alike.
pub fn Briefing.survivors(self, remaining: [Deal], seen: Ears) -> List<Deal> {
  claim every deal: Deal {
    result.has(deal) == (remaining.has(deal) and @ears(deal, remaining) == seen)
  }

  // A deal that was listed twice would pass for its own lookalike.
  claim if are_distinct(remaining) { are_distinct(result) }

  remaining.filter(deal => @ears(deal, remaining) == seen)
}

// A player whose ear twitches can't be wrong: any deal that fits what they heard is the true one.
pub proof fn a_twitch_never_lies(
  briefing: Briefing,
  player: Player,
  truth: Deal,
  guess: Deal,
  remaining: [Deal],
) {
  require remaining.has(truth) and remaining.has(guess)
  require briefing.ears(truth, remaining).twitches(player)
  require briefing.fact(player).of(guess) == briefing.fact(player).of(truth)
  claim guess == truth
}

// Nor does a player who is certain keep still: a still ear means that another deal fits too.
pub proof fn stillness_means_doubt(
  briefing: Briefing,
  player: Player,
  truth: Deal,
  remaining: [Deal],
) {
  require remaining.has(truth) and are_distinct(remaining)
  require not briefing.ears(truth, remaining).twitches(player)
  claim any other in remaining {
    other != truth and briefing.fact(player).of(other) == briefing.fact(player).of(truth)
  }
}
