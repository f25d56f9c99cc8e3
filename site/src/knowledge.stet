// What the players know, and what their ears give away. The whole game rests on this file.
import ./deals { Deal, are_distinct }
import ./facts { Fact }

pub table Player | title: Str | pronoun: Str | possessive: Str {
  hare           | "Hare"     | "She"        | "her"
  fox            | "Fox"      | "He"         | "his"
  lynx           | "Lynx"     | "She"        | "her"
}

// Which fact each player is told. Everyone knows this much, but only that player hears the number.
// Lynx has a fact only if she's at the table.
pub data Briefing { hare: Fact, fox: Fact, lynx: Fact? = none } where are_different(hare, fox, lynx)

pub fn are_different(hare: Fact, fox: Fact, lynx: Fact?) -> Bool {
  hare != fox and lynx != hare and lynx != fox
}

pub fn Briefing.has_lynx(self) -> Bool { @lynx is not none }

pub fn Briefing.seats(self, player: Player) -> Bool { player != :lynx or @has_lynx() }

// Those who are at the table.
pub fn Briefing.players(self) -> List<Player> {
  claim every player: Player { result.has(player) == @seats(player) }

  if @has_lynx() { [:hare, :fox, :lynx] } else { [:hare, :fox] }
}

pub fn Briefing.fact(self, player: Player) -> Fact {
  require @seats(player)

  match player {
    :hare => @hare
    :fox => @fox
    :lynx => @lynx else panic("Lynx isn't at this table")
  }
}

pub spec fn Briefing.tells(self, fact: Fact) -> Bool {
  any player: Player { @seats(player) and @fact(player) == fact }
}

// Whose ear twitches in one round. Lynx's is none if she isn't at the table.
pub data Ears { hare: Bool, fox: Bool, lynx: Bool? = none }

pub fn Ears.has_lynx(self) -> Bool { @lynx is not none }

pub fn Ears.twitches(self, player: Player) -> Bool {
  match player {
    :hare => @hare
    :fox => @fox
    :lynx => @lynx == true
  }
}

// The players whose ears differ between these two, in the order Hare, Fox, Lynx.
pub fn Ears.disagreeing(self, other: Ears) -> List<Player> {
  Player.all.filter(player => @twitches(player) != other.twitches(player))
}

// The remaining deals that someone who's told `fact` can't tell from `deal`. If that one remains,
// it's among them.
pub fn lookalikes(fact: Fact, deal: Deal, remaining: [Deal]) -> List<Deal> {
  claim every other: Deal {
    result.has(other) == (remaining.has(other) and fact.of(other) == fact.of(deal))
  }

  claim result.size == remaining.count(other => fact.of(other) == fact.of(deal))
  claim if are_distinct(remaining) { are_distinct(result) }

  remaining.filter(other => fact.of(other) == fact.of(deal))
}

// What the ears would do if `deal` were the true one. The players all reason from the same deals,
// so none gains from what another's ear does in this round.
pub fn Briefing.ears(self, deal: Deal, remaining: [Deal]) -> Ears {
  claim every player: Player {
    result.twitches(player)
      == (@seats(player)
        and remaining.count(other => @fact(player).of(other) == @fact(player).of(deal)) == 1)
  }

  claim result.has_lynx() == @has_lynx()

  Ears {
    hare: is_certain(@hare, deal, remaining),
    fox: is_certain(@fox, deal, remaining),
    lynx: @lynx.map(fact => is_certain(fact, deal, remaining)),
  }
}

// The dealer spends most of its time here, so this stops counting the lookalikes at two.
fn is_certain(fact: Fact, deal: Deal, remaining: [Deal]) -> Bool {
  claim result == (remaining.count(other => fact.of(other) == fact.of(deal)) == 1)

  heard = fact.of(deal)
  var is_found = false
  for at, other in remaining {
    invariant remaining[..at].count(earlier => fact.of(earlier) == heard) == Int(is_found)

    if fact.of(other) != heard { continue }
    if is_found { return false }
    is_found = true
  }

  is_found
}

// The deals that are still possible once the ears have been `seen`. This isn't given the true deal,
// so it's what the players and the solver can work out alike.
pub fn Briefing.survivors(self, remaining: [Deal], seen: Ears) -> List<Deal> {
  claim every deal: Deal {
    result.has(deal) == (remaining.has(deal) and @ears(deal, remaining) == seen)
  }

  // A deal that was listed twice would pass for its own lookalike.
  claim if are_distinct(remaining) { are_distinct(result) }

  remaining.filter(deal => @ears(deal, remaining) == seen)
}

// Whether some deal in play disagrees with this player's ear, and with no other.
pub spec fn Briefing.ear_counts(self, player: Player, remaining: [Deal], seen: Ears) -> Bool {
  any deal in remaining {
    every other: Player {
      (@ears(deal, remaining).twitches(other) != seen.twitches(other)) == (other == player)
    }
  }
}

// The players whose ears count in one round.
pub fn Briefing.counting(self, remaining: [Deal], seen: Ears) -> List<Player> {
  claim every player: Player { result.has(player) == @ear_counts(player, remaining, seen) }

  disagreements = remaining.map(deal => @ears(deal, remaining).disagreeing(seen))
  Player.all.filter(player => disagreements.any(players => players == [player]))
}

// A player whose ear twitches can't be wrong: any deal that fits what they heard is the true one.
pub proof fn a_twitch_never_lies(
  briefing: Briefing,
  player: Player,
  truth: Deal,
  guess: Deal,
  remaining: [Deal],
) {
  require briefing.seats(player) and remaining.has(truth) and remaining.has(guess)
  require briefing.ears(truth, remaining).twitches(player)
  require briefing.fact(player).of(guess) == briefing.fact(player).of(truth)
  claim guess == truth
}

// Nor does a player who is certain keep still: a still ear means that another deal fits too.
pub proof fn stillness_means_doubt(
  briefing: Briefing,
  player: Player,
  truth: Deal,
  remaining: [Deal],
) {
  require briefing.seats(player) and remaining.has(truth) and are_distinct(remaining)
  require not briefing.ears(truth, remaining).twitches(player)
  claim any other in remaining {
    other != truth and briefing.fact(player).of(other) == briefing.fact(player).of(truth)
  }
}
