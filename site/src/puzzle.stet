// A puzzle is a deal, played out round by round until no other is possible.
import ./deals { Card, Deal, Deck, are_distinct }
import ./knowledge { Briefing, Ears, Player }

pub const highest_with_lynx: Card = 7

// All that's public before the cards are dealt.
pub data Setup { deck: Deck, briefing: Briefing } where can_be_played(deck, briefing)

pub fn can_be_played(deck: Deck, briefing: Briefing) -> Bool {
  not briefing.has_lynx() or deck.highest <= highest_with_lynx
}

// The deals that were possible when a round began, what the ears did, and the deals that this left.
pub data Round { before: List<Deal>, ears: Ears, after: List<Deal> }

pub fn Round.rules_out(self, deal: Deal) -> Bool { @before.has(deal) and not @after.has(deal) }

// Whether a round is what would really happen, if `truth` were dealt.
pub spec fn is_honest(round: Round, briefing: Briefing, truth: Deal) -> Bool {
  round.ears == briefing.ears(truth, round.before)
    and round.after == briefing.survivors(round.before, round.ears)
}

// The true deal and the rounds are secrets. package.stet says which modules may ask for them.
pub type Puzzle { pub readonly setup: Setup, truth: Deal, rounds: List<Round> }
  claim @rounds.size > 0
  claim every round in @rounds { is_honest(round, @setup.briefing, @truth) }
  // There's one public history. It starts from the whole deck, and each round goes on from the
  // last.
  claim @rounds[0].before == @setup.deck.deals()
  claim every at in 1..@rounds.size { @rounds[at].before == @rounds[at - 1].after }
  claim every round in @rounds { are_distinct(round.before) }
  // The true deal is never ruled out, and it's the only one left after the final round.
  claim every round in @rounds { round.before.has(@truth) and round.after.has(@truth) }
  claim @rounds[@rounds.size - 1].after == [@truth]
  // No round leaves the solver with nothing to cross out.
  claim every round in @rounds { round.after.size < round.before.size }
  // With Lynx at the table, every ear counts in some round.
  claim if @setup.briefing.has_lynx() {
    every player: Player { has_counted(@setup.briefing, player, @rounds) }
  }

pub fn Puzzle.truth(self) -> Deal { @truth }

pub fn Puzzle.rounds(self) -> [Round] { @rounds }

// This much is on the page from the start.
pub fn Puzzle.round_count(self) -> Size { @rounds.size }

pub fn Puzzle.has_same_deal_as(self, other: Puzzle) -> Bool { @truth == other.truth }

// Whether the ears would rule something out in each round, until only `truth` is left.
pub spec fn is_singled_out(briefing: Briefing, truth: Deal, remaining: [Deal]) -> Bool {
  decreases remaining.size

  after = briefing.survivors(remaining, briefing.ears(truth, remaining))
  after.size < remaining.size and (after.size == 1 or is_singled_out(briefing, truth, after))
}

// Whether a player's ear would count in this round or a later one.
pub spec fn will_count(briefing: Briefing, player: Player, truth: Deal, remaining: [Deal]) -> Bool {
  decreases remaining.size

  seen = briefing.ears(truth, remaining)
  after = briefing.survivors(remaining, seen)
  briefing.ear_counts(player, remaining, seen)
    or (1 < after.size < remaining.size and will_count(briefing, player, truth, after))
}

pub spec fn Setup.hides(self, truth: Deal) -> Bool {
  @deck.allows(truth)
    and is_singled_out(@briefing, truth, @deck.deals())
    and (not @briefing.has_lynx()
      or every player: Player { will_count(@briefing, player, truth, @deck.deals()) })
}

// Returns none if the deck doesn't allow this deal, if the ears would never single it out, or if
// Lynx is at the table and some ear would be idle.
pub fn Puzzle.play_out(setup: Setup, truth: Deal) -> Puzzle? {
  claim if result is some(puzzle) { puzzle.setup == setup and puzzle.truth == truth }
  claim (result is not none) == setup.hides(truth)

  var remaining = setup.deck.deals(), rounds = List<Round>()
  if not remaining.has(truth) { return none }
  loop {
    invariant remaining.has(truth) and are_distinct(remaining)
    invariant is_singled_out(setup.briefing, truth, setup.deck.deals())
      == is_singled_out(setup.briefing, truth, remaining)
    invariant every player: Player {
      will_count(setup.briefing, player, truth, setup.deck.deals())
        == (has_counted(setup.briefing, player, rounds)
          or will_count(setup.briefing, player, truth, remaining))
    }

    invariant remaining
      == (if rounds.is_empty() { setup.deck.deals() } else { rounds[rounds.size - 1].after })
    invariant rounds.is_empty() or rounds[0].before == setup.deck.deals()
    invariant every round in rounds {
      is_honest(round, setup.briefing, truth)
        and round.before.has(truth)
        and round.after.has(truth)
        and are_distinct(round.before)
        and round.after.size < round.before.size
    }

    ears = setup.briefing.ears(truth, remaining)
    after = setup.briefing.survivors(remaining, ears)

    // A round that rules nothing out would be repeated for ever.
    if after.size == remaining.size { return none }
    rounds.push(Round { before: remaining, ears, after })
    if after.size == 1 { break }
    remaining = after
  }

  if setup.briefing.has_lynx() and not do_all_count(setup.briefing, rounds) { return none }
  Puzzle { setup, truth, rounds }
}

pub spec fn has_counted(briefing: Briefing, player: Player, rounds: [Round]) -> Bool {
  any round in rounds { briefing.ear_counts(player, round.before, round.ears) }
}

fn do_all_count(briefing: Briefing, rounds: [Round]) -> Bool {
  claim result == every player: Player { has_counted(briefing, player, rounds) }

  counted = rounds.flat_map(round => briefing.counting(round.before, round.ears))
  Player.all.all(player => counted.has(player))
}

// The position of the round that rules a deal out. It's none for the true deal.
pub fn Puzzle.round_against(self, deal: Deal) -> Size? {
  claim (result is not none) == (@setup.deck.allows(deal) and deal != @truth)
  claim if result is some(at) { at < @rounds.size and @rounds[at].rules_out(deal) }

  proof gone_for_good(self, @rounds.size, deal)
  @rounds.find_where(round => round.rules_out(deal))
}

// The deals that are possible once this many rounds are over.
pub spec fn Puzzle.left_after(self, count: Int) -> [Deal] {
  if count == 0 { @setup.deck.deals() } else { @rounds[count - 1].after }
}

// A deal is missing just if some round ruled it out, since none ever comes back.
pub proof fn gone_for_good(puzzle: Puzzle, count: Int, deal: Deal) {
  require 0 <= count <= puzzle.rounds.size
  claim if puzzle.left_after(count).has(deal) { puzzle.setup.deck.allows(deal) }
  claim (any at in 0..count { puzzle.rounds[at].rules_out(deal) })
    == (puzzle.setup.deck.allows(deal) and not puzzle.left_after(count).has(deal))

  if count > 0 { gone_for_good(puzzle, count - 1, deal) }
}

// The ears are the whole of the public history: they decide what each round leaves.
pub proof fn same_ears_same_rounds(one: Puzzle, other: Puzzle, count: Int) {
  require one.setup == other.setup and 0 <= count <= min(one.rounds.size, other.rounds.size)
  require every at in 0..count { one.rounds[at].ears == other.rounds[at].ears }
  claim every at in 0..count { one.rounds[at] == other.rounds[at] }
  claim one.left_after(count) == other.left_after(count)

  if count > 0 { same_ears_same_rounds(one, other, count - 1) }
}
