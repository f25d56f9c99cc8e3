// A slow model of the game, for tests to compare with. It mustn't call the code that it checks, in
// knowledge, puzzle, attempt or hints.
import ./deals { Deal }
import ./facts { Fact }
import ./knowledge { Ears }
import ./puzzle { Setup }

// This model follows the players and not the grid. A player is certain in a round if no other deal
// gives them the same number and the same ears in every earlier round. It returns the ears that
// each deal would show, round after round.
pub fn histories(setup: Setup, round_count: Int) -> Map<Deal, List<Ears>> {
  var shown = Map.of(setup.deck.deals(), deal => (deal, List<Ears>()))
  var facts: List<Fact> = [setup.briefing.hare, setup.briefing.fox]
  if setup.briefing.lynx is some(third) { facts.push(third) }
  for _ in 0..round_count {
    earlier = copy shown
    for deal, history in earlier {
      var certain = List<Bool>()
      for fact in facts {
        certain.push(
          earlier.all(
            (other, its_history) => other == deal
              or fact.of(other) != fact.of(deal)
              or its_history != history
          )
        )
      }

      shown[deal] = history + [Ears { hare: certain[0], fox: certain[1], lynx: certain.get(2) }]
    }
  }

  shown
}

// Whether each of the three ears is at some time the only one that tells `truth` from another deal
// that had kept pace with it until then.
pub fn are_all_three_needed(shown: Map<Deal, List<Ears>>, truth: Deal) -> Bool {
  seen = shown.get(truth) else panic("the deck has no such deal")
  var needed = Set<(Bool, Bool, Bool)>()
  for _, history in shown {
    for at, ears in history {
      if ears == seen[at] { continue }
      needed.add((ears.hare != seen[at].hare, ears.fox != seen[at].fox, ears.lynx != seen[at].lynx))
      break
    }
  }

  [(true, false, false), (false, true, false), (false, false, true)].all(alone => needed.has(alone))
}

// No puzzle has this many rounds.
const enough_rounds = 12

pub type Model { truth: Deal, shown: Map<Deal, List<Ears>> }

pub fn Model.new(setup: Setup, truth: Deal) -> Model {
  Model { truth, shown: histories(setup, enough_rounds) }
}

// What a deal would make the ears do, round after round.
pub fn Model.ears_of(self, deal: Deal) -> List<Ears> {
  @shown.get(deal) else panic("the deck has no such deal")
}

pub fn Model.ears(self, rounds_done: Int) -> Ears { @ears_of(@truth)[rounds_done] }

// The deals that agree with the true one for this many rounds, in the grid's reading order.
pub fn Model.left(self, rounds_done: Int) -> List<Deal> {
  seen = @ears_of(@truth)
  @shown.keys().filter(deal => @ears_of(deal)[..rounds_done] == seen[..rounds_done])
}

// The deals that go in the round after this many.
pub fn Model.going(self, rounds_done: Int) -> List<Deal> {
  staying = @left(rounds_done + 1)
  @left(rounds_done).filter(deal => not staying.has(deal))
}

pub fn Model.round_count(self) -> Int {
  var count = 0
  while @left(count).size > 1 { count += 1 }
  count
}
