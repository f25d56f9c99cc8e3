// The sentences that the page builds from a puzzle.
import ./attempt { Attempt, Verdict }
import ./deals { Deck }
import ./knowledge { Ears, Player }

pub fn deck(deck: Deck) -> Text {
  "Cards run from {deck.lowest} to {deck.highest}. {deck.pairing.description}."
}

pub fn tally(attempt: Attempt) -> Text {
  standing = attempt.standing().size
  if attempt.is_solved() { return "One deal is left." }
  "{attempt.crossed.size} of {standing} crossed out"
}

// `attempt` is as the check left it.
pub fn verdict(verdict: Verdict, attempt: Attempt) -> Text {
  match verdict {
    :blank => "Cross out the deals that don’t fit these ears. There’s always at least one."
    :right => "Right! That leaves {attempt.standing().size.with_noun("deal", "deals")}."
    :wrong(missed, 0) => "Not yet. {missed.with_noun("more deal has", "more deals have")} to go."
    :wrong(0, mistaken) => "Not yet. You’ve crossed out {still_possible(mistaken)}."
    :wrong(missed, mistaken) =>
      "Not yet. You’ve crossed out {still_possible(mistaken)}, and missed {missed}."
  }
}

fn still_possible(count: Int) -> Text {
  "{count.with_noun("deal that’s", "deals that are")} still possible"
}

pub fn tell(player: Player, ears: Ears) -> Text {
  "{player.title}’s ear {if ears.twitches(player) { "twitches" } else { "is still" }}"
}

pub fn tells(ears: Ears) -> Text { "{tell(:hare, ears)}, and {tell(:fox, ears)}" }
