// The sentences that the page builds from a puzzle.
import ./attempt { Attempt, Verdict }
import ./deals { Deal, Deck }
import ./facts { Fact }
import ./hints { Nudge }
import ./knowledge { Briefing, Ears, Player }

pub fn deck(deck: Deck) -> Text {
  "Cards run from {deck.lowest} to {deck.highest}. {deck.pairing.description}."
}

pub fn contest(briefing: Briefing) -> Text {
  briefing.players().map(player => "the {briefing.fact(player).noun}").join(" against ")
}

pub fn tally(attempt: Attempt, crossed_count: Int) -> Text {
  if attempt.is_solved() { return "One deal is left." }
  "{crossed_count} of {attempt.standing().size} crossed out"
}

pub fn status(attempt: Attempt) -> Text? {
  match attempt.status() {
    :untouched => none
    :in_round(number) => "Round {number} of {attempt.puzzle.round_count()}"
    :solved(deal) => "It was {deal.label()}"
  }
}

// `attempt` is as the check left it. A check that solves the puzzle has the ending for its verdict.
pub fn verdict(verdict: Verdict, attempt: Attempt) -> Text {
  require not attempt.is_solved()

  match verdict {
    :blank => "Cross out the deals that don’t fit these ears. There’s always at least one."
    :right => "Right! {attempt.standing().size} deals are left, and now {tells(attempt.ears())}."
    :wrong(missed, 0) => "Not yet. {missed.with_noun("more deal has", "more deals have")} to go."
    :wrong(0, mistaken) => "Not yet. You’ve crossed out {still_possible(mistaken)}."
    :wrong(missed, mistaken) =>
      "Not yet. You’ve crossed out {still_possible(mistaken)}, and missed {missed}."
  }
}

fn still_possible(count: Int) -> Text {
  "{count.with_noun("deal that’s", "deals that are")} still possible"
}

pub fn tell(player: Player, ears: Ears) -> Text {
  "{player.title}’s ear {if ears.twitches(player) { "twitches" } else { "is still" }}"
}

pub fn tells(ears: Ears) -> Text {
  every_ear = if ears.has_lynx() { "all three ears" } else { "both ears" }
  match Player.all.filter(player => ears.twitches(player)) {
    [] => "{every_ear} are still"
    [only] => "only {only.title}’s ear twitches"
    [first, second] if ears.has_lynx() => "only {first.title}’s and {second.title}’s ears twitch"
    else => "{every_ear} twitch"
  }
}

pub fn round(number: Int, ears: Ears) -> Text { "Round {number}: {tells(ears)}" }

pub fn history(rounds: [Ears]) -> Text {
  List.filled_by(rounds.size, at => "{round(at + 1, rounds[at])}.").join(" ")
}

// What one ear reveals, and what the solver should do about it.
pub data Reading { meaning: Text, advice: Text }

pub fn reading(player: Player, fact: Fact, ears: Ears) -> Reading {
  (name, their, noun) = (player.title, player.possessive, fact.noun)
  if ears.twitches(player) {
    Reading {
      meaning: "{name} is certain, so just one deal on the grid fits {their} {noun}.",
      advice: "Cross out every deal that shares its {noun} with another.",
    }
  } else {
    Reading {
      meaning: "{name} is in doubt, so two or more deals on the grid fit {their} {noun}.",
      advice: "Cross out every deal that has its {noun} to itself.",
    }
  }
}

pub fn nudge(nudge: Nudge, attempt: Attempt) -> Text {
  match nudge {
    :cross_out(deal, witness) => {
      seen = if attempt.ears().twitches(witness) { "it twitches" } else { "it’s still" }
      "Suppose it’s {deal.label()}. {supposing(deal, witness, attempt)} But {seen}, so cross it out."
        + pencil_note(deal, [witness], attempt)
    }
    :bring_back(deal) => {
      players = attempt.puzzle.setup.briefing.players()
      reasons = players.map(player => supposing(deal, player, attempt)).join(" ")
      "Suppose it’s {deal.label()}. {reasons} That’s just what you see, so bring it back."
        + pencil_note(deal, players, attempt)
    }
    :go_on => "Your crosses are all in the right places. Finish the round."
  }
}

fn supposing(deal: Deal, player: Player, attempt: Attempt) -> Text {
  heard = "{player.title} would hear “{attempt.puzzle.setup.briefing.fact(player).phrase(deal)}”"
  others = hints.rivals(attempt, player, deal)
  if others.is_empty() {
    "{heard}, which fits no other deal, so {player.possessive} ear would twitch."
  } else {
    "{heard}, which also fits {some_of(others)}, so {player.possessive} ear would be still."
  }
}

// The likeliest mistake is to think that a deal stops counting as soon as it's crossed out.
fn pencil_note(deal: Deal, players: [Player], attempt: Attempt) -> Text {
  others = players.flat_map(player => hints.rivals(attempt, player, deal))
  if not others.any(other => attempt.crossed.has(other)) { return "" }
  " (A deal that you’ve just crossed out still counts until the round is over.)"
}

fn some_of(deals: [Deal]) -> Text {
  match deals {
    [only] => only.label()
    [first, second] => "{first.label()} and {second.label()}"
    else => "{deals.size} other deals"
  }
}

pub fn story(player: Player, heard: Str, doubt_count: Int, first_twitch: Int?) -> Text {
  others = match doubt_count {
    0 => "no other deal"
    count => count.with_noun("other deal", "other deals")
  }

  when = match first_twitch {
    some(1) => "from the start"
    some(round) => "by round {round}"
    none => "only when you did"
  }

  "{player.title} heard “{heard}”, which fitted {others}. {player.pronoun} knew {when}."
}
