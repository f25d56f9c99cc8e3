// The facts about a deal that a player can be told.
import ./deals { Card, Deal }

pub table Fact | noun: Str     | meaning: Str {
  sum          | "sum"         | "the two cards added"
  product      | "product"     | "the two cards multiplied"
  gap          | "gap"         | "the higher card minus the lower"
  higher       | "higher card" | "but not whose it is"
  lower        | "lower card"  | "but not whose it is"
  last_digit   | "last digit"  | "of the two cards multiplied"
  score        | "score"       | "twice Hare’s card, plus Fox’s"
  remainder    | "remainder"   | "of Fox’s card divided by Hare’s"
  multiple     | "multiple"    | "the least that both cards divide"
}

// The number that a player hears, if they're told this fact about this deal.
pub fn Fact.of(self, deal: Deal) -> Int {
  (hare, fox) = (deal.hare, deal.fox)
  match self {
    :sum => hare + fox
    :product => hare * fox
    :gap => (hare - fox).abs()
    :higher => max(hare, fox)
    :lower => min(hare, fox)
    :last_digit => hare * fox % 10
    :score => 2 * hare + fox
    :remainder => fox % hare
    :multiple => least_common_multiple(hare, fox)
  }
}

fn least_common_multiple(first: Card, second: Card) -> Int {
  for times in 1..second {
    if first * times % second == 0 { return first * times }
  }

  first * second
}

// Gives the fact with its number, as in "sum 5".
pub fn Fact.phrase(self, deal: Deal) -> Text { "{@noun} {@of(deal)}" }
