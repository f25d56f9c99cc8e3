// The cards, and the deals that a deck allows.
import json { Json }

pub type Card = Int where 1 <= it <= 9

// The card in front of Hare, and the one in front of Fox. They're face down, so nobody sees them.
pub data Deal { hare: Card, fox: Card }
pub Deal is Json

// What everyone knows about how the two cards compare.
pub table Pairing | description: Str {
  anything        | "Any two cards, even a pair"
  different       | "The two cards differ"
  hare_no_higher  | "Hare’s card is never the higher"
  hare_lower      | "Hare’s card is always the lower"
}

pub fn Pairing.allows(self, deal: Deal) -> Bool {
  match self {
    :anything => true
    :different => deal.hare != deal.fox
    :hare_no_higher => deal.hare <= deal.fox
    :hare_lower => deal.hare < deal.fox
  }
}

pub data Deck { lowest: Card, highest: Card, pairing: Pairing }

// Every deal that the deck allows, once each, in the grid's reading order.
pub fn Deck.deals(self) -> List<Deal> {
  claim every deal: Deal { result.has(deal) == @allows(deal) }
  claim are_distinct(result)

  var deals = List<Deal>()
  for hare in @lowest..=@highest {
    for fox in @lowest..=@highest {
      invariant every deal: Deal {
        deals.has(deal)
          == (@allows(deal) and (deal.hare < hare or (deal.hare == hare and deal.fox < fox)))
      }

      deal = Deal { hare, fox }
      if @pairing.allows(deal) { deals.push(deal) }
    }
  }

  deals
}

pub spec fn are_distinct(deals: [Deal]) -> Bool {
  every later in 0..deals.size {
    every earlier in 0..later { deals[earlier] != deals[later] }
  }
}

pub fn Deck.allows(self, deal: Deal) -> Bool {
  @lowest <= deal.hare <= @highest and @lowest <= deal.fox <= @highest and @pairing.allows(deal)
}

// This is how a deal is written everywhere on the page, with Hare's card first.
pub fn Deal.label(self) -> Text { "{@hare} & {@fox}" }

// The cards that each player may have, from the lowest up.
// They're the grid's rows and columns, so every deal has to be covered, and none twice.
pub fn Deck.hare_cards(self) -> List<Card> {
  claim every deal in @deals() { result.has(deal.hare) }
  claim every at in 1..result.size { result[at - 1] < result[at] }

  in_order(@deals().map(deal => deal.hare))
}

pub fn Deck.fox_cards(self) -> List<Card> {
  claim every deal in @deals() { result.has(deal.fox) }
  claim every at in 1..result.size { result[at - 1] < result[at] }

  in_order(@deals().map(deal => deal.fox))
}

fn in_order(cards: [Card]) -> List<Card> {
  claim every card: Card { result.has(card) == cards.has(card) }
  claim every at in 1..result.size { result[at - 1] < result[at] }

  var distinct = List<Card>()
  sorted = cards.sorted()
  for done, card in sorted {
    invariant every other: Card { distinct.has(other) == sorted[..done].has(other) }

    if distinct.last() != card { distinct.push(card) }
  }

  distinct
}
