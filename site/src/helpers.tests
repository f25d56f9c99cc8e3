import ./deals { Card, Deal, Deck }
import ./knowledge { Briefing, Ears }
import ./puzzle { Puzzle, Setup }

pub fn deal(hare: Card, fox: Card) -> Deal { Deal { hare, fox } }

// The initial of each player whose ear twitches, and a dash for each that's still, as in "H-L".
pub fn initials(ears: Ears) -> Text {
  hare = if ears.hare { "H" } else { "-" }
  fox = if ears.fox { "F" } else { "-" }
  lynx = ears.lynx.map(twitches => if twitches { "L" } else { "-" }) else ""
  "{hare}{fox}{lynx}"
}

// Hare is told the sum and Fox the higher card, and the deal is 1 & 2.
//
//     deal    1&1  1&2  1&3  2&2  2&3  3&3
//     sum      2    3    4    4    5    6
//     higher   1    2    3    2    3    3
//
// In round 1 only Hare twitches, which rules out 1 & 1, 1 & 3 and 2 & 2. In round 2 both do.
pub fn small_puzzle() -> Puzzle {
  setup = Setup {
    deck: Deck { lowest: 1, highest: 3, pairing: :hare_no_higher },
    briefing: Briefing { hare: :sum, fox: :higher },
  }

  Puzzle.play_out(setup, deal(1, 2)) else panic("the small puzzle has no end")
}
