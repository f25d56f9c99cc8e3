// The puzzles that come with the page, in the order that teaches the game best.
import ./deals { Card, Deal, Deck, Pairing }
import ./facts { Fact }
import ./knowledge { Briefing }
import ./puzzle { Puzzle, Setup }

// The name goes in the address and in the saved records. A guided case spells out what each ear
// means, which elsewhere takes a hint.
pub data Case { key name: Text, title: Text, lesson: Text, puzzle: Puzzle, is_guided: Bool = false }

// The list is worked out when the page is built, so a case with no solution stops the build.
pub const all: List<Case> = [
  Case {
    name: "the-tell",
    title: "The tell",
    lesson: "Two cards lie face down. Hare and Fox are each told one fact about them, and an ear "
      + "twitches when its owner can name both. Watch the ears, and cross out deals until one is left.",
    puzzle: dealt(:sum, :higher, :hare_no_higher, (1, 3), (1, 2)),
    is_guided: true,
  },
  Case {
    name: "two-quiet-ears",
    title: "Two quiet ears",
    lesson: "Stillness is news too. If a deal would have made someone certain, and their ear stays "
      + "still, it can’t be the deal.",
    puzzle: dealt(:sum, :gap, :hare_no_higher, (1, 4), (2, 3)),
    is_guided: true,
  },
  Case {
    name: "word-gets-round",
    title: "Word gets round",
    lesson: "The players watch each other as you do. Once a deal is gone, one that looked just like it "
      + "may be left standing alone.",
    puzzle: dealt(:sum, :lower, :hare_lower, (1, 5), (2, 5)),
  },
  Case {
    name: "quick-off-the-mark",
    title: "Quick off the mark",
    lesson: "Fox knows at once, but that doesn’t mean you do. When nearly every deal has to go, mark "
      + "the few that stay, and press Invert.",
    puzzle: dealt(:sum, :product, :hare_no_higher, (2, 6), (2, 5)),
  },
  Case {
    name: "whose-is-whose",
    title: "Whose is whose",
    lesson: "Hare’s card counts double in the score, so 1 & 2 and 2 & 1 no longer sound alike to her.",
    puzzle: dealt(:score, :higher, :different, (1, 4), (1, 3)),
  },
  Case {
    name: "not-a-whisker",
    title: "Not a whisker",
    lesson: "Can you get there before either of them does?",
    puzzle: dealt(:product, :gap, :hare_no_higher, (1, 6), (3, 4)),
  },
  Case {
    name: "the-last-digit",
    title: "The last digit",
    lesson: "Fox hears only how the product ends, so his lookalikes are scattered all over the grid.",
    puzzle: dealt(:sum, :last_digit, :hare_lower, (1, 6), (1, 6)),
  },
  Case {
    name: "leftovers",
    title: "Leftovers",
    lesson: "Two scraps of arithmetic, and neither is much use without the other.",
    puzzle: dealt(:last_digit, :remainder, :hare_lower, (1, 5), (3, 4)),
  },
  Case {
    name: "dead-of-night",
    title: "Dead of night",
    lesson: "Don’t sit waiting for a twitch. There may never be one.",
    puzzle: dealt(:last_digit, :sum, :hare_no_higher, (2, 6), (3, 4)),
  },
  Case {
    name: "full-house",
    title: "Full house",
    lesson: "Every cell is in play. After the first round, look at what the last crosses left alone.",
    puzzle: dealt(:product, :score, :anything, (1, 6), (4, 1)),
  },
  Case {
    name: "common-ground",
    title: "Common ground",
    lesson: "The deck runs up to nine now. Take it a row at a time.",
    puzzle: dealt(:multiple, :sum, :hare_no_higher, (1, 9), (6, 8)),
  },
  Case {
    name: "the-long-silence",
    title: "The long silence",
    lesson: "This is the old riddle of the sum and the product. Nobody knows, and nobody knows, and "
      + "nobody knows, until somebody does.",
    puzzle: dealt(:sum, :product, :hare_no_higher, (1, 9), (2, 8)),
  },
  Case {
    name: "three-at-the-table",
    title: "Three at the table",
    lesson: "Lynx has no card, but she’s told a third fact, and her number is in the middle of each "
      + "cell. A deal stays only if it fits all three ears.",
    puzzle: dealt(:sum, :product, :hare_no_higher, (1, 4), (2, 3), lynx: :gap),
    is_guided: true,
  },
  Case {
    name: "lynx-knows",
    title: "Lynx knows",
    lesson: "When Lynx’s ear twitches she’s certain, but you aren’t told of what. Try each deal "
      + "against Hare’s ear and Fox’s, as well as hers.",
    puzzle: dealt(:lower, :sum, :hare_no_higher, (1, 6), (3, 3), lynx: :product),
  },
  Case {
    name: "the-last-word",
    title: "The last word",
    lesson: "There’s a lot to keep in mind, so take one player at a time. A deal goes if even one of "
      + "the three ears disagrees with it.",
    puzzle: dealt(:sum, :multiple, :hare_no_higher, (1, 7), (1, 6), lynx: :lower),
  },
]

pub fn position_of(name: Str) -> Size? { all.find_where(case => case.name == name) }

pub fn after(name: Str) -> Case? { all.get((try position_of(name)) + 1) }

fn dealt(
  hare: Fact,
  fox: Fact,
  pairing: Pairing,
  cards: (Card, Card),
  truth: (Card, Card),
  lynx: Fact? = none,
) -> Puzzle {
  setup = Setup {
    deck: Deck { lowest: cards.0, highest: cards.1, pairing },
    briefing: Briefing { hare, fox, lynx },
  }

  Puzzle.play_out(setup, Deal { hare: truth.0, fox: truth.1 }) else panic("a case has no solution")
}
