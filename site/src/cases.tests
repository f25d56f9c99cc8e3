import ./helpers { initials }
import ./playing { puzzle_named }

// Writes each round as whose ears twitch, and then how many deals that rules out.
fn summary(puzzle: Puzzle) -> Text {
  puzzle.rounds
    .map(round => "{initials(round.ears)}{round.before.size - round.after.size}")
    .join(" ")
}

// These answers come from a separate program, which shares no code with the page.
test "each case plays out as it was designed to" {
  expect all.map(case => summary(case.puzzle)) == [
    "H-3 HF2",
    "--5 HF4",
    "--4 --1 H-4",
    "-F6 HF8",
    "--4 --1 H-6",
    "--16 --4",
    "--4 --1 --1 -F8",
    "--5 --1 --1 H-2",
    "--5 --3 --2 --2 --2",
    "--7 --3 --3 --3 --1 -F18",
    "--18 --3 --2 --2 H-19",
    "--27 --3 --1 --1 --1 --1 --1 --1 -F8",
    "-F-6 HFL3",
    "--L10 --L3 --L3 -FL4",
    "---12 ---5 ---3 ---3 H--2 H-L2",
  ]
}

test "the last rounds of the cases with Lynx rule out the deals that they should" {
  (knows, last_word) = (puzzle_named("lynx-knows").rounds, puzzle_named("the-last-word").rounds)
  expect knows[3].before.filter(deal => knows[3].rules_out(deal)).map(deal => deal.label())
    == ["3 & 5", "3 & 6", "4 & 4", "4 & 5"]
  expect last_word[4].after.map(deal => deal.label()) == ["1 & 6", "2 & 4", "2 & 6"]
}

test "each case has a name of its own" {
  for at, case in all { expect position_of(case.name) == at }
}
