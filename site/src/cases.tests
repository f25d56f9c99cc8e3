// Writes each round as whose ears twitch, and then how many deals that rules out.
fn summary(puzzle: Puzzle) -> Text {
  puzzle.rounds
    .map(round => {
      hare = if round.ears.hare { "H" } else { "-" }
      fox = if round.ears.fox { "F" } else { "-" }
      "{hare}{fox}{round.before.size - round.after.size}"
    })
    .join(" ")
}

// These answers come from a separate program, which shares no code with the page.
test "each case plays out as it was designed to" {
  expect all.map(case => summary(case.puzzle)) == [
    "H-3 HF2",
    "--5 HF4",
    "--4 --1 H-4",
    "-F6 HF8",
    "--4 --1 H-6",
    "--16 --4",
    "--4 --1 --1 -F8",
    "--5 --1 --1 H-2",
    "--5 --3 --2 --2 --2",
    "--7 --3 --3 --3 --1 -F18",
    "--18 --3 --2 --2 H-19",
    "--27 --3 --1 --1 --1 --1 --1 --1 -F8",
  ]
}

test "each case has a name of its own" {
  for at, case in all { expect position_of(case.name) == at }
}
