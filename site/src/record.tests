import ./helpers { deal, small_puzzle }

type Move = toggle(Deal) | invert | solve_round | check | hint

test "an attempt is resumed just as it was left" (moves: List<Move>) {
  var attempt = Attempt(small_puzzle()), record = Record {}
  for move in moves {
    match move {
      :toggle(picked) => attempt.mark([picked], not attempt.crossed.has(picked))
      :invert => attempt.invert()
      :solve_round =>
        attempt.set_crosses(attempt.round().before.filter(it => attempt.round().rules_out(it)))
      :check => _ = attempt.check()
      :hint => attempt.note_hint()
    }

    record.update(attempt)
    expect record.resume(small_puzzle()) == attempt
  }
}

test "a record that doesn't fit its puzzle starts it over, with the crosses that do fit" {
  attempt = Record { rounds_done: 3, crossed: [deal(9, 9), deal(1, 1)] }.resume(small_puzzle())
  expect attempt.rounds_done == 0 and attempt.crossed == [deal(1, 1)]
}
