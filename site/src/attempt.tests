import ./helpers { deal, small_puzzle }

test "the right crosses finish each round, and earn three stars" {
  var attempt = Attempt(small_puzzle())
  attempt.mark([deal(1, 1), deal(1, 3), deal(2, 2)], true)
  expect attempt.check() == :right
  expect attempt.standing() == [deal(1, 2), deal(2, 3), deal(3, 3)] and attempt.stars() == 0

  attempt.mark([deal(1, 2)], true)
  attempt.invert()
  expect attempt.check() == :right
  expect attempt.standing() == [deal(1, 2)] and attempt.stars() == 3
}

test "a wrong check counts both kinds of mistake, and keeps the crosses" {
  var attempt = Attempt(small_puzzle())
  attempt.mark([deal(1, 1), deal(3, 3)], true)
  expect attempt.check() == :wrong(missed: 2, mistaken: 1)
  expect attempt.has_slipped and attempt.rounds_done == 0 and attempt.crossed.size == 2
}

test "a check with no crosses isn't a slip" {
  var attempt = Attempt(small_puzzle())
  expect attempt.check() == :blank and not attempt.has_slipped
}

test "a deal is crossed once however often it's marked, and never if it's out of play" {
  var attempt = Attempt(small_puzzle())
  attempt.mark([deal(1, 1), deal(1, 1), deal(3, 1), deal(9, 9)], true)
  attempt.mark([deal(1, 1)], true)
  expect attempt.crossed == [deal(1, 1)]
  attempt.mark([deal(1, 1)], false)
  expect attempt.crossed.is_empty()
}

test "a hint costs a star, unless the puzzle is already solved" (is_early: Bool) {
  var attempt = Attempt(small_puzzle())
  if is_early { attempt.note_hint() }
  while not attempt.is_solved() {
    attempt.set_crosses(attempt.missed())
    expect attempt.check() == :right
  }

  attempt.note_hint()
  expect attempt.stars() == (if is_early { 2 } else { 3 })
}
