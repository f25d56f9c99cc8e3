import ./cases
import ./helpers { deal, small_puzzle }

test "the piles are in order, and each has the deals that share its number" {
  expect piles(:gap, [deal(1, 3), deal(2, 2), deal(4, 2), deal(1, 9)]) == [
    Pile { number: 0, deals: [deal(2, 2)] },
    Pile { number: 2, deals: [deal(1, 3), deal(4, 2)] },
    Pile { number: 8, deals: [deal(1, 9)] },
  ]
  expect piles(:gap, []).is_empty()
}

test "a deal that's only crossed out in pencil is still a rival" {
  var attempt = Attempt(small_puzzle())
  attempt.mark([deal(1, 1), deal(1, 3), deal(2, 2)], true)
  expect rivals(attempt, :fox, deal(2, 3)) == [deal(1, 3), deal(3, 3)]
  expect attempt.check() == :right
  expect rivals(attempt, :fox, deal(2, 3)) == [deal(3, 3)]
}

test "a nudge takes back a wrong cross first, and names the player who gives a deal away" {
  var attempt = Attempt(small_puzzle())
  expect nudge(attempt) == :cross_out(deal(1, 1), witness: :fox)
  attempt.mark([deal(1, 1), deal(3, 3)], true)
  expect nudge(attempt) == :bring_back(deal(3, 3))
  attempt.mark([deal(3, 3)], false)
  expect nudge(attempt) == :cross_out(deal(1, 3), witness: :hare)
}

test "following the nudges solves every case, whatever was crossed out before" (
  scribbles: List<Deal>,
) {
  for case in cases.all {
    var attempt = Attempt(case.puzzle)
    attempt.mark(scribbles, true)
    while not attempt.is_solved() {
      match nudge(attempt) {
        :cross_out(next, _) => attempt.mark([next], true)
        :bring_back(next) => attempt.mark([next], false)
        :go_on => expect attempt.check() == :right
      }
    }
  }
}
