import ./helpers { deal }

const left = [
  Deal { hare: 1, fox: 4 },
  Deal { hare: 1, fox: 8 },
  Deal { hare: 3, fox: 3 },
  Deal { hare: 3, fox: 9 },
]

test "the arrows skip the gaps, and stop at the edges" {
  expect after_key("ArrowRight", deal(1, 8), left) == deal(3, 3)
  expect after_key("ArrowLeft", deal(1, 4), left) == deal(1, 4)
  expect after_key("ArrowDown", deal(1, 8), left) == deal(3, 9)
  expect after_key("ArrowUp", deal(3, 3), left) == deal(1, 4)
  expect after_key("ArrowUp", deal(1, 8), left) == deal(1, 8)
  expect after_key("End", deal(1, 4), left) == deal(3, 9)
  expect after_key("x", deal(1, 4), left) is none
}
