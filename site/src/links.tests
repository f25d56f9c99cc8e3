test "every puzzle's name leads back to it" (setup: Setup) {
  for puzzle in dealer.puzzles(setup) {
    case = case_named(name_of(puzzle)) else panic("the name leads nowhere")
    expect case.puzzle == puzzle and case.name == name_of(puzzle)
  }
}

test "a puzzle has one name, however the link spells it" {
  expect case_named("sum.product.hare_no_higher.1.9.8")?.name == "the-long-silence"
  expect case_named("sum.product.hare_no_higher.01.9.+7")?.name
    == "sum.product.hare_no_higher.1.9.7"
}

test "a name that's been damaged leads nowhere" {
  for name in [
    "",
    "sum.product.hare_no_higher.1.9",
    "sum.product.hare_no_higher.1.9.0",
    "sum.product.hare_no_higher.1.9.9",
    "sum.product.hare_no_higher.1.9.-9223372036854775808",
    "sum.product.hare_no_higher.1.99.1",
    "sum.product.hare_no_higher.9.1.1",
    "sum.product.hare_no_higher.4.4.1",
    "sum.sum.hare_no_higher.1.9.1",
    "sum.color.anything.1.9.1",
  ] {
    expect case_named(name) is none
  }
}
