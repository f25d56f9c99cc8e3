fn labels(pairing: Pairing) -> List<Text> {
  Deck { lowest: 2, highest: 4, pairing }.deals().map(deal => deal.label())
}

test "each pairing allows its own part of the grid" {
  expect labels(:hare_lower) == ["2 & 3", "2 & 4", "3 & 4"]
  expect labels(:hare_no_higher) == ["2 & 2", "2 & 3", "2 & 4", "3 & 3", "3 & 4", "4 & 4"]
  expect labels(:different) == ["2 & 3", "2 & 4", "3 & 2", "3 & 4", "4 & 2", "4 & 3"]
  expect labels(:anything).size == 9
}
