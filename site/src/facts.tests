test "each fact gives the number that its meaning describes" {
  expect Fact.all.map(fact => fact.of(Deal { hare: 6, fox: 8 })) == [14, 48, 2, 8, 6, 8, 20, 2, 24]
  expect Fact.all.map(fact => fact.of(Deal { hare: 9, fox: 4 })) == [13, 36, 5, 9, 4, 6, 22, 4, 36]
}

test "the common multiple is the least that both cards divide" (hare: Card, fox: Card) {
  var least = 1
  while least % hare != 0 or least % fox != 0 { least += 1 }
  expect Fact.multiple.of(Deal { hare, fox }) == least
}
