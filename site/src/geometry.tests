import ./deals { Pairing }

test "each deal's cell is in the row and the column of its cards" (
  lowest: Card,
  highest: Card,
  pairing: Pairing,
) {
  deck = Deck { lowest, highest, pairing }
  layout = Layout(deck)
  for deal in deck.deals() {
    row = layout.rows.find(deal.hare) else panic("the card has no row")
    column = layout.columns.find(deal.fox) else panic("the card has no column")
    expect layout.point_in(deal, middle) == Point { x: F64(column) + 0.5, y: F64(row) + 0.5 }
  }
}
