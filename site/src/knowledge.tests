import ./deals { Deck }

// The deals are 1 & 1, 1 & 2, 1 & 3, 2 & 2, 2 & 3 and 3 & 3. Their sums are 2, 3, 4, 4, 5 and 6,
// and their higher cards are 1, 2, 3, 2, 3 and 3.
const six_deals = Deck { lowest: 1, highest: 3, pairing: :hare_no_higher }.deals()
const briefing = Briefing { hare: :sum, fox: :higher }

fn left_after(hare: Bool, fox: Bool) -> List<Text> {
  briefing.survivors(six_deals, Ears { hare, fox }).map(deal => deal.label())
}

test "each pair of ears leaves the deals that would have caused it" {
  expect left_after(true, true) == ["1 & 1"]
  expect left_after(true, false) == ["1 & 2", "2 & 3", "3 & 3"]
  expect left_after(false, false) == ["1 & 3", "2 & 2"]
  expect left_after(false, true).is_empty()
}

test "a deal that has gone no longer keeps a player in doubt" {
  deal = Deal { hare: 1, fox: 3 }
  expect not briefing.ears(deal, six_deals).hare
  expect briefing.ears(deal, six_deals.filter(other => other != Deal { hare: 2, fox: 2 })).hare
}

// The gaps are 0, 1, 2, 0, 1 and 0, so only 1 & 3 makes Lynx certain.
test "with Lynx, a deal survives only if it fits all three ears" {
  trio = Briefing { hare: :sum, fox: :higher, lynx: :gap }
  for (lynx, left) in [(true, Deal { hare: 1, fox: 3 }), (false, Deal { hare: 2, fox: 2 })] {
    expect trio.survivors(six_deals, Ears { hare: false, fox: false, lynx }) == [left]
  }
}
