import test_tabs { css, open_tab }
import ./playing { cells_that_are, choice, lynx_switch, play_to_the_end }

with test_tabs

test "a table of your own lists its puzzles, which can be played for stars" {
  tab = open_tab("/")
  tab.click("New deal")
  tab.type(choice(1), "sum")
  tab.type("Highest card", "9")
  tab.type("House rule", "Hare’s card is never the higher")
  expect tab.is_visible("This table hides 8 puzzles.")
  expect tab.texts(css("dialog li a small"))
    == [3, 3, 4, 5, 6, 7, 8, 9].map(count => "{count} rounds")

  tab.click(css("dialog li:first-child a"))
  expect tab.texts(css(".told b")) == ["sum", "product"]
  play_to_the_end(tab, "sum.product.hare_no_higher.1.9.1")
  expect cells_that_are(tab, "found") == ["1 & 4"]
  tab.click("Deal another")
  expect tab.count(css("dialog li:first-child .won")) == 3 and tab.count(css("dialog .won")) == 3
}

test "a table that can't work says why" {
  tab = open_tab("/")
  tab.click("New deal")
  tab.type(choice(1), "product")
  expect tab.has_text(css("dialog .found"), "Tell them different facts")
  tab.type(choice(1), "sum")
  tab.type("Lowest card", "2")
  expect tab.has_text(css("dialog .found"), "never leave you with just one deal")
  expect tab.count(css("dialog a")) == 0
}

test "switching Lynx on gives her the sum, and brings the highest card down to 7" {
  tab = open_tab("/")
  tab.click("New deal")
  tab.click(lynx_switch)
  expect List.filled_by(6, at => tab.value(choice(at + 1)))
    == ["gap", "product", "sum", "1", "7", "hare_lower"]
  expect tab.texts(css(".choices label:nth-child(5) option")) == ["4", "5", "6", "7"]
  expect tab.is_visible("This table hides 6 puzzles.")
  expect tab.texts(css("dialog li a small")) == [2, 2, 2, 2, 2, 3].map(count => "{count} rounds")
  expect tab.attribute(css("dialog li:last-child a"), "href")
    == "?case=gap.product.sum.hare_lower.1.7.6"

  for (before, after) in [("9", "7"), ("5", "5")] {
    tab.click(lynx_switch)
    tab.type("Highest card", before)
    tab.click(lynx_switch)
    expect tab.value("Highest card") == after
  }
}

test "a table with Lynx that can't work says why, and lists nothing" {
  tab = open_tab("/")
  tab.click("New deal")
  tab.click(lynx_switch)
  for facts in [["gap", "gap", "sum"], ["gap", "sum", "sum"], ["sum", "product", "sum"]] {
    for at, fact in facts { tab.type(choice(at + 1), fact) }
    expect tab.has_text(css("dialog .found"), "Two of these facts match")
    expect tab.count(css("dialog a")) == 0
  }

  // Her fact doesn't matter while she's away.
  tab.click(lynx_switch)
  expect not tab.has_text(css("dialog .found"), "different facts")
  tab.click(lynx_switch)

  // The ears do single out 2 & 2 and 3 & 3 here.
  tab.type(choice(3), "gap")
  tab.type("Highest card", "4")
  tab.type("House rule", "Any two cards, even a pair")
  expect tab.texts(css("dialog .found")) == [
    "At this table, no deal is singled out with all three ears counting. Try another deck or rule.",
  ]
  expect tab.count(css("dialog a")) == 0
}

test "the table that's set outlasts the dialog, but not a reload" {
  tab = open_tab("/")
  tab.click("New deal")
  tab.click(lynx_switch)
  tab.click(lynx_switch)
  tab.click("Close")
  tab.click("New deal")
  expect tab.value("Highest card") == "7"

  tab.click(lynx_switch)
  tab.reload()
  tab.click("New deal")
  expect not tab.is_checked(lynx_switch) and tab.is_visible("This table hides 9 puzzles.")
  expect List.filled_by(5, at => tab.value(choice(at + 1)))
    == ["gap", "product", "1", "8", "hare_lower"]
}
