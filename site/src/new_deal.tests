import test_tabs { css, open_tab, role }
import ./playing { cells_that_are, play_to_the_end }

with test_tabs

test "a chance deal has the length that was asked for, and its address brings it back" {
  tab = open_tab("/")
  tab.click("New deal")
  tab.click("Long 5 rounds or more")
  expect tab.is_visible("A fresh deal") and not tab.is_visible(role(:dialog))
  expect tab.count(css(".rounds li")) >= 5

  friend = open_tab(tab.address(), browser: "friend")
  expect friend.texts(css(".pad")) == tab.texts(css(".pad"))
  expect friend.texts(css(".seat")) == tab.texts(css(".seat"))
}

test "a table of your own lists its puzzles, which can be played for stars" {
  tab = open_tab("/")
  tab.click("New deal")
  tab.type(css(".choices label:nth-child(1) select"), "sum")
  tab.type("Highest card", "9")
  tab.type("House rule", "Hare’s card is never the higher")
  expect tab.is_visible("This table hides 8 puzzles.")
  expect tab.texts(css("dialog li a > span:first-child"))
    == [3, 3, 4, 5, 6, 7, 8, 9].map(count => "{count} rounds")

  tab.click(css("dialog li:first-child a"))
  expect tab.texts(css(".told b")) == ["sum", "product"]
  case = links.case_named("sum.product.hare_no_higher.1.9.1") else panic("there's no such puzzle")
  play_to_the_end(tab, case.puzzle)
  expect cells_that_are(tab, "found") == ["1 & 4"]
  tab.click("Deal another")
  expect tab.count(css("dialog li:first-child .won")) == 3 and tab.count(css("dialog .won")) == 3
}

test "a table that can't work says why" {
  tab = open_tab("/")
  tab.click("New deal")
  tab.type(css(".choices label:nth-child(1) select"), "product")
  expect tab.has_text(css("dialog .found"), "Tell them different facts")
  tab.type(css(".choices label:nth-child(1) select"), "sum")
  tab.type("Lowest card", "2")
  expect tab.has_text(css("dialog .found"), "never leave you with just one deal")
  expect tab.count(css("dialog a")) == 0
}

test "a chance deal is never one that has been begun, and the page says when none is left" {
  set_time_limit(180s)
  var records = List<Text>()
  _ = dealer.surprise(:long, 0, puzzle => {
    records.push(`"` + links.name_of(puzzle) + `": {}`)
    false
  })

  tab = open_tab("/")
  tab.store(:local, "twitching-ear", `{"records": {` + records.join(", ") + "}}")
  tab.reload()
  tab.click("New deal")
  tab.click("Long 5 rounds or more")
  expect tab.is_visible("There are no new long puzzles left to deal you. Well done!")
}
