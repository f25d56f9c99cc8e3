import test_tabs { css, open_tab, role }
import ./playing { cells_that_are, choice, play_to_the_end, store_records }
import ./record { Record }

with test_tabs

const lynx_switch = "Lynx joins the table"

test "a chance deal has the length that was asked for, and its address brings it back" {
  tab = open_tab("/")
  tab.click("New deal")
  tab.click("Long 5 rounds or more")
  expect tab.is_visible("A fresh deal") and not tab.is_visible(role(:dialog))
  expect tab.count(css(".rounds li")) >= 5

  friend = open_tab(tab.address(), browser: "friend")
  expect friend.texts(css(".pad")) == tab.texts(css(".pad"))
  expect friend.texts(css(".seat")) == tab.texts(css(".seat"))
}

test "a table of your own lists its puzzles, which can be played for stars" {
  tab = open_tab("/")
  tab.click("New deal")
  tab.type(choice(1), "sum")
  tab.type("Highest card", "9")
  tab.type("House rule", "Hare’s card is never the higher")
  expect tab.is_visible("This table hides 8 puzzles.")
  expect tab.texts(css("dialog li a small"))
    == [3, 3, 4, 5, 6, 7, 8, 9].map(count => "{count} rounds")

  tab.click(css("dialog li:first-child a"))
  expect tab.texts(css(".told b")) == ["sum", "product"]
  play_to_the_end(tab, "sum.product.hare_no_higher.1.9.1")
  expect cells_that_are(tab, "found") == ["1 & 4"]
  tab.click("Deal another")
  expect tab.count(css("dialog li:first-child .won")) == 3 and tab.count(css("dialog .won")) == 3
}

test "a table that can't work says why" {
  tab = open_tab("/")
  tab.click("New deal")
  tab.type(choice(1), "product")
  expect tab.has_text(css("dialog .found"), "Tell them different facts")
  tab.type(choice(1), "sum")
  tab.type("Lowest card", "2")
  expect tab.has_text(css("dialog .found"), "never leave you with just one deal")
  expect tab.count(css("dialog a")) == 0
}

test "a chance deal is never one that has been begun, and the page says when none is left" {
  set_time_limit(180s)
  var names = List<Text>()
  _ = chance.surprise(:long, false, 0, listing => {
    names.push(links.name_of(listing))
    false
  })

  tab = open_tab("/")
  store_records(tab, names, Record {})
  tab.reload()
  tab.click("New deal")
  tab.click("Long 5 rounds or more")
  expect tab.is_visible("There are no new long puzzles left to deal you. Well done!")

  // There are still some with Lynx.
  tab.click(lynx_switch)
  expect not tab.has_text(role(:dialog), "Well done!")
  tab.click("Long 5 rounds or more")
  expect tab.is_visible("A fresh deal")
}

// The cases with five rounds or more and no Lynx, with Hare's and Fox's facts swapped.
const long_cases_reseated: List<Text> = [
  "sum.last_digit.hare_no_higher.2.6.9", "score.product.anything.1.6.5",
  "sum.multiple.hare_no_higher.1.9.6", "product.sum.hare_no_higher.1.9.8",
]

test "chance has 39 long deals for two, none of them a case or an earlier one in other seats" {
  set_time_limit(300s)
  tab = open_tab("/")
  var dealt = List<Text>()
  for count in 0..39 {
    if count == 20 { tab.reload() }
    tab.click("New deal")
    tab.click("Long 5 rounds or more")
    name = copy tab.address().cut('=').1 else panic("the address names no puzzle")
    parts = name.split('.').list()
    swapped = ([parts[1], parts[0]] + parts[2..]).join(".")
    expect tab.is_visible("A fresh deal") and not long_cases_reseated.has(name)
    expect not dealt.has(name) and not dealt.has(swapped)
    dealt.push(name)
    tab.press_in(css(".cell[tabindex='0']"), "space")
  }

  tab.click("New deal")
  tab.click("Long 5 rounds or more")
  expect tab.is_visible("There are no new long puzzles left to deal you. Well done!")
}

test "a case in other seats is a fresh deal, with its own place and stars" {
  set_time_limit(120s)
  name = "product.sum.hare_no_higher.1.9.8"
  tab = open_tab("/?case={name}")
  expect tab.is_visible("A fresh deal") and tab.is_visible("Round 1 of 9")
  play_to_the_end(tab, name)
  expect cells_that_are(tab, "found") == ["2 & 8"] and tab.count(css(".awards .won")) == 3
  tab.click("Cases")
  expect tab.count(css(".tile")) == 15 and tab.count(css(".tile .won, .tile .line")) == 0
}

test "the switch starts off, and decides whether a chance deal has Lynx" {
  tab = open_tab("/")
  tab.click("New deal")
  expect not tab.is_checked(lynx_switch) and tab.count(css(".choices select")) == 5
  tab.click(lynx_switch)
  tab.click("Long 5 rounds or more")
  expect tab.is_visible("A fresh deal") and tab.count(css(".seat")) == 3
  expect tab.count(css(".rounds li")) >= 5

  tab.click("New deal")
  tab.click(lynx_switch)
  tab.click("Short 2 rounds")
  expect tab.count(css(".seat")) == 2 and tab.count(css(".rounds li")) == 2
}

test "switching Lynx on gives her the sum, and brings the highest card down to 7" {
  tab = open_tab("/")
  tab.click("New deal")
  tab.click(lynx_switch)
  expect List.filled_by(6, at => tab.value(choice(at + 1)))
    == ["gap", "product", "sum", "1", "7", "hare_lower"]
  expect tab.texts(css(".choices label:nth-child(5) option")) == ["4", "5", "6", "7"]
  expect tab.is_visible("This table hides 6 puzzles.")
  expect tab.texts(css("dialog li a small")) == [2, 2, 2, 2, 2, 3].map(count => "{count} rounds")
  expect tab.attribute(css("dialog li:last-child a"), "href")
    == "?case=gap.product.sum.hare_lower.1.7.6"

  for (before, after) in [("9", "7"), ("5", "5")] {
    tab.click(lynx_switch)
    tab.type("Highest card", before)
    tab.click(lynx_switch)
    expect tab.value("Highest card") == after
  }
}

test "a table with Lynx that can't work says why, and lists nothing" {
  tab = open_tab("/")
  tab.click("New deal")
  tab.click(lynx_switch)
  for facts in [["gap", "gap", "sum"], ["gap", "sum", "sum"], ["sum", "product", "sum"]] {
    for at, fact in facts { tab.type(choice(at + 1), fact) }
    expect tab.has_text(css("dialog .found"), "Two of these facts match")
    expect tab.count(css("dialog a")) == 0
  }

  // Her fact doesn't matter while she's away.
  tab.click(lynx_switch)
  expect not tab.has_text(css("dialog .found"), "different facts")
  tab.click(lynx_switch)

  // The ears do single out 2 & 2 and 3 & 3 here.
  tab.type(choice(3), "gap")
  tab.type("Highest card", "4")
  tab.type("House rule", "Any two cards, even a pair")
  expect tab.texts(css("dialog .found")) == [
    "At this table, no deal is singled out with all three ears counting. Try another deck or rule.",
  ]
  expect tab.count(css("dialog a")) == 0
}

test "the table that's set outlasts the dialog, but not a reload" {
  tab = open_tab("/")
  tab.click("New deal")
  tab.click(lynx_switch)
  tab.click(lynx_switch)
  tab.click("Close")
  tab.click("New deal")
  expect tab.value("Highest card") == "7"

  tab.click(lynx_switch)
  tab.reload()
  tab.click("New deal")
  expect not tab.is_checked(lynx_switch) and tab.is_visible("This table hides 9 puzzles.")
  expect List.filled_by(5, at => tab.value(choice(at + 1)))
    == ["gap", "product", "1", "8", "hare_lower"]
}
