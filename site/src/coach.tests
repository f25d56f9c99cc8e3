import test_tabs { css, open_tab }
import ./playing {
  cell, cells_that_are, click_cells, finish_first_round, finish_first_round_with_lynx,
  play_to_the_end, solve_first_case,
}

with test_tabs

test "a guided case says what a twitch and a still ear each reveal" {
  tab = open_tab("/")
  expect tab.texts(css(".reading")) == [
    "Hare is certain, so just one deal on the grid fits her sum. "
      + "Cross out every deal that shares its sum with another.",
    "Fox is in doubt, so two or more deals on the grid fit his higher card. "
      + "Cross out every deal that has its higher card to itself.",
  ]
}

test "the first case with Lynx reads her ear too" {
  tab = open_tab("/?case=three-at-the-table")
  expect tab.count(css(".reading")) == 3
  expect tab.texts(css(".reading.lynx")) == [
    "Lynx is in doubt, so two or more deals on the grid fit her gap. "
      + "Cross out every deal that has its gap to itself.",
  ]
}

test "seeing as a player groups the deals that look alike to them" {
  tab = open_tab("/")
  tab.click("See as Hare")
  expect tab.texts(css(".seen")) == ["2", "3", "4", "4", "5", "6"]
  expect tab.texts(css(".seen.lone")) == ["2", "3", "5", "6"]
  expect tab.texts(css(".lone h4")) == ["Alone, so her ear would twitch"]
  expect tab.texts(css(".shared h4")) == ["Alike, so her ear would be still"]
  expect tab.texts(css(".lone .deal")) == ["1 & 1", "1 & 2", "2 & 3", "3 & 3"]
  expect tab.texts(css(".shared .deal")) == ["1 & 3", "2 & 2"]

  tab.click("See as Fox")
  expect tab.texts(css(".shared .heard")) == ["2", "3"]
  expect tab.texts(css(".shared .deal")) == ["1 & 2", "2 & 2", "1 & 3", "2 & 3", "3 & 3"]
  tab.click("See as Fox")
  expect tab.count(css(".seen")) == 0 and tab.count(css(".deal")) == 0
}

test "the groups change when a round ends, and not when a deal is crossed out" {
  tab = open_tab("/")
  tab.click("See as Fox")
  click_cells(tab, ["2 & 2"])
  expect tab.texts(css(".lone .deal")) == ["1 & 1"] and tab.texts(css(".deal.crossed")) == ["2 & 2"]
  click_cells(tab, ["2 & 2"])
  finish_first_round(tab)
  expect tab.texts(css(".lone .deal")) == ["1 & 2"]
}

test "an explanation shows why stillness rules a deal out, and goes once it's acted on" {
  tab = open_tab("/")
  tab.click("Explain a deal")
  expect cells_that_are(tab, "nudged") == ["1 & 1"]
  expect tab.texts(css(".nudge")) == [
    "Suppose it’s 1 & 1. Fox would hear “higher card 1”, which fits no other deal, so his ear would "
      + "twitch. But it’s still, so cross it out.",
  ]
  click_cells(tab, ["1 & 1"])
  expect tab.count(css(".nudge")) == 0 and tab.count(css(".nudged")) == 0
}

test "an explanation warns that a deal in pencil still counts" {
  tab = open_tab("/")
  click_cells(tab, ["1 & 1", "1 & 3"])
  tab.click("Explain a deal")
  expect tab.texts(css(".nudge")) == [
    "Suppose it’s 2 & 2. Hare would hear “sum 4”, which also fits 1 & 3, so her ear would be still. "
      + "But it twitches, so cross it out. "
      + "(A deal that you’ve just crossed out still counts until the round is over.)",
  ]
}

test "an explanation defends a deal that was wrongly crossed out, and says when all is well" {
  tab = open_tab("/")
  click_cells(tab, ["3 & 3"])
  tab.click("Explain a deal")
  expect tab.texts(css(".nudge")) == [
    "Suppose it’s 3 & 3. Hare would hear “sum 6”, which fits no other deal, so her ear would twitch. "
      + "Fox would hear “higher card 3”, which also fits 1 & 3 and 2 & 3, so his ear would be still. "
      + "That’s just what you see, so bring it back.",
  ]
  click_cells(tab, ["3 & 3", "1 & 1", "1 & 3", "2 & 2"])
  tab.click("Explain a deal")
  expect tab.is_visible("Your crosses are all in the right places. Finish the round.")
  tab.click("Next round")
  expect tab.count(css(".nudge")) == 0
}

test "an explanation shows its own deal on the table, whatever was pointed at" {
  tab = open_tab("/")
  tab.focus(cell("2 & 3"))
  tab.press("e")
  expect tab.texts(css(".playing-card text")) == ["1?", "1?"]
}

test "an explanation counts the lookalikes when there are too many to name" {
  tab = open_tab("/?case=word-gets-round")
  click_cells(tab, ["1 & 4"])
  tab.click("Explain a deal")
  expect tab.has_text(css(".nudge"), "“lower card 1”, which also fits 3 other deals, so his")
}

test "the hints show a deal that only Lynx's ear rules out" {
  tab = open_tab("/?case=three-at-the-table")
  finish_first_round_with_lynx(tab)
  click_cells(tab, ["2 & 4", "3 & 3"])
  tab.click("Turn the cards over")
  expect tab.texts(css(".verdict")) == ["Not yet. 1 more deal has to go."]

  tab.click("Explain a deal")
  expect tab.texts(css(".nudge")) == [
    "Suppose it’s 1 & 3. Lynx would hear “gap 2”, which also fits 2 & 4, so her ear would be still. "
      + "But it twitches, so cross it out. "
      + "(A deal that you’ve just crossed out still counts until the round is over.)",
  ]

  tab.click("See as Lynx")
  expect tab.texts(css(".lone .deal")) == ["3 & 3", "2 & 3"]
  expect tab.texts(css(".shared .deal")) == ["1 & 3", "2 & 4"]
  expect tab.texts(css(".shared h4")) == ["Alike, so her ear would be still"]

  tab.reload()
  expect cells_that_are(tab, "crossed") == ["2 & 4", "3 & 3"]
  click_cells(tab, ["1 & 3"])
  tab.click("Turn the cards over")
  expect tab.texts(css(".awards .won")) == ["Solved"]
}

test "an explanation names the first ear that disagrees, and all three to bring a deal back" {
  tab = open_tab("/?case=three-at-the-table")
  click_cells(tab, ["1 & 1", "1 & 2"])
  tab.click("Explain a deal")

  // Lynx's ear disagrees with 1 & 4 too.
  expect tab.has_text(css(".nudge"), "Suppose it’s 1 & 4. Fox would hear “product 4”")
  click_cells(tab, ["2 & 4"])
  tab.click("Explain a deal")
  expect tab.texts(css(".nudge")) == [
    "Suppose it’s 2 & 4. Hare would hear “sum 6”, which also fits 3 & 3, so her ear would be still. "
      + "Fox would hear “product 8”, which fits no other deal, so his ear would twitch. "
      + "Lynx would hear “gap 2”, which also fits 1 & 3, so her ear would be still. "
      + "That’s just what you see, so bring it back.",
  ]
}

test "a later case explains an ear only when it's asked to" {
  tab = open_tab("/?case=word-gets-round")
  expect tab.count(css(".reading")) == 0
  tab.click("See as Fox")
  expect tab.has_text(css(".reading"), "Fox is in doubt")
}

test "each kind of hint costs the star for taking none" {
  for hint in ["See as Hare", "See as Fox", "Explain a deal"] {
    tab = open_tab("/?case=the-tell", browser: hint)
    tab.click(hint)
    solve_first_case(tab)
    expect tab.texts(css(".awards .won")) == ["Solved", "No slips"]
  }
}

test "L sees as Lynx, and costs that star too" {
  tab = open_tab("/?case=three-at-the-table")
  tab.press("l")
  expect tab.attribute("See as Lynx", "aria-pressed") == "true" and tab.count(css(".seen")) == 10
  finish_first_round_with_lynx(tab)
  click_cells(tab, ["1 & 3", "2 & 4", "3 & 3"])
  tab.click("Turn the cards over")
  expect tab.texts(css(".awards .won")) == ["Solved", "No slips"]
}

test "without Lynx, her hint isn't offered, and L does nothing and costs no star" {
  tab = open_tab("/?case=sum.product.hare_no_higher.1.9.8")
  expect tab.has_text(css(".brief h2"), "The long silence")
  before = tab.screen()
  tab.press("l")
  expect tab.screen() == before and not before.contains("Lynx") and tab.count(css(".lynx")) == 0
  play_to_the_end(tab, "the-long-silence")
  expect tab.texts(css(".awards .won")) == ["Solved", "No slips", "No hints"]
}
