import test_tabs { css, open_tab }
import ./playing { cells_that_are, click_cells, play_to_the_end, solve_first_case }

with test_tabs

test "the ending names the deal, and tells how it looked from each seat" {
  tab = open_tab("/")
  solve_first_case(tab)
  expect tab.is_focused(css("h3", text: "It was 1 & 2!"))
  expect tab.texts(css(".awards .won")) == ["Solved", "No slips", "No hints"]
  expect tab.texts(css(".story-of p")) == [
    "Hare heard “sum 3”, which fitted no other deal. She knew from the start.",
    "Fox heard “higher card 2”, which fitted 1 other deal. He knew by round 2.",
  ]
  expect tab.texts(css(".story-of li")) == ["2 & 2 round 1"]
  tab.click("Next case")
  expect tab.has_text(css(".brief h2"), "Two quiet ears") and tab.is_visible("Round 1 of 2")
}

test "the classic riddle can be played to its end" {
  tab = open_tab("/?case=the-long-silence")
  play_to_the_end(tab, "the-long-silence")
  expect cells_that_are(tab, "found") == ["2 & 8"]
  expect tab.texts(css(".story-of p")) == [
    "Hare heard “sum 10”, which fitted 4 other deals. She knew only when you did.",
    "Fox heard “product 16”, which fitted 1 other deal. He knew by round 9.",
  ]
  expect tab.texts(css(".story-of.hare li"))
    == ["3 & 7 round 1", "5 & 5 round 1", "1 & 9 round 9", "4 & 6 round 9"]
  expect tab.texts(css(".story-of.fox li")) == ["4 & 4 round 8"]
  tab.click("Next case")
  expect tab.has_text(css(".brief h2"), "Three at the table")
}

test "Lynx has her story too, and her three cases lead on to a new deal" {
  set_time_limit(120s)
  tab = open_tab("/?case=three-at-the-table")
  play_to_the_end(tab, "three-at-the-table")
  expect tab.texts(css(".story-of p")) == [
    "Hare heard “sum 5”, which fitted 1 other deal. She knew by round 2.",
    "Fox heard “product 6”, which fitted no other deal. He knew from the start.",
    "Lynx heard “gap 1”, which fitted 2 other deals. She knew by round 2.",
  ]
  expect tab.texts(css(".story-of.lynx li")) == ["1 & 2 round 1", "3 & 4 round 1"]

  tab.click("Next case")
  play_to_the_end(tab, "lynx-knows")
  expect tab.texts(css(".story-of p")) == [
    "Hare heard “lower card 3”, which fitted 3 other deals. She knew only when you did.",
    "Fox heard “sum 6”, which fitted 2 other deals. He knew by round 4.",
    "Lynx heard “product 9”, which fitted no other deal. She knew from the start.",
  ]

  tab.click("Next case")
  play_to_the_end(tab, "the-last-word")
  expect tab.is_visible("It was 1 & 6!") and tab.is_visible("Deal another")
}

test "a double click on Next round isn't a slip" {
  tab = open_tab("/?case=word-gets-round")
  click_cells(tab, ["1 & 2", "1 & 3", "3 & 5", "4 & 5"])
  tab.double_click("Next round")
  expect tab.is_visible("Round 2 of 3")
  click_cells(tab, ["3 & 4"])
  tab.click("Next round")
  click_cells(tab, ["2 & 5"])
  tab.click("Invert")
  tab.click("Turn the cards over")
  expect tab.texts(css(".awards .won")) == ["Solved", "No slips", "No hints"]
}

test "playing again starts afresh, and a worse result doesn't take stars away" {
  tab = open_tab("/?case=the-tell")
  solve_first_case(tab)
  tab.click("Play again")
  tab.reload()
  expect cells_that_are(tab, "open").size == 6
  click_cells(tab, ["3 & 3"])
  tab.click("Next round")
  tab.click("Undo")
  solve_first_case(tab)
  expect tab.texts(css(".awards .won")) == ["Solved", "No hints"]
  tab.click("Cases")
  expect tab.count(css(".casebook .won")) == 3
}

test "a puzzle of one round goes straight to its ending, and its tile says so" {
  tab = open_tab("/?case=gap.product.hare_lower.1.8.1")
  expect tab.is_visible("Round 1 of 1")
  expect tab.texts(css(".tell")) == ["Hare’s ear twitches", "Fox’s ear is still"]
  expect tab.texts(css(".pad .primary")) == ["Turn the cards over"]

  click_cells(tab, ["1 & 8"])
  tab.click("Invert")
  tab.click("Turn the cards over")
  expect tab.texts(css(".story-of p")) == [
    "Hare heard “gap 7”, which fitted no other deal. She knew from the start.",
    "Fox heard “product 8”, which fitted 1 other deal. He knew only when you did.",
  ]

  tab.click("Deal another")
  expect tab.texts(css("dialog li:first-child :is(b, small, .line)"))
    == ["Puzzle 1", "1 round", "It was 1 & 8"]
}
