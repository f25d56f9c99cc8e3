import test_tabs { css, open_tab, role, wait }
import ./playing { cell, cells_that_are, click_cells, finish_first_round, solve_first_case }

with test_tabs

test "the grid has each deal, with the number that each player would hear" {
  tab = open_tab("/")
  expect cells_that_are(tab, "open") == ["1 & 1", "1 & 2", "1 & 3", "2 & 2", "2 & 3", "3 & 3"]
  expect tab.texts(css(".bead.hare")) == ["2", "3", "4", "4", "5", "6"]
  expect tab.texts(css(".bead.fox")) == ["1", "2", "3", "2", "3", "3"]
  expect tab.name_of(cell("2 & 3")) == "2 & 3: sum 5, higher card 3"
  expect tab.texts(css(".deck")) == ["Cards run from 1 to 3. Hare’s card is never the higher."]
}

test "with Lynx, each cell has her number too" {
  tab = open_tab("/?case=three-at-the-table")
  expect tab.texts(css(".bead.lynx")) == ["0", "1", "2", "3", "0", "1", "2", "0", "1", "0"]
  expect tab.name_of(cell("2 & 3")) == "2 & 3: sum 5, product 6, gap 1"
}

test "a click crosses a deal out, and another brings it back" {
  tab = open_tab("/")
  click_cells(tab, ["1 & 3", "2 & 3", "1 & 3"])
  expect cells_that_are(tab, "crossed") == ["2 & 3"]
  expect tab.attribute(cell("2 & 3"), "aria-pressed") == "true"
  expect tab.texts(css(".tally")) == ["1 of 6 crossed out"]
  tab.click("Invert")
  expect cells_that_are(tab, "open") == ["2 & 3"]
}

test "a wrong check says what kind of mistake there is, until a cross changes" {
  tab = open_tab("/")
  click_cells(tab, ["1 & 1"])
  tab.click("Next round")
  expect tab.texts(css(".verdict")) == ["Not yet. 2 more deals have to go."]
  click_cells(tab, ["1 & 2"])
  expect not tab.has_text(css(".verdict"), "Not yet")
  tab.click("Next round")
  expect tab.is_visible("Not yet. You’ve crossed out 1 deal that’s still possible, and missed 2.")
  click_cells(tab, ["1 & 3", "2 & 2", "3 & 3"])
  tab.click("Next round")
  expect tab.is_visible("Not yet. You’ve crossed out 2 deals that are still possible.")
  expect cells_that_are(tab, "gone").is_empty()
}

test "a finished round's deals are gone for good" {
  tab = open_tab("/")
  finish_first_round(tab)
  expect tab.is_visible("Right! 3 deals are left, and now both ears twitch.")
  expect tab.name_of(cell("1 & 3")) == "1 & 3: ruled out in round 1"
  tab.click("Invert")
  expect cells_that_are(tab, "gone") == ["1 & 1", "1 & 3", "2 & 2"]
  expect cells_that_are(tab, "crossed") == ["1 & 2", "2 & 3", "3 & 3"]
}

test "the true deal is the only cell left after the final round" {
  tab = open_tab("/")
  solve_first_case(tab)
  expect cells_that_are(tab, "found") == ["1 & 2"]
  expect tab.texts(css(".fell-in")) == ["1", "1", "1", "2", "2"]
}

test "the axes have just the cards that each player may hold, and light up under the pointer" {
  tab = open_tab("/?case=word-gets-round")
  expect tab.texts(css(".hare .axis-card")) == ["1", "2", "3", "4"]
  expect tab.texts(css(".fox .axis-card")) == ["2", "3", "4", "5"]
  tab.hover(cell("2 & 4"))
  expect tab.texts(css(".hare .lit")) == ["2"] and tab.texts(css(".fox .lit")) == ["4"]
}

test "each cell is in line with its two cards" {
  tab = open_tab("/?case=word-gets-round")
  tab.hover(cell("2 & 4"))
  box = tab.bounding_box(cell("2 & 4"))
  (row, column) = (tab.bounding_box(css(".hare .lit")), tab.bounding_box(css(".fox .lit")))
  expect box.y < row.y < box.y + box.height and box.x < column.x < box.x + box.width
}

test "the keyboard can read what the ears did in an earlier round" {
  tab = open_tab("/")
  finish_first_round(tab)
  tab.press_in("Explain a deal", "tab")
  wait(1s)
  expect tab.texts(role(:tooltip)) == ["Round 1: only Hare’s ear twitches"]
}

test "Tab reaches every tooltip, in each round and at the end" {
  tab = open_tab("/")
  for going in [["1 & 1", "1 & 3", "2 & 2"][..], ["2 & 3", "3 & 3"][..], []] {
    // This leaves something to undo and to redo, so that no button is disabled.
    for key in ["i", "i", "i", "ctrl+z"] { tab.press(key) }
    tab.hover(css("h1"))
    tab.focus("Cases")
    var tips = Set<Text>()
    for _ in 0..16 {
      tab.press("tab")
      wait(1s)
      for tip in tab.texts(role(:tooltip)) { tips.add(tip) }
    }

    expect tips.size == tab.count(css("[data-tip]"))
    click_cells(tab, going)
    tab.press("n")
  }

  expect tab.is_visible(css(".ending"))
}

test "the count and the words under the grid follow a case from a blank check to Play again" {
  tab = open_tab("/?case=the-tell")
  tab.click("Next round")
  expect tab.texts(css(".verdict"))
    == ["Cross out the deals that don’t fit these ears. There’s always at least one."]

  solve_first_case(tab)
  expect tab.texts(css(".awards .won")) == ["Solved", "No slips", "No hints"]
  expect tab.texts(css(".tally")) == ["One deal is left."]
  expect tab.texts(css(".verdict")) == ["Each number is the round that ruled a deal out."]

  tab.click("Play again")
  expect tab.texts(css(".tally")) == ["0 of 6 crossed out"] and tab.texts(css(".verdict")) == [""]
}
