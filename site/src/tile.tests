import test_tabs { BrowserTab, css, open_blank_tab, open_tab }
import ./model { Model }
import ./playing { cell, click_cells, labels, solve_first_case }
import ./cases

with test_tabs

// The tile with this number, in whichever list is open.
fn tile(number: Int) -> Text { "dialog li:nth-child({number}) > a" }

fn line_of(tab: BrowserTab, number: Int) -> Text? { tab.texts(css("{tile(number)} .line")).first() }

fn stars_of(tab: BrowserTab, number: Int) -> Int { tab.count(css("{tile(number)} .won")) }

fn marked(tab: BrowserTab) -> List<Text> { tab.texts(css("dialog a[aria-current] b")) }

// Opens Cases for just long enough to read one line.
fn case_line(tab: BrowserTab, number: Int) -> Text? {
  tab.click("Cases")
  line = line_of(tab, number)
  tab.click("Close")
  line
}

test "a solved case's tile names its deal, and one that was only looked at has no line" {
  tab = open_tab("/")
  solve_first_case(tab)
  tab.click("Cases")
  expect stars_of(tab, 1) == 3 and tab.texts(css("{tile(1)} small")) == ["6 deals, 2 rounds"]
  expect line_of(tab, 1) == "It was 1 & 2" and line_of(tab, 2) is none

  tab.click(css(tile(2)))
  tab.hover(cell("2 & 3"))
  tab.reload()
  expect case_line(tab, 2) is none and case_line(tab, 1) == "It was 1 & 2"
}

test "a cross, a hint or a finished round puts the round on the tile, through a reload" {
  tab = open_tab("/?case=word-gets-round")
  click_cells(tab, ["1 & 2"])
  expect case_line(tab, 3) == "Round 1 of 3"
  tab.click("Undo")
  expect case_line(tab, 3) is none
  tab.press("h")
  expect case_line(tab, 3) == "Round 1 of 3"

  tab.visit("/?case=lynx-knows")
  puzzle = cases.all[13].puzzle
  click_cells(tab, labels(Model(puzzle.setup, puzzle.truth).going(0)))
  tab.click("Next round")
  expect case_line(tab, 14) == "Round 2 of 4"
  tab.reload()
  expect case_line(tab, 3) == "Round 1 of 3" and case_line(tab, 14) == "Round 2 of 4"
}

test "a slip keeps the line when its cross has gone, and a blank check isn't one" {
  tab = open_tab("/")
  tab.click("Next round")
  expect case_line(tab, 1) is none
  click_cells(tab, ["1 & 2"])
  tab.click("Next round")
  tab.click("Undo")
  expect case_line(tab, 1) == "Round 1 of 2"
}

test "Cases follows another tab's play, and keeps its own mark" {
  (idle, busy) = (open_tab("/?case=two-quiet-ears"), open_tab("/?case=the-tell"))
  idle.click("Cases")
  expect line_of(idle, 1) is none
  solve_first_case(busy)
  expect line_of(idle, 1) == "It was 1 & 2" and marked(idle) == ["2. Two quiet ears"]
}

test "after Play again, a tile keeps its stars and no longer names the deal" {
  tab = open_tab("/")
  solve_first_case(tab)
  tab.click("Play again")
  expect case_line(tab, 1) is none
  click_cells(tab, ["1 & 1"])
  tab.click("Cases")
  expect line_of(tab, 1) == "Round 1 of 2" and stars_of(tab, 1) == 3
}

test "a record that doesn't fit its puzzle is read as the puzzle reads it" {
  tab = open_blank_tab()
  tab.store(
    :local,
    "twitching-ear",
    `{"records": {"the-tell": {"rounds_done": 3}, "word-gets-round": {"rounds_done": -1, "has_slipped": true}, `
      + `"two-quiet-ears": {"crossed": [{"hare": 9, "fox": 9}]}}}`,
  )
  tab.visit("/")
  tab.click("Cases")
  expect [1, 2, 3].map(number => line_of(tab, number)) == [none, none, some("Round 1 of 3")]
}
