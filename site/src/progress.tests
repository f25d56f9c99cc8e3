import test_tabs { css, open_tab }
import ./playing { cells_that_are, click_cells, finish_first_round }

with test_tabs

test "a tab that was left open doesn't take back another's rounds, slip and hint" {
  (idle, busy) = (open_tab("/?case=the-tell"), open_tab("/?case=the-tell"))
  for key in ["e", "i", "n", "i"] { busy.press(key) }
  finish_first_round(busy)
  busy.close()

  click_cells(idle, ["3 & 3"])
  idle.reload()
  expect idle.texts(css(".rounds h3")) == ["Round 2 of 2"]
  expect cells_that_are(idle, "crossed") == ["3 & 3"]
  click_cells(idle, ["2 & 3"])
  idle.click("Turn the cards over")
  expect idle.texts(css(".awards .won")) == ["Solved"]
}
