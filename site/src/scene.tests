import test_tabs { BrowserTab, css, open_tab, role }
import ./playing { cell, finish_first_round, finish_first_round_with_lynx, solve_first_case }

with test_tabs

fn drawn_ears(tab: BrowserTab) -> (Int, Int) {
  (tab.count(css(".scene .hare .ear.twitching")), tab.count(css(".scene .fox .ear.twitching")))
}

test "the drawing, its caption and the history agree on whose ear twitches" {
  tab = open_tab("/")
  first = role(:img, "Round 1: only Hare’s ear twitches")
  second = role(:img, "Round 2: both ears twitch")
  expect drawn_ears(tab) == (1, 0)
  expect tab.texts(css(".tell")) == ["Hare’s ear twitches", "Fox’s ear is still"]
  expect tab.is_visible("Round 1 of 2") and tab.is_visible(first) and not tab.is_visible(second)
  expect tab.count(css(".rounds .hare.twitching")) == 1
    and tab.count(css(".rounds .fox.twitching")) == 0

  finish_first_round(tab)
  expect drawn_ears(tab) == (1, 1)
  expect tab.texts(css(".tell")) == ["Hare’s ear twitches", "Fox’s ear twitches"]
  expect tab.is_visible("Round 2 of 2") and tab.is_visible(first) and tab.is_visible(second)
}

test "the cards and the numbers are secret until the end" {
  tab = open_tab("/")
  expect tab.texts(css(".told b")) == ["sum", "higher card"]
  expect tab.texts(css(".thought .number")) == ["?", "?"]
  expect tab.count(css(".playing-card text")) == 0

  solve_first_case(tab)
  expect tab.texts(css(".thought .number")) == ["3", "2"]
  expect tab.texts(css(".face-up text")) == ["1", "2"]
}

test "the table tries on the deal that's pointed at, unless it has gone" {
  tab = open_tab("/")
  tab.hover(cell("1 & 3"))
  expect tab.texts(css(".thought .number")) == ["4?", "3?"]
  expect tab.texts(css(".playing-card text")) == ["1?", "3?"]
  expect drawn_ears(tab) == (1, 0)

  finish_first_round(tab)
  tab.hover(cell("1 & 3"))
  expect tab.texts(css(".thought .number")) == ["?", "?"]
}

test "Lynx has a seat, a thought, a fact and an ear, but no card" {
  tab = open_tab("/?case=three-at-the-table")
  expect tab.is_visible(role(:img, "Hare, Fox and Lynx at a card table"))
  expect tab.texts(css(".told b")) == ["sum", "product", "gap"]
  expect tab.texts(css(".tell"))
    == ["Hare’s ear is still", "Fox’s ear twitches", "Lynx’s ear is still"]
  expect tab.is_visible(role(:img, "Round 1: only Fox’s ear twitches"))
  expect tab.texts(css(".thought .number")) == ["?", "?", "?"]
  expect tab.count(css(".lynx .tuft")) == 2 and tab.count(css(".lynx .ear.twitching")) == 0

  tab.hover(cell("2 & 4"))
  expect tab.texts(css(".thought .number")) == ["6?", "8?", "2?"]
  expect tab.texts(css(".playing-card text")) == ["2?", "4?"]

  finish_first_round_with_lynx(tab)
  expect tab.is_visible("Right! 4 deals are left, and now all three ears twitch.")
  expect tab.count(css(".scene .lynx .ear.twitching")) == 1
  expect tab.count(css(".rounds .lynx")) == 2 and tab.count(css(".rounds .lynx.twitching")) == 1
}

test "the history tells stillness from a twitch by Fox alone" {
  expect open_tab("/?case=two-quiet-ears").is_visible(role(:img, "Round 1: both ears are still"))
  tab = open_tab("/?case=quick-off-the-mark")
  expect tab.is_visible(role(:img, "Round 1: only Fox’s ear twitches"))
    and drawn_ears(tab) == (0, 1)
}
