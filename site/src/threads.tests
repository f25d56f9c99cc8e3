import test_tabs { BrowserTab, css, open_tab }
import ./playing { cell, finish_first_round }

with test_tabs

// The points that one thread joins, without the bends between them.
fn knots(tab: BrowserTab, selector: Str) -> List<Text> {
  path = tab.attribute(css(".threads {selector}"), "d") else panic("the thread has no path")
  path.split_text(" Q ").list().map(piece => piece.cut(' ').1 else panic("a piece has no end"))
}

test "pointing at a deal strings a thread through its lookalikes for each player" {
  tab = open_tab("/")
  tab.hover(cell("1 & 3"))
  expect knots(tab, ".hare") == ["2.30,0.30", "1.30,1.30"]
  expect knots(tab, ".fox") == ["2.70,0.70", "2.70,1.70", "2.70,2.70"]
  expect tab.texts(css(".alike.hare")) == ["4", "4"]
    and tab.texts(css(".alike.fox")) == ["3", "3", "3"]
  tab.hover(cell("1 & 1"))
  expect tab.count(css(".threads path")) == 0
}

test "with Lynx there's a third thread, and each runs through its own player's numbers" {
  tab = open_tab("/?case=three-at-the-table")
  tab.hover(cell("2 & 2"))
  expect knots(tab, ".hare") == ["2.26,0.20", "1.26,1.20"]
  expect knots(tab, ".fox") == ["3.74,0.80", "1.74,1.80"]
  expect knots(tab, ".lynx") == ["0.50,0.50", "1.50,1.50", "2.50,2.50", "3.50,3.50"]
  expect tab.texts(css(".alike.lynx")) == ["0", "0", "0", "0"]
}

test "the threads are in place on a grid whose columns don't begin at 1" {
  tab = open_tab("/?case=word-gets-round")
  tab.hover(cell("2 & 4"))
  expect knots(tab, ".hare") == ["3.30,0.30", "2.30,1.30"]
  expect knots(tab, ".fox") == ["1.70,1.70", "2.70,1.70", "3.70,1.70"]
}

// A page test can't read pixels. grid.tests checks that a patch has a color, and is over the
// threads.
test "the threads join their lookalikes, and each number that they pass is on a patch" {
  tab = open_tab("/?case=score.product.gap.anything.1.7.4")
  tab.hover(cell("4 & 3"))
  expect knots(tab, ".hare") == ["6.26,1.20", "4.26,2.20", "2.26,3.20", "0.26,4.20"]
  expect knots(tab, ".fox") == ["5.74,1.80", "3.74,2.80", "2.74,3.80", "1.74,5.80"]
  expect knots(tab, ".lynx").size == 12 and tab.texts(css(".alike.lynx")) == List.filled(12, "1")
  expect tab.texts(css("[data-deal='2 & 5'] .bead.fox > .patch")) == ["10"]
  expect tab.texts(css("[data-deal='6 & 6'] .bead.fox > .patch")) == ["36"]
  expect tab.texts(css(".bead > .patch")) == tab.texts(css(".bead"))
}

test "without Lynx the numbers are on patches too, as are the rounds of deals that have gone" {
  tab = open_tab("/")
  finish_first_round(tab)
  expect tab.texts(css(".bead > .patch")) == ["3", "2", "5", "3", "6", "3"]
  expect tab.texts(css(".fell-in > .patch")) == ["1", "1", "1"]
}

test "seeing as a player strings a thread through the middle of each pile that's shared" {
  tab = open_tab("/")
  tab.click("See as Hare")
  expect knots(tab, ".pile") == ["2.50,0.50", "1.50,1.50"]
}
