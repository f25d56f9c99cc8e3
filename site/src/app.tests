import test_tabs { BrowserTab, css, open_blank_tab, open_tab, role }
import ./playing {
  case_names, cells_that_are, click_cells, finish_first_round, finish_first_round_with_lynx,
  play_to_the_end, solve_first_case, store_records, tile_of,
}
import ./record { Record }

with test_tabs

fn heading(tab: BrowserTab) -> Text { tab.texts(css(".brief h2")).join("") }

fn pick_case(tab: BrowserTab, name: Str) {
  tab.click("Cases")
  tab.click(css(tile_of(name)))
}

test "each case keeps its own place, through a change of case and a reload" {
  tab = open_tab("/")
  finish_first_round(tab)
  click_cells(tab, ["3 & 3"])
  pick_case(tab, "two-quiet-ears")
  expect heading(tab) == "Two quiet ears Case 2 of 15" and not tab.is_visible(role(:dialog))
  expect tab.texts(css(".tally")) == ["0 of 10 crossed out"]

  tab.back()
  tab.reload()
  expect heading(tab) == "The tell Case 1 of 15" and tab.is_visible("Round 2 of 2")
  expect cells_that_are(tab, "crossed") == ["3 & 3"]
}

test "a solved case stays on the screen, and the next visit opens the next one" {
  tab = open_tab("/")
  solve_first_case(tab)
  expect heading(tab) == "The tell Case 1 of 15"
  expect heading(open_tab("/")) == "Two quiet ears Case 2 of 15"
}

test "a broken link leads to the list of cases" {
  tab = open_tab("/?case=the-te")
  expect tab.is_visible("There’s no such case")
  tab.click("Choose a case")
  expect tab.count(css(".casebook a")) == 15
}

test "nothing that's pressed at random makes the page panic" {
  set_time_limit(180s)
  for address in ["/", "/?case=whose-is-whose", "/?case=three-at-the-table", "/?case=nowhere"] {
    tab = open_tab(address)
    tab.run_random_steps(40)
    tab.close()
  }
}

test "once every case is solved, a visit opens the first" {
  tab = open_blank_tab()
  store_records(tab, cases.all.map(case => case.name), Record { best_stars: 1 })
  tab.visit("/")
  expect heading(tab) == "The tell Case 1 of 15"
  tab.click("Cases")
  expect tab.count(css(".casebook .won")) == 15
}

test "someone who has solved the first twelve cases keeps their stars, and meets Lynx" {
  tab = open_blank_tab()
  store_records(tab, case_names(false), Record { best_stars: 2 })
  tab.visit("/")
  expect heading(tab) == "Three at the table Case 13 of 15"
  tab.click("Cases")
  expect tab.count(css(".casebook .won")) == 24
}

test "a link with Lynx opens a case with its stars, a fresh deal or nothing" {
  tab = open_tab("/?case=sum.product.gap.hare_no_higher.1.4.2")
  expect heading(tab) == "Three at the table Case 13 of 15"
  play_to_the_end(tab, "three-at-the-table")
  tab.visit("/?case=three-at-the-table")
  expect tab.texts(css(".awards .won")) == ["Solved", "No slips", "No hints"]

  tab.visit("/?case=sum.product.gap.hare_no_higher.1.4.3")
  expect heading(tab) == "A fresh deal"
  expect tab.has_text(css(".brief p"), "It’s the sum against the product against the gap.")
  finish_first_round_with_lynx(tab)
  click_cells(tab, ["1 & 3", "2 & 3", "3 & 3"])
  tab.click("Turn the cards over")
  expect tab.is_visible("It was 2 & 4!")

  tab.visit("/?case=sum.product.gap.hare_no_higher.1.4.5")
  expect tab.is_visible("There’s no such case")
}

test "a case in other seats is a fresh deal, with its own place and stars" {
  set_time_limit(120s)
  name = "product.sum.hare_no_higher.1.9.8"
  tab = open_tab("/?case={name}")
  expect tab.is_visible("A fresh deal") and tab.is_visible("Round 1 of 9")
  play_to_the_end(tab, name)
  expect cells_that_are(tab, "found") == ["2 & 8"] and tab.count(css(".awards .won")) == 3
  tab.click("Cases")
  expect tab.count(css(".tile")) == 15 and tab.count(css(".tile .won, .tile .line")) == 0
}
