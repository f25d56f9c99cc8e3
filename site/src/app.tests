import test_tabs { BrowserTab, css, open_blank_tab, open_tab, role }
import ./playing {
  case_names, cells_that_are, click_cells, finish_first_round, finish_first_round_with_lynx,
  play_to_the_end, solve_first_case, store_records, tile_of,
}
import ./record { Record }

with test_tabs

fn heading(tab: BrowserTab) -> Text { tab.texts(css(".brief h2")).join("") }

fn pick_case(tab: BrowserTab, name: Str) {
  tab.click("Cases")
  tab.click(css(tile_of(name)))
}

test "each case keeps its own place, through a change of case and a reload" {
  tab = open_tab("/")
  finish_first_round(tab)
  click_cells(tab, ["3 & 3"])
  pick_case(tab, "two-quiet-ears")
  expect heading(tab) == "Two quiet ears Case 2 of 15" and not tab.is_visible(role(:dialog))
  expect tab.texts(css(".tally")) == ["0 of 10 crossed out"]

  tab.back()
  tab.reload()
  expect heading(tab) == "The tell Case 1 of 15" and tab.is_visible("Round 2 of 2")
  expect cells_that_are(tab, "crossed") == ["3 & 3"]
}

test "a solved case stays on the screen, and the next visit opens the next one" {
  tab = open_tab("/")
  solve_first_case(tab)
  expect heading(tab) == "The tell Case 1 of 15"
  expect heading(open_tab("/")) == "Two quiet ears Case 2 of 15"
}

test "the list shows each case's size and stars, and a reload doesn't hide a hint" {
  tab = open_tab("/")
  tab.click("See as Fox")
  tab.reload()
  solve_first_case(tab)
  tab.click("Cases")
  expect tab.texts(css("{tile_of("the-tell")} small")) == ["6 deals, 2 rounds"]
  expect tab.texts(css("{tile_of("the-long-silence")} small")) == ["45 deals, 9 rounds"]
  expect tab.name_of(css("{tile_of("the-tell")} .stars")) == "2 of 3 stars"
  expect tab.count(css(".casebook .won")) == 2
}

test "two tabs don't overwrite each other's cases" {
  (first, second) = (open_tab("/?case=the-tell"), open_tab("/?case=two-quiet-ears"))
  click_cells(first, ["1 & 1"])
  click_cells(second, ["4 & 4"])
  click_cells(first, ["2 & 2"])
  first.reload()
  second.reload()
  expect cells_that_are(first, "crossed") == ["1 & 1", "2 & 2"]
  expect cells_that_are(second, "crossed") == ["4 & 4"]
}

test "the page can be played when what's saved is damaged, or nothing can be saved" {
  tab = open_blank_tab()
  tab.store(:local, "twitching-ear", `{"records": {"the-tell": {"best_stars": 9}}}`)
  tab.set_storage_full(true)
  tab.visit("/")
  solve_first_case(tab)
  expect cells_that_are(tab, "found") == ["1 & 2"]
}

test "a broken link leads to the list of cases" {
  tab = open_tab("/?case=the-te")
  expect tab.is_visible("There’s no such case")
  tab.click("Choose a case")
  expect tab.count(css(".casebook a")) == 15
}

test "a later case explains an ear only when it's asked to" {
  tab = open_tab("/?case=word-gets-round")
  expect tab.count(css(".reading")) == 0
  tab.click("See as Fox")
  expect tab.has_text(css(".reading"), "Fox is in doubt")
}

test "the help gives the rule and the keys, and closes again" {
  tab = open_tab("/")
  tab.click("How to play")
  expect tab.is_visible("an ear twitches if just one remaining deal fits its owner’s number.")
  expect tab.has_text(css(".shortcuts"), "Finish the round")
  tab.click("Close")
  expect not tab.is_visible(role(:dialog))
}

test "the help explains Lynx, and lists her key only when she's at the table" {
  for (name, has_lynx) in [("the-tell", false), ("three-at-the-table", true)] {
    tab = open_tab("/?case={name}")
    tab.click("How to play")
    expect tab.has_text(css(".help"), "A deal stays only if it fits all three ears.")
    expect tab.has_text(css(".shortcuts"), "See as Lynx") == has_lynx
    expect not tab.screen().lower_ascii().contains("both ears")
  }
}

test "the largest grid, its hints and the dialogs all fit a small phone" {
  tab = open_tab("/?case=the-long-silence")
  tab.resize(340, 700)
  tab.click("See as Hare")
  expect not tab.overflows_horizontally(css("html")) and not tab.overflows_horizontally(css(".pad"))
  for panel in ["Cases", "New deal", "How to play"] {
    tab.click(panel)
    expect not tab.overflows_horizontally(role(:dialog))
    tab.click("Close")
  }
}

test "nothing that's pressed at random makes the page panic" {
  set_time_limit(180s)
  for address in ["/", "/?case=whose-is-whose", "/?case=three-at-the-table", "/?case=nowhere"] {
    tab = open_tab(address)
    tab.run_random_steps(40)
    tab.close()
  }
}

// This is what browsers have already saved, so don't edit it to suit a change.
test "places and stars that were saved earlier are still found" {
  tab = open_blank_tab()
  tab.store(
    :local,
    "twitching-ear",
    `{"records": {"two-quiet-ears": {"best_stars": 1}, "gap.product.hare_lower.1.8.2": {"best_stars": 2}, `
      + `"the-tell": {"rounds_done": 1, "crossed": [{"hare": 2, "fox": 3}], `
      + `"has_slipped": true, "has_had_hint": false, "best_stars": 0}}}`,
  )
  tab.visit("/")
  expect tab.is_visible("Round 2 of 2") and cells_that_are(tab, "crossed") == ["2 & 3"]
  click_cells(tab, ["3 & 3"])
  tab.click("Turn the cards over")
  expect tab.texts(css(".awards .won")) == ["Solved", "No hints"]

  tab.click("Cases")
  expect tab.name_of(css("{tile_of("two-quiet-ears")} .stars")) == "1 of 3 stars"
  tab.click("Close")
  tab.click("New deal")
  expect tab.name_of(css("dialog li:nth-child(2) .stars")) == "2 of 3 stars"
}

test "once every case is solved, a visit opens the first" {
  tab = open_blank_tab()
  store_records(tab, cases.all.map(case => case.name), Record { best_stars: 1 })
  tab.visit("/")
  expect heading(tab) == "The tell Case 1 of 15"
  tab.click("Cases")
  expect tab.count(css(".casebook .won")) == 15
}

test "someone who has solved the first twelve cases keeps their stars, and meets Lynx" {
  tab = open_blank_tab()
  store_records(tab, case_names(false), Record { best_stars: 2 })
  tab.visit("/")
  expect heading(tab) == "Three at the table Case 13 of 15"
  tab.click("Cases")
  expect tab.count(css(".casebook .won")) == 24
}

test "a link with Lynx opens a case with its stars, a fresh deal or nothing" {
  tab = open_tab("/?case=sum.product.gap.hare_no_higher.1.4.2")
  expect heading(tab) == "Three at the table Case 13 of 15"
  play_to_the_end(tab, "three-at-the-table")
  tab.visit("/?case=three-at-the-table")
  expect tab.texts(css(".awards .won")) == ["Solved", "No slips", "No hints"]

  tab.visit("/?case=sum.product.gap.hare_no_higher.1.4.3")
  expect heading(tab) == "A fresh deal"
  expect tab.has_text(css(".brief p"), "It’s the sum against the product against the gap.")
  finish_first_round_with_lynx(tab)
  click_cells(tab, ["1 & 3", "2 & 3", "3 & 3"])
  tab.click("Turn the cards over")
  expect tab.is_visible("It was 2 & 4!")

  tab.visit("/?case=sum.product.gap.hare_no_higher.1.4.5")
  expect tab.is_visible("There’s no such case")
}
