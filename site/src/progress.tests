import json
import test_tabs { css, open_blank_tab, open_tab }
import ./playing { cells_that_are, click_cells, finish_first_round, solve_first_case, tile_of }

with test_tabs

test "a tab that was left open doesn't take back another's rounds, slip and hint" {
  (idle, busy) = (open_tab("/?case=the-tell"), open_tab("/?case=the-tell"))
  for key in ["e", "i", "n", "i"] { busy.press(key) }
  finish_first_round(busy)
  busy.close()

  click_cells(idle, ["3 & 3"])
  idle.reload()
  expect idle.texts(css(".rounds h3")) == ["Round 2 of 2"]
  expect cells_that_are(idle, "crossed") == ["3 & 3"]
  click_cells(idle, ["2 & 3"])
  idle.click("Turn the cards over")
  expect idle.texts(css(".awards .won")) == ["Solved"]
}

// A tab that's frozen, or in the back/forward cache, isn't told of other tabs' saves.
test "any move in a tab that missed a save just brings it up to date" {
  for key in ["space", "i", "n", "ctrl+z", "ctrl+shift+z", "h", "f", "e"] {
    tab = open_tab("/?case=the-tell", browser: key)
    click_cells(tab, ["1 & 2", "3 & 3"])
    tab.press("ctrl+z")
    tab.store(
      :local,
      "twitching-ear",
      `{"records": {"the-tell": {"rounds_done": 1, "crossed": [{"hare": 2, "fox": 3}]}}}`,
      is_heard: false,
    )

    tab.press(key)
    expect tab.texts(css(".rounds h3")) == ["Round 2 of 2"]
    expect cells_that_are(tab, "crossed") == ["2 & 3"]
    expect tab.count(css(".nudge, .seen, .verdict.wrong")) == 0
    expect tab.is_disabled("Undo") and tab.is_disabled("Redo")
    click_cells(tab, ["3 & 3"])
    tab.click("Turn the cards over")
    expect tab.texts(css(".awards .won")) == ["Solved", "No slips", "No hints"]
    tab.close()
  }
}

test "a verdict and the hints go when another tab makes them out of date" {
  (idle, busy) = (open_tab("/?case=the-tell"), open_tab("/?case=the-tell"))
  for key in ["i", "n", "h", "e"] { idle.press(key) }
  expect idle.count(css(".nudge, .verdict.wrong")) == 2
  busy.press("i")
  expect idle.count(css(".nudge, .verdict.wrong")) == 0 and idle.count(css(".seen")) == 6
  solve_first_case(busy)
  busy.click("Play again")
  expect cells_that_are(idle, "open").size == 6 and idle.count(css(".seen")) == 0
}

test "a move in another puzzle leaves this one's Undo alone" {
  (idle, busy) = (open_tab("/?case=the-tell"), open_tab("/?case=two-quiet-ears"))
  click_cells(idle, ["1 & 1", "2 & 2"])
  busy.press("i")
  idle.click("Undo")
  expect cells_that_are(idle, "crossed") == ["1 & 1"]
}

test "one damaged record doesn't cost the other puzzles their stars" {
  tab = open_blank_tab()
  text = `{"records": {"the-tell": {"best_stars": 3}, "leftovers": {"best_stars": 4}}}`
  tab.store(:local, "twitching-ear", text)
  tab.visit("/?case=two-quiet-ears")
  click_cells(tab, ["1 & 1"])
  tab.reload()
  tab.click("Cases")
  expect tab.name_of(css("{tile_of("the-tell")} .stars")) == "3 of 3 stars"
  expect tab.count(css(".casebook .won")) == 3

  // What couldn't be read can still be mended by hand.
  expect tab.stored(:local, "twitching-ear.replaced") == text
}

type Field = rounds_done | crossed | has_slipped | has_had_hint | best_stars

test "whatever one record holds, the others keep their places and stars" (
  field: Field?,
  junk: json.Sample,
) {
  value = json.encode_deep(junk.tree())
  damaged = if field is some(chosen) { `{"` + chosen.name + `": ` + value + "}" } else { value }
  tab = open_blank_tab()
  tab.store(
    :local,
    "twitching-ear",
    `{"records": {"full-house": {"best_stars": 2}, "leftovers": `
      + damaged
      + `, "the-tell": {"rounds_done": 1, "crossed": [{"hare": 2, "fox": 3}]}}}`,
  )
  tab.visit("/?case=the-tell")
  tab.press("i")
  tab.visit("/?case=leftovers")
  tab.press("i")
  tab.click("Cases")
  expect tab.name_of(css("{tile_of("full-house")} .stars")) == "2 of 3 stars"
  tab.click(css(tile_of("the-tell")))
  expect tab.texts(css(".tally")) == ["2 of 3 crossed out"]
}

test "a record that's null is left out, and text that's cut short isn't read at all" {
  text = `{"records": {"leftovers": null, "the-tell": {"best_stars": 3}}}`
  expect read_progress(text).map(it => it.records.keys().join(" ")) == "the-tell"
  expect read_progress(text[..40]) is none
}

test "a record with no fields is read as a new one" {
  expect read_progress(`{"records": {"the-tell": {}}}`)?.records.get("the-tell") == Record {}
}

test "two tabs don't overwrite each other's cases" {
  (first, second) = (open_tab("/?case=the-tell"), open_tab("/?case=two-quiet-ears"))
  click_cells(first, ["1 & 1"])
  click_cells(second, ["4 & 4"])
  click_cells(first, ["2 & 2"])
  first.reload()
  second.reload()
  expect cells_that_are(first, "crossed") == ["1 & 1", "2 & 2"]
  expect cells_that_are(second, "crossed") == ["4 & 4"]
}

test "the page can be played when what's saved is damaged, or nothing can be saved" {
  tab = open_blank_tab()
  tab.store(:local, "twitching-ear", `{"records": {"the-tell": {"best_stars": 9}}}`)
  tab.set_storage_full(true)
  tab.visit("/")
  solve_first_case(tab)
  expect cells_that_are(tab, "found") == ["1 & 2"]
}

// This is what browsers have already saved, so don't edit it to suit a change.
test "places and stars that were saved earlier are still found" {
  tab = open_blank_tab()
  tab.store(
    :local,
    "twitching-ear",
    `{"records": {"two-quiet-ears": {"best_stars": 1}, "gap.product.hare_lower.1.8.2": {"best_stars": 2}, `
      + `"the-tell": {"rounds_done": 1, "crossed": [{"hare": 2, "fox": 3}], `
      + `"has_slipped": true, "has_had_hint": false, "best_stars": 0}}}`,
  )
  tab.visit("/")
  expect tab.is_visible("Round 2 of 2") and cells_that_are(tab, "crossed") == ["2 & 3"]
  click_cells(tab, ["3 & 3"])
  tab.click("Turn the cards over")
  expect tab.texts(css(".awards .won")) == ["Solved", "No hints"]

  tab.click("Cases")
  expect tab.name_of(css("{tile_of("two-quiet-ears")} .stars")) == "1 of 3 stars"
  tab.click("Close")
  tab.click("New deal")
  expect tab.name_of(css("dialog li:nth-child(2) .stars")) == "2 of 3 stars"
}
