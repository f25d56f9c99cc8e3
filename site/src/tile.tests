import test_tabs { BrowserTab, css, open_blank_tab, open_tab }
import ./cases
import ./helpers { initials }
import ./playing {
  cell, choice, click_cells, ears_on, finish_round, model_of, play_to_the_end, set_table_with_lynx,
  solve_first_case, store_records, tile_of,
}
import ./record { Record }

with test_tabs

// The tile in this place, in whichever list is open.
fn tile(number: Int) -> Text { "dialog li:nth-child({number}) > a" }

fn line_of(tab: BrowserTab, selector: Str) -> Text? { tab.texts(css("{selector} .line")).first() }

fn stars_of(tab: BrowserTab, selector: Str) -> Int { tab.count(css("{selector} .won")) }

fn marked(tab: BrowserTab) -> List<Text> { tab.texts(css("dialog a[aria-current] b")) }

// Opens Cases for just long enough to read one line.
fn case_line(tab: BrowserTab, name: Str) -> Text? {
  tab.click("Cases")
  line = line_of(tab, tile_of(name))
  tab.click("Close")
  line
}

test "a solved case's tile names its deal, and one that was only looked at has no line" {
  tab = open_tab("/")
  solve_first_case(tab)
  tab.click("Cases")
  (solved, unsolved) = (tile_of("the-tell"), tile_of("two-quiet-ears"))
  expect stars_of(tab, solved) == 3 and tab.texts(css("{solved} small")) == ["6 deals, 2 rounds"]
  expect line_of(tab, solved) == "It was 1 & 2" and line_of(tab, unsolved) is none
  expect ears_on(tab, solved) == ["H-", "HF"] and ears_on(tab, unsolved) == ["--", "2"]
  expect tab.name_of(css(solved))
    == "1. The tell 6 deals, 2 rounds 3 of 3 stars It was 1 & 2 "
      + "Round 1: only Hare’s ear twitches. Round 2: both ears twitch."

  tab.click(css(unsolved))
  tab.hover(cell("2 & 3"))
  tab.reload()
  expect case_line(tab, "two-quiet-ears") is none and case_line(tab, "the-tell") == "It was 1 & 2"
}

test "a cross, a hint or a finished round puts the round on the tile, through a reload" {
  tab = open_tab("/?case=word-gets-round")
  click_cells(tab, ["1 & 2"])
  expect case_line(tab, "word-gets-round") == "Round 1 of 3"
  tab.click("Undo")
  expect case_line(tab, "word-gets-round") is none
  tab.press("h")
  expect case_line(tab, "word-gets-round") == "Round 1 of 3"

  tab.visit("/?case=lynx-knows")
  finish_round(tab, model_of("lynx-knows"), 0)
  expect case_line(tab, "lynx-knows") == "Round 2 of 4"
  tab.reload()
  expect case_line(tab, "word-gets-round") == "Round 1 of 3"
    and case_line(tab, "lynx-knows") == "Round 2 of 4"
}

test "a slip keeps the line when its cross has gone, and a blank check isn't one" {
  tab = open_tab("/")
  tab.click("Next round")
  expect case_line(tab, "the-tell") is none
  click_cells(tab, ["1 & 2"])
  tab.click("Next round")
  tab.click("Undo")
  expect case_line(tab, "the-tell") == "Round 1 of 2"
}

test "Cases follows another tab's play, and keeps its own mark" {
  (idle, busy) = (open_tab("/?case=two-quiet-ears"), open_tab("/?case=the-tell"))
  idle.click("Cases")
  expect line_of(idle, tile_of("the-tell")) is none
  solve_first_case(busy)
  expect line_of(idle, tile_of("the-tell")) == "It was 1 & 2"
    and marked(idle) == ["2. Two quiet ears"]
}

test "after Play again, a tile keeps its stars and hides the deal and the later ears" {
  tab = open_tab("/")
  solve_first_case(tab)
  tab.click("Play again")
  expect case_line(tab, "the-tell") is none
  click_cells(tab, ["1 & 1"])
  tab.click("Cases")
  expect line_of(tab, tile_of("the-tell")) == "Round 1 of 2"
    and stars_of(tab, tile_of("the-tell")) == 3
  expect ears_on(tab, tile_of("the-tell")) == ["H-", "2"]
}

test "a record that doesn't fit its puzzle is read as the puzzle reads it" {
  tab = open_blank_tab()
  tab.store(
    :local,
    "twitching-ear",
    `{"records": {"the-tell": {"rounds_done": 3}, "word-gets-round": {"rounds_done": -1, "has_slipped": true}, `
      + `"two-quiet-ears": {"crossed": [{"hare": 9, "fox": 9}]}}}`,
  )
  tab.visit("/")
  tab.click("Cases")
  expect ["the-tell", "two-quiet-ears", "word-gets-round"].map(name => line_of(tab, tile_of(name)))
    == [none, none, some("Round 1 of 3")]
}

const sixth = "gap.product.sum.hare_lower.1.7.6"

test "New deal numbers its tiles as their links are, and marks the one on the screen" {
  tab = open_tab("/?case={sixth}")
  play_to_the_end(tab, sixth)
  set_table_with_lynx(tab, [])
  expect tab.texts(css(".tile b")) == List.filled_by(6, at => "Puzzle {at + 1}")
  expect marked(tab) == ["Puzzle 6"] and tab.texts(css("{tile(6)} small")) == ["3 rounds"]
  expect line_of(tab, tile(6)) == "It was 3 & 5" and ears_on(tab, tile(6)) == ["-F-", "-FL", "HFL"]
  for number in 1..=5 {
    expect line_of(tab, tile(number)) is none
    expect tab.attribute(css(tile(number)), "href")
      == "?case=gap.product.sum.hare_lower.1.7.{number}"
  }

  tab.press_in(css(tile(1)), "tab")
  expect tab.is_focused(css(tile(2))) and tab.count(css(".tile :is(a, [tabindex])")) == 0

  // The sixth puzzle of another table is another puzzle.
  tab.type(choice(1), "product")
  tab.type(choice(2), "gap")
  expect tab.count(css(tile(6))) == 1 and tab.count(css(".tile .line, .tile[aria-current]")) == 0
}

test "a case has the same tile in New deal as in Cases" {
  name = "three-at-the-table"
  tab = open_tab("/?case={name}")
  play_to_the_end(tab, name)
  set_table_with_lynx(tab, ["sum", "product", "gap", "1", "4", "hare_no_higher"])
  expect tab.count(css(".tile")) == 4 and marked(tab) == ["Puzzle 2"]
  expect stars_of(tab, tile(2)) == 3 and line_of(tab, tile(2)) == "It was 2 & 3"
  ears = ears_on(tab, tile(2))
  tab.click("Close")
  tab.click("Cases")
  expect stars_of(tab, tile_of(name)) == 3 and line_of(tab, tile_of(name)) == "It was 2 & 3"
  expect ears.size == 2 and ears_on(tab, tile_of(name)) == ears
}

test "New deal's list follows another tab's play, and has it after a reload" {
  (idle, busy) = (open_tab("/"), open_tab("/?case={sixth}"))
  set_table_with_lynx(idle, [])
  busy.press("i")
  expect line_of(idle, tile(6)) == "Round 1 of 3" and marked(idle).is_empty()
  busy.press("i")
  expect line_of(idle, tile(6)) is none
  play_to_the_end(busy, sixth)
  expect line_of(idle, tile(6)) == "It was 3 & 5" and stars_of(idle, tile(6)) == 3
  idle.reload()
  set_table_with_lynx(idle, [])
  expect line_of(idle, tile(6)) == "It was 3 & 5" and stars_of(idle, tile(6)) == 3
}

test "in every round of every case, the tile agrees with the model and with the pad" {
  set_time_limit(300s)
  for at, case in cases.all {
    (tab, model) = (open_tab("/?case={case.name}"), model_of(case.name))
    count = model.round_count()
    tab.click("Cases")
    for done in 0..=count {
      store_records(tab, [case.name], Record { rounds_done: done, has_had_hint: true })
      expect ears_on(tab, tile(at + 1)) == List.filled_by(count, round => if round <= done {
        initials(model.ears(round))
      } else {
        "{round + 1}"
      })

      history = List.filled_by(
        min(done + 1, count),
        round => tab.attribute(css(".rounds li:nth-child({round + 1}) svg"), "aria-label") else "",
      )
      expect tab.name_of(css("{tile(at + 1)} .small-rounds")) == history.join(". ") + "."
      expect line_of(tab, tile(at + 1))
        == if done < count {
          tab.texts(css(".rounds h3"))[0]
        } else {
          "It was {model.left(count)[0].label()}"
        }
    }

    tab.close()
  }
}

// Points at each tile, and presses the keys that would be moves or hints at the table.
fn browse(tab: BrowserTab) {
  for number in 1..=tab.count(css(".tile")) { tab.hover(css(tile(number))) }
  for key in ["h", "f", "l", "e", "i", "n", "ctrl+z"] { tab.press_in(css(tile(1)), key) }
  tab.click("Close")
}

fn browse_both_lists(tab: BrowserTab) {
  tab.click("Cases")
  browse(tab)
  set_table_with_lynx(tab, [])
  browse(tab)
}

test "looking at the lists saves nothing, and costs no star" {
  tab = open_tab("/")
  browse_both_lists(tab)
  expect tab.stored_keys(:local).is_empty()

  click_cells(tab, ["1 & 1"])
  saved = tab.stored(:local, "twitching-ear") else panic("the cross wasn't saved")
  browse_both_lists(tab)
  expect tab.stored(:local, "twitching-ear") == saved and tab.stored_keys(:local).size == 1

  tab.click("Undo")
  solve_first_case(tab)
  expect tab.texts(css(".awards .won")) == ["Solved", "No slips", "No hints"]
}

test "the list shows each case's size and stars, and a reload doesn't hide a hint" {
  tab = open_tab("/")
  tab.click("See as Fox")
  tab.reload()
  solve_first_case(tab)
  tab.click("Cases")
  expect tab.texts(css("{tile_of("the-tell")} small")) == ["6 deals, 2 rounds"]
  expect tab.texts(css("{tile_of("the-long-silence")} small")) == ["45 deals, 9 rounds"]
  expect tab.name_of(css("{tile_of("the-tell")} .stars")) == "2 of 3 stars"
  expect tab.count(css(".casebook .won")) == 2
}
