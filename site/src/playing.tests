// The steps and questions that the page tests share.
import json { Json }
import test_tabs { BrowserTab, css }
import ./cases
import ./deals { Deal }
import ./links
import ./model { Model }
import ./puzzle { Puzzle }
import ./record { Record }

pub fn puzzle_named(name: Str) -> Puzzle {
  links.case_named(name)?.puzzle else panic("there's no such puzzle")
}

pub fn model_of(name: Str) -> Model {
  puzzle = puzzle_named(name)
  Model(puzzle.setup, puzzle.truth)
}

pub fn case_names(has_lynx: Bool) -> List<Text> {
  cases.all
    .filter(case => (case.puzzle.setup.briefing.lynx is not none) == has_lynx)
    .map(case => case.name)
}

pub fn cell(label: Str) -> Text { css(".cell[data-deal='{label}']") }

pub fn labels(deals: [Deal]) -> List<Text> { deals.map(deal => deal.label()) }

pub fn click_cells(tab: BrowserTab, picked: [Str]) {
  for label in picked { tab.click(cell(label)) }
}

// The deals whose cells have this class, in the grid's reading order.
pub fn cells_that_are(tab: BrowserTab, class: Str) -> List<Text> {
  var found = List<Text>()
  for hare in 1..=9 {
    for fox in 1..=9 {
      label = "{hare} & {fox}"
      if tab.count(css(".cell.{class}[data-deal='{label}']")) > 0 { found.push(label) }
    }
  }

  found
}

pub fn finish_first_round(tab: BrowserTab) {
  click_cells(tab, ["1 & 1", "1 & 3", "2 & 2"])
  tab.click("Next round")
}

pub fn solve_first_case(tab: BrowserTab) {
  finish_first_round(tab)
  click_cells(tab, ["2 & 3", "3 & 3"])
  tab.click("Turn the cards over")
}

// This is for case 13, in which sum, product and gap are told of 2 & 3.
pub fn finish_first_round_with_lynx(tab: BrowserTab) {
  click_cells(tab, ["1 & 1", "1 & 2", "1 & 4", "2 & 2", "3 & 4", "4 & 4"])
  tab.click("Next round")
}

// Crosses out the deals that the model says go in the round after this many.
pub fn cross_out_round(tab: BrowserTab, model: Model, rounds_done: Int) {
  click_cells(tab, labels(model.going(rounds_done)))
}

pub fn finish_round(tab: BrowserTab, model: Model, rounds_done: Int) {
  cross_out_round(tab, model, rounds_done)
  tab.click(css(".pad .primary"))
}

// `name` is that of the puzzle on the screen.
pub fn play_to_the_end(tab: BrowserTab, name: Str) {
  model = model_of(name)
  for done in 0..model.round_count() {
    cross_out_round(tab, model, done)
    tab.press("n")
  }
}

// The selector for a puzzle's tile, in whichever list is open.
pub fn tile_of(name: Str) -> Text { ".tile[href='?case={name}']" }

// What a tile draws for each round, spelled as helpers.initials does, or the round's number if it
// has no picture.
pub fn ears_on(tab: BrowserTab, tile: Str) -> List<Text> {
  rounds = "{tile} .small-rounds > span"
  var drawn = tab.texts(css(rounds))
  for at in 0..drawn.size {
    for (player, initial) in [("hare", "H"), ("fox", "F"), ("lynx", "L")] {
      ear = css("{rounds}:nth-child({at + 1}) .{player}")
      if tab.count(ear) == 0 { continue }
      is_twitching = tab.attribute(ear, "class") is some(class) and class.contains("twitching")
      drawn[at].add(if is_twitching { initial } else { "-" })
    }
  }

  drawn
}

pub const lynx_switch = "Lynx joins the table"

// New deal's field with this number, counting from Hare's fact.
pub fn choice(number: Int) -> Text { css(".choices label:nth-child({number}) select") }

// Opens New deal, seats Lynx, and chooses the three facts, the two cards and the house rule.
pub fn set_table_with_lynx(tab: BrowserTab, choices: [Str]) {
  tab.click("New deal")
  tab.click(lynx_switch)
  for at, chosen in choices { tab.type(choice(at + 1), chosen) }
}

data Saved { records: Map<Text, Record> }
Saved is Json

// Replaces all that's saved with this record for each of these puzzles. A test of an old or a
// damaged save spells out its text instead.
pub fn store_records(tab: BrowserTab, names: [Text], record: Record) {
  records = Map.of(names, name => (copy name, record))
  tab.store(:local, "twitching-ear", json.encode(Saved { records }))
}
