// The steps and questions that the page tests share.
import test_tabs { BrowserTab, css }
import ./deals { Deal }
import ./links
import ./puzzle { Puzzle }

pub fn cell(label: Str) -> Text { css(".cell[data-deal='{label}']") }

pub fn labels(deals: [Deal]) -> List<Text> { deals.map(deal => deal.label()) }

pub fn click_cells(tab: BrowserTab, picked: [Str]) {
  for label in picked { tab.click(cell(label)) }
}

// The deals whose cells have this class, in the grid's reading order.
pub fn cells_that_are(tab: BrowserTab, class: Str) -> List<Text> {
  var found = List<Text>()
  for hare in 1..=9 {
    for fox in 1..=9 {
      label = "{hare} & {fox}"
      if tab.count(css(".cell.{class}[data-deal='{label}']")) > 0 { found.push(label) }
    }
  }

  found
}

pub fn finish_first_round(tab: BrowserTab) {
  click_cells(tab, ["1 & 1", "1 & 3", "2 & 2"])
  tab.click("Next round")
}

pub fn solve_first_case(tab: BrowserTab) {
  finish_first_round(tab)
  click_cells(tab, ["2 & 3", "3 & 3"])
  tab.click("Turn the cards over")
}

// This is for case 13, in which sum, product and gap are told of 2 & 3.
pub fn finish_first_round_with_lynx(tab: BrowserTab) {
  click_cells(tab, ["1 & 1", "1 & 2", "1 & 4", "2 & 2", "3 & 4", "4 & 4"])
  tab.click("Next round")
}

pub fn play_to_the_end(tab: BrowserTab, puzzle: Puzzle) {
  for round in puzzle.rounds {
    for deal in round.before {
      if round.rules_out(deal) { tab.click(cell(deal.label())) }
    }

    tab.press("n")
  }
}

// What a tile draws for each round: the initials of those whose ears twitch, a dot for each ear
// that's still, and the round's number if it has no picture.
pub fn ears_on(tab: BrowserTab, tile: Str) -> List<Text> {
  rounds = "{tile} .small-rounds > span"
  var drawn = tab.texts(css(rounds))
  for at in 0..drawn.size {
    for (player, initial) in [("hare", "H"), ("fox", "F"), ("lynx", "L")] {
      ear = css("{rounds}:nth-child({at + 1}) .{player}")
      if tab.count(ear) == 0 { continue }
      is_twitching = tab.attribute(ear, "class") is some(class) and class.contains("twitching")
      drawn[at].add(if is_twitching { initial } else { "." })
    }
  }

  drawn
}

pub fn puzzle_named(name: Str) -> Puzzle {
  links.case_named(name)?.puzzle else panic("there's no such puzzle")
}

// Opens New deal, seats Lynx, and chooses the three facts, the two cards and the house rule.
pub fn set_table_with_lynx(tab: BrowserTab, choices: [Str]) {
  tab.click("New deal")
  tab.click("Lynx joins the table")
  for at, choice in choices {
    tab.type(css(".choices label:nth-child({at + 1}) select"), choice)
  }
}
