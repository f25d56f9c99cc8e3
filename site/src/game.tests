import test_tabs { BrowserTab, css, open_tab }
import ./playing { cell }

with test_tabs

// These are the first case's deals, by the round that rules them out. helpers.tests shows why.
const going: List<List<Text>> = [["1 & 1", "1 & 3", "2 & 2"], ["2 & 3", "3 & 3"], ["1 & 2"]]
const all_deals: List<Text> = going.flat_map(deals => deals).sorted()

type Place = Int where 0 <= it < 6
type Step = click(Place) | invert | undo | redo | check | solve_round | hint | reload | play_again
type Steps = List<Step> where it.size <= 20

// What the solver would expect the page to remember.
data Notes {
  rounds_done: Int = 0,
  crossed: List<Text> = [],
  undone: List<List<Text>> = [],
  earlier: List<List<Text>> = [],
  has_slipped: Bool = false,
  has_had_hint: Bool = false,
  best_stars: Int = 0,
}

fn Notes.is_solved(self) -> Bool { @rounds_done == 2 }

fn Notes.without_undo(self) -> Notes { Notes { ..self, undone: [], earlier: [] } }

fn Notes.in_play(self) -> List<Text> {
  if @is_solved() { [] } else { going[@rounds_done..].flat_map(deals => deals).sorted() }
}

fn Notes.flip(edit self, flipped: [Text]) {
  @earlier.push(@crossed)
  @undone = []
  @crossed = @in_play().filter(deal => @crossed.has(deal) != flipped.has(deal))
}

fn Notes.check(edit self) {
  if @crossed != going[@rounds_done] {
    if not @crossed.is_empty() { @has_slipped = true }
    return
  }

  self = Notes { ..self, rounds_done: @rounds_done + 1, crossed: [], undone: [], earlier: [] }
  if @is_solved() {
    @best_stars = max(@best_stars, 3 - Int(@has_slipped) - Int(@has_had_hint))
  }
}

fn take_step(tab: BrowserTab, edit notes: Notes, step: Step) {
  match step {
    :reload => {
      tab.reload()
      notes = notes.without_undo()
    }
    :play_again => if notes.is_solved() {
      tab.click("Play again")
      notes = Notes { best_stars: notes.best_stars }
    }

    // Once the cards are face up, the keys do nothing.
    _ if notes.is_solved() => for key in ["i", "ctrl+z", "e", "n"] { tab.press(key) }
    :click(at) => if notes.in_play().has(all_deals[at]) {
      tab.click(cell(all_deals[at]))
      notes.flip([all_deals[at]])
    }
    :invert => {
      tab.press("i")
      notes.flip(all_deals)
    }
    :undo => {
      tab.press("ctrl+z")
      if notes.earlier.pop() is some(last) { notes.undone.push(replace(edit notes.crossed, last)) }
    }
    :redo => {
      tab.press("ctrl+shift+z")
      if notes.undone.pop() is some(next) { notes.earlier.push(replace(edit notes.crossed, next)) }
    }
    :hint => {
      tab.press("e")
      notes.has_had_hint = true
    }
    :check => {
      tab.press("n")
      notes.check()
    }
    :solve_round => {
      for at, deal in all_deals {
        if notes.crossed.has(deal) != going[notes.rounds_done].has(deal) {
          take_step(tab, edit notes, :click(at))
        }
      }

      take_step(tab, edit notes, :check)
    }
  }
}

fn Notes.line(self) -> List<Text> {
  if @is_solved() { return ["It was 1 & 2"] }
  is_begun = @crossed.size > 0 or @rounds_done > 0 or @has_slipped or @has_had_hint
  if is_begun { ["Round {@rounds_done + 1} of 2"] } else { [] }
}

fn expect_notes(tab: BrowserTab, notes: Notes) {
  if notes.is_solved() {
    awards = [
      ("Solved", true),
      ("No slips", not notes.has_slipped),
      ("No hints", not notes.has_had_hint),
    ]
    expect tab.texts(css(".awards .won"))
      == awards.filter(award => award.1).map(award => copy award.0)
    return
  }

  expect tab.texts(css(".rounds h3")) == ["Round {notes.rounds_done + 1} of 2"]
  expect all_deals.filter(deal => tab.attribute(cell(deal), "aria-pressed") == "true")
    == notes.crossed
  expect tab.texts(css(".tally")) == ["{notes.crossed.size} of {notes.in_play().size} crossed out"]
  expect tab.is_disabled("Undo") == notes.earlier.is_empty()
  expect tab.is_disabled("Redo") == notes.undone.is_empty()
}

test "any mix of moves, undo and reloads leaves the crosses, stars and tile that it should" (
  steps: Steps,
) {
  set_time_limit(120s)
  (tab, onlooker) = (open_tab("/?case=the-tell"), open_tab("/?case=leftovers"))
  onlooker.click("Cases")
  var notes = Notes {}

  // The last steps reach the ending, where a forgotten slip or hint would show.
  for step in steps + [:solve_round, :solve_round] {
    take_step(tab, edit notes, step)
    expect_notes(tab, notes)
    expect onlooker.texts(css(".tile .line")) == notes.line()
  }

  tab.click("Cases")
  expect tab.count(css(".casebook .won")) == notes.best_stars
}

data Turn { is_second_tab: Bool, step: Step }
type Turns = List<Turn> where it.size <= 12

test "two tabs play one game, whichever of them each move is made in" (turns: Turns) {
  set_time_limit(180s)
  tabs = [open_tab("/?case=the-tell"), open_tab("/?case=the-tell")]
  var notes = [Notes {}, Notes {}]
  last_turns = [false, true].map(is_second_tab => Turn { is_second_tab, step: :solve_round })
  for turn in turns + last_turns {
    (here, there) = (Int(turn.is_second_tab), Int(not turn.is_second_tab))
    take_step(tabs[here], edit notes[here], turn.step)

    // The other tab's Undo would now erase this one's work.
    shared = notes[here].without_undo()
    if shared != notes[there].without_undo() { notes[there] = shared }
    for at, tab in tabs { expect_notes(tab, notes[at]) }
  }

  tabs[0].click("Cases")
  expect tabs[0].count(css(".casebook .won")) == notes[0].best_stars
}
