// The state of the puzzle that's on the screen.
import extra/undo { History }
import ./attempt { Attempt, Verdict }
import ./commands { Order }
import ./deals { Deal }
import ./hints { Nudge }
import ./knowledge { Player }
import ./progress
import ./puzzle { Puzzle }
import ./wording

pub helper game(name: Text, puzzle: Puzzle) {
  // This follows what's saved, so every tab has the same one.
  pub live attempt = progress.attempt_at(name, puzzle)

  // The attempt that this tab's history, verdict and hints are about.
  var as_left = copy @attempt

  // Undo reaches back only to the start of the round.
  pub var history = History<List<Deal>>.new()

  // These two are about the crosses as they were, so they're dropped as soon as one changes.
  pub var verdict: Verdict? = none
  pub var nudge: Nudge? = none

  // Their words outlast them until the round is over, so that the page can keep their room.
  pub var verdict_words = ""
  pub var nudge_words = ""

  // The player whose view of the grid is shown.
  pub var lens: Player? = none

  // The deal that the pointer or the focus is on.
  pub var pointed: Deal? = none

  pub live briefing = puzzle.setup.briefing
  pub live has_lynx = @briefing.seats(:lynx)
  pub live nudged: Deal? = @nudge?.deal()

  // The deal whose lookalikes are shown. One that has gone can be pointed at, but not supposed.
  pub live supposed: Deal? = match @pointed {
    _ if @attempt.is_solved() => none
    some(deal) if @attempt.standing().has(deal) => deal
    else => @nudged
  }

  pub fn point_at(deal: Deal?) { @pointed = deal }

  // A change that `continues` the last one is undone along with it.
  pub fn mark(deals: [Deal], is_crossed: Bool, continues: Bool = false) {
    var moved = copy @attempt
    moved.mark(deals, is_crossed)
    if moved.crossed == @attempt.crossed { return }
    if not continues { @history.record(@attempt.crossed) }
    save_marks(moved)
  }

  pub fn invert() {
    @history.record(@attempt.crossed)
    var moved = copy @attempt
    moved.invert()
    save_marks(moved)
  }

  pub fn undo() {
    var crossed = copy @attempt.crossed
    if @history.undo(edit crossed) { restore(crossed) }
  }

  pub fn redo() {
    var crossed = copy @attempt.crossed
    if @history.redo(edit crossed) { restore(crossed) }
  }

  pub fn check() {
    var moved = copy @attempt
    given = moved.check()
    if given == :right {
      @nudge = none
      @history.clear()
      forget_words()
    }

    @verdict = given
    @verdict_words = wording.verdict(given, moved)
    if moved.is_solved() { @lens = none }
    save(moved)
  }

  pub fn toggle_lens(player: Player) {
    @lens = if @lens == player { none } else { player }
    note_hint()
  }

  pub fn ask_for_nudge() {
    now = copy @attempt
    if now.is_solved() { return }
    given = hints.nudge(now)
    @nudge = given
    @nudge_words = wording.nudge(given, now)
    @pointed = none
    note_hint()
  }

  pub fn start_over() {
    @history.clear()
    forget_words()
    save_marks(Attempt(puzzle))
  }

  pub fn obey(order: Order) {
    if @attempt.is_solved() { return }
    match order {
      :check => check()
      :invert => invert()
      :undo => undo()
      :redo => redo()
      :see_as_hare => toggle_lens(:hare)
      :see_as_fox => toggle_lens(:fox)
      :see_as_lynx => toggle_lens(:lynx)
      :explain => ask_for_nudge()
    }
  }

  task follow_other_tabs {
    restart on @attempt

    catch_up()
  }

  fn restore(crossed: [Deal]) {
    var moved = copy @attempt
    moved.set_crosses(crossed)
    save_marks(moved)
  }

  fn note_hint() {
    var moved = copy @attempt
    moved.note_hint()
    save(moved)
  }

  fn forget_words() {
    @verdict_words = ""
    @nudge_words = ""
  }

  fn save_marks(moved: Attempt) {
    @verdict = none
    @nudge = none
    save(moved)
  }

  // A tab that was frozen may only learn here that another has moved.
  fn save(moved: Attempt) {
    progress.save(name, @as_left, moved)
    @as_left = moved
    catch_up()
  }

  // After another tab's move, Undo would erase its work, and the verdict and nudge may be untrue.
  fn catch_up() {
    if @attempt == @as_left { return }
    if @attempt.rounds_done != @as_left.rounds_done { forget_words() }
    @as_left = @attempt
    @history.clear()
    @verdict = none
    @nudge = none
    if @attempt.is_solved() or not @attempt.has_had_hint { @lens = none }
  }
}
