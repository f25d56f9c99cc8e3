// The state of the puzzle that's on the screen.
import extra/undo { History }
import ./attempt { Attempt, Verdict }
import ./commands { Order }
import ./deals { Deal }
import ./hints { Nudge }
import ./knowledge { Player }
import ./progress
import ./puzzle { Puzzle }

pub helper game(name: Text, puzzle: Puzzle) {
  pub var attempt = progress.record_of(name).resume(puzzle)

  // Undo reaches back only to the start of the round.
  pub var history = History<List<Deal>>.new()

  // These two are about the crosses as they were, so they're dropped as soon as one changes.
  pub var verdict: Verdict? = none
  pub var nudge: Nudge? = none

  // The player whose view of the grid is shown.
  pub var lens: Player? = none

  // The deal that the pointer or the focus is on.
  pub var pointed: Deal? = none

  pub live briefing = puzzle.setup.briefing
  pub live nudged: Deal? = @nudge?.deal()

  // The deal whose lookalikes are shown. One that has gone can be pointed at, but not supposed.
  pub live supposed: Deal? = match @pointed {
    _ if @attempt.is_solved() => none
    some(deal) if @attempt.standing().has(deal) => deal
    else => @nudged
  }

  pub fn point_at(deal: Deal?) { @pointed = deal }

  // A change that `continues` the last one is undone along with it.
  pub fn mark(deals: [Deal], is_crossed: Bool, continues: Bool = false) {
    before = copy @attempt.crossed
    @attempt.mark(deals, is_crossed)
    if @attempt.crossed == before { return }
    if not continues { @history.record(before) }
    after_marking()
  }

  pub fn invert() {
    @history.record(@attempt.crossed)
    @attempt.invert()
    after_marking()
  }

  pub fn undo() {
    var crossed = copy @attempt.crossed
    if @history.undo(edit crossed) { restore(crossed) }
  }

  pub fn redo() {
    var crossed = copy @attempt.crossed
    if @history.redo(edit crossed) { restore(crossed) }
  }

  pub fn check() {
    @verdict = @attempt.check()
    if @verdict == :right {
      @nudge = none
      @history.clear()
    }

    if @attempt.is_solved() { @lens = none }
    save()
  }

  pub fn toggle_lens(player: Player) {
    @lens = if @lens == player { none } else { player }
    @attempt.note_hint()
    save()
  }

  pub fn ask_for_nudge() {
    now = copy @attempt
    if now.is_solved() { return }
    @nudge = hints.nudge(now)
    @pointed = none
    @attempt.note_hint()
    save()
  }

  pub fn start_over() {
    @attempt = Attempt(puzzle)
    @history.clear()
    after_marking()
  }

  pub fn obey(order: Order) {
    if @attempt.is_solved() { return }
    match order {
      :check => check()
      :invert => invert()
      :undo => undo()
      :redo => redo()
      :see_as_hare => toggle_lens(:hare)
      :see_as_fox => toggle_lens(:fox)
      :explain => ask_for_nudge()
    }
  }

  fn restore(crossed: [Deal]) {
    @attempt.set_crosses(crossed)
    after_marking()
  }

  fn after_marking() {
    @verdict = none
    @nudge = none
    save()
  }

  fn save() { progress.save(name, @attempt) }
}
