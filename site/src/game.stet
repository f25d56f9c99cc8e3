// The state of the puzzle that's on the screen.
import ./attempt { Verdict }
import ./deals { Deal }
import ./hints { Nudge }
import ./knowledge { Player }
import ./progress
import ./puzzle { Puzzle }

pub helper game(name: Text, puzzle: Puzzle) {
  pub var attempt = progress.record_of(name).resume(puzzle)

  // These two are about the crosses as they were, so they're dropped as soon as one changes.
  pub var verdict: Verdict? = none
  pub var nudge: Nudge? = none

  // The player whose view of the grid is shown.
  pub var lens: Player? = none

  // The deal that the pointer or the focus is on.
  pub var pointed: Deal? = none

  pub live briefing = puzzle.setup.briefing
  pub live nudged: Deal? = @nudge?.deal()

  // The deal whose lookalikes are shown. One that has gone can be pointed at, but not supposed.
  pub live supposed: Deal? = match @pointed {
    _ if @attempt.is_solved() => none
    some(deal) if @attempt.standing().has(deal) => deal
    else => @nudged
  }

  pub fn point_at(deal: Deal?) { @pointed = deal }

  pub fn toggle(deal: Deal) {
    @attempt.mark([deal], not @attempt.crossed.has(deal))
    after_marking()
  }

  pub fn invert() {
    @attempt.invert()
    after_marking()
  }

  pub fn check() {
    @verdict = @attempt.check()
    if @verdict == :right { @nudge = none }
    if @attempt.is_solved() { @lens = none }
    save()
  }

  pub fn toggle_lens(player: Player) {
    @lens = if @lens == player { none } else { player }
    @attempt.note_hint()
    save()
  }

  pub fn ask_for_nudge() {
    if @attempt.is_solved() { return }
    @nudge = hints.nudge(@attempt)
    @attempt.note_hint()
    save()
  }

  fn after_marking() {
    @verdict = none
    @nudge = none
    save()
  }

  fn save() { progress.save(name, @attempt) }
}
