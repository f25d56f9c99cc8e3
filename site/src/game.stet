// The state of the puzzle that's on the screen.
import ./attempt { Attempt, Verdict }
import ./deals { Deal }
import ./puzzle { Puzzle }

pub helper game(puzzle: Puzzle) {
  pub var attempt = Attempt(puzzle)

  // What the latest check found. It's dropped as soon as a cross changes.
  pub var verdict: Verdict? = none

  // The deal that the pointer or the focus is on.
  pub var pointed: Deal? = none

  pub live briefing = puzzle.setup.briefing

  // A deal that has gone can be pointed at, but no longer supposed.
  pub live supposed = if @pointed is some(deal) and @attempt.standing().has(deal) {
    @pointed
  } else {
    none
  }

  pub fn point_at(deal: Deal?) { @pointed = deal }

  pub fn toggle(deal: Deal) {
    @attempt.mark([deal], not @attempt.crossed.has(deal))
    @verdict = none
  }

  pub fn invert() {
    @attempt.invert()
    @verdict = none
  }

  pub fn check() { @verdict = @attempt.check() }
}
