// The state of the puzzle that's on the screen.
import extra/undo { History }
import ./attempt { Attempt, Verdict }
import ./commands { Order }
import ./deals { Deal }
import ./hints { Nudge }
import ./knowledge { Player }
import ./progress
import ./puzzle { Puzzle }
import ./remark { Remark }
import ./wording

// Each of these takes away the verdict and the explanation. Undo goes after another tab's move,
// since it would erase that tab's work. A new round counts whichever tab began it, and so do the
// puzzle's end and Play again.
table Change | keeps_room: Bool | keeps_undo: Bool {
  own_cross  | true             | true
  other_tab  | true             | false
  new_round  | false            | false
}

pub helper game(name: Text, puzzle: Puzzle) {
  // This follows what's saved, so every tab has the same one.
  pub live attempt = progress.attempt_at(name, puzzle)

  // The attempt that this tab's history, verdict and hints are about.
  var as_left = copy @attempt

  // Undo reaches back only to the start of the round.
  pub var history = History<List<Deal>>.new()

  // What the last check found, and the last explanation that was asked for.
  pub var verdict: Remark<Verdict> = :unsaid
  pub var nudge: Remark<Nudge> = :unsaid

  // The player whose view of the grid is shown.
  pub var lens: Player? = none

  // The deal that the pointer or the focus is on.
  pub var pointed: Deal? = none

  pub live briefing = puzzle.setup.briefing
  pub live has_lynx = @briefing.has_lynx()
  pub live nudged: Deal? = if @nudge is :shown(given, _) { given.deal() } else { none }

  // The deal whose lookalikes are shown. One that has gone can be pointed at, but not supposed.
  pub live supposed: Deal? = match @pointed {
    _ if @attempt.is_solved() => none
    some(deal) if @attempt.standing().has(deal) => deal
    else => @nudged
  }

  pub fn point_at(deal: Deal?) { @pointed = deal }

  // A change that `continues` the last one is undone along with it.
  pub fn mark(deals: [Deal], is_crossed: Bool, continues: Bool = false) {
    var moved = copy @attempt
    moved.mark(deals, is_crossed)
    if moved.crossed == @attempt.crossed { return }
    if not continues { @history.record(@attempt.crossed) }
    save_marks(moved)
  }

  pub fn invert() {
    @history.record(@attempt.crossed)
    var moved = copy @attempt
    moved.invert()
    save_marks(moved)
  }

  pub fn undo() {
    var crossed = copy @attempt.crossed
    if @history.undo(edit crossed) { restore(crossed) }
  }

  pub fn redo() {
    var crossed = copy @attempt.crossed
    if @history.redo(edit crossed) { restore(crossed) }
  }

  pub fn check() {
    var moved = copy @attempt
    given = moved.check()
    if given == :right { clear_after(:new_round) }
    if not moved.is_solved() { @verdict = :shown(given, wording.verdict(given, moved)) }
    save(moved)
  }

  pub fn toggle_lens(player: Player) {
    @lens = if @lens == player { none } else { player }
    note_hint()
  }

  pub fn ask_for_nudge() {
    now = copy @attempt
    if now.is_solved() { return }
    given = hints.nudge(now)
    @nudge = :shown(given, wording.nudge(given, now))
    @pointed = none
    note_hint()
  }

  pub fn start_over() {
    clear_after(:new_round)
    save(Attempt(puzzle))
  }

  pub fn obey(order: Order) {
    if @attempt.is_solved() { return }
    match order {
      :check => check()
      :invert => invert()
      :undo => undo()
      :redo => redo()
      :see_as_hare => toggle_lens(:hare)
      :see_as_fox => toggle_lens(:fox)
      :see_as_lynx => toggle_lens(:lynx)
      :explain => ask_for_nudge()
    }
  }

  task follow_other_tabs {
    restart on @attempt

    catch_up()
  }

  fn restore(crossed: [Deal]) {
    var moved = copy @attempt
    moved.set_crosses(crossed)
    save_marks(moved)
  }

  fn note_hint() {
    var moved = copy @attempt
    moved.note_hint()
    save(moved)
  }

  fn save_marks(moved: Attempt) {
    clear_after(:own_cross)
    save(moved)
  }

  // A tab that was frozen may only learn here that another has moved.
  fn save(moved: Attempt) {
    progress.save(name, @as_left, moved)
    leave_at(moved)
    catch_up()
  }

  fn catch_up() {
    if @attempt == @as_left { return }
    is_same_round = @attempt.rounds_done == @as_left.rounds_done
    clear_after(if is_same_round { :other_tab } else { :new_round })
    leave_at(copy @attempt)
  }

  // A lens is a hint, so it's only on while an unsolved attempt has had one.
  fn leave_at(latest: Attempt) {
    @as_left = latest
    if latest.is_solved() or not latest.has_had_hint { @lens = none }
  }

  // Nothing else takes away a verdict, an explanation or Undo's history.
  fn clear_after(change: Change) {
    if change.keeps_room {
      @verdict.spend()
      @nudge.spend()
    } else {
      @verdict = :unsaid
      @nudge = :unsaid
    }

    if not change.keeps_undo { @history.clear() }
  }
}
