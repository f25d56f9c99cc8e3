// How far the solver has got with a puzzle.
import ./deals { Deal, are_distinct }
import ./knowledge { Ears }
import ./puzzle { Puzzle, Round, gone_for_good, is_honest, same_ears_same_rounds }

// What a check of the solver's crosses finds. `missed` deals should have been crossed out, and
// `mistaken` ones shouldn't.
pub type Verdict = blank | wrong(missed: Int, mistaken: Int) | right

// What a puzzle's tile says of it. Rounds are numbered from 1. An `untouched` puzzle has nothing to
// show for its moves, but it may have had some (see progress.names_with_records).
pub type Status = untouched | in_round(Int) | solved(Deal)

pub type Attempt {
  pub readonly puzzle: Puzzle,
  pub readonly rounds_done: Size,
  // These are this round's crosses. They're in pencil, so they don't change what the players know.
  pub readonly crossed: List<Deal>,
  pub readonly has_slipped: Bool,
  pub readonly has_had_hint: Bool,
}
  claim @rounds_done <= @puzzle.round_count()
  claim every deal in @crossed {
    @rounds_done < @puzzle.round_count() and @left_so_far().has(deal)
  }
  // The crosses are in the grid's order and none is there twice, so they can be counted.
  claim @crossed == @left_so_far().filter(deal => @crossed.has(deal))

// The other parameters are for resuming an attempt that was saved.
pub fn Attempt.new(
  puzzle: Puzzle,
  rounds_done: Size = 0,
  has_slipped: Bool = false,
  has_had_hint: Bool = false,
) -> Attempt {
  require rounds_done <= puzzle.round_count()

  Attempt { puzzle, rounds_done, crossed: [], has_slipped, has_had_hint }
}

pub fn Attempt.is_solved(self) -> Bool {
  claim result == (@left_so_far().size == 1)

  @rounds_done == @puzzle.round_count()
}

// What the finished rounds have left. Claims use this so as not to trust the code that finds the
// current round.
pub spec fn Attempt.left_so_far(self) -> [Deal] { @puzzle.left_after(@rounds_done) }

// The position of the round that's being played, or of the final one once the puzzle is solved.
pub fn Attempt.round_at(self) -> Size { min(@rounds_done, @puzzle.round_count() - 1) }

pub fn Attempt.round(self) -> read Round {
  claim if @is_solved() { result.after == @left_so_far() } else { result.before == @left_so_far() }
  claim is_honest(result, @puzzle.setup.briefing, @puzzle.truth())

  @puzzle.rounds()[@round_at()]
}

// The deals in play, which are those that no finished round has ruled out.
pub fn Attempt.standing(self) -> [Deal] {
  claim result == @left_so_far()
  claim are_distinct(result)

  if @is_solved() { @round().after } else { @round().before }
}

// What the ears are doing now. Once one deal is left, every player is certain of it.
pub fn Attempt.ears(self) -> Ears {
  claim result == @puzzle.setup.briefing.ears(@puzzle.truth(), @standing())

  if not @is_solved() { return @round().ears }
  Ears { hare: true, fox: true, lynx: @puzzle.setup.briefing.lynx.map(_ => true) }
}

// The next three are how the views learn of the true deal and the rounds, when it's time.
pub fn Attempt.answer(self) -> Deal? {
  claim result == (if @is_solved() { some(@puzzle.truth()) } else { none })

  if @is_solved() { @puzzle.truth() } else { none }
}

// What the ears have done in each round that has begun.
pub fn Attempt.history(self) -> List<Ears> {
  claim result.size == min(@rounds_done + 1, @puzzle.round_count())
  claim every at, ears in result { ears == @puzzle.rounds()[at].ears }

  @puzzle.rounds()[..@round_at() + 1].map(round => round.ears)
}

// The number of the finished round that ruled a deal out.
pub fn Attempt.fell_in(self, deal: Deal) -> Int? {
  claim (result is not none) == (@puzzle.setup.deck.allows(deal) and not @left_so_far().has(deal))
  claim if result is some(number) {
    1 <= number <= @rounds_done and @puzzle.rounds()[number - 1].rules_out(deal)
  }

  proof gone_for_good(@puzzle, @rounds_done, deal)
  @puzzle.rounds()[..@rounds_done].find_where(round => round.rules_out(deal)).map(at => at + 1)
}

pub fn Attempt.status(self) -> Status {
  claim (result == :untouched)
    == (@crossed.is_empty() and @rounds_done == 0 and not @has_slipped and not @has_had_hint)
  claim if result is :in_round(number) { number == @rounds_done + 1 }

  // It never names a deal while there's another to choose from, nor a round that isn't being
  // played.
  claim (result is :solved(_)) == (@left_so_far().size == 1)
  claim if result is :solved(deal) { @left_so_far() == [deal] and deal == @puzzle.truth() }
  claim if result is :in_round(number) {
    1 <= number <= @puzzle.round_count() and @puzzle.rounds()[number - 1].before == @standing()
  }

  if @answer() is some(deal) { return :solved(deal) }
  if self == Attempt(@puzzle) { :untouched } else { :in_round(@rounds_done + 1) }
}

// Two attempts that have seen the same ears so far get the same answers, whatever was dealt and
// whatever the ears will do later.
pub proof fn nothing_is_told_early(one: Attempt, other: Attempt, deal: Deal) {
  require one.puzzle.setup == other.puzzle.setup and one.rounds_done == other.rounds_done
  require every at in 0..=one.rounds_done { one.history().get(at) == other.history().get(at) }
  claim one.standing() == other.standing() and one.ears() == other.ears()
  claim one.answer() == other.answer() and one.fell_in(deal) == other.fell_in(deal)
  claim one.status() == other.status() or one.status() == :untouched or other.status() == :untouched

  same_ears_same_rounds(one.puzzle, other.puzzle, one.rounds_done)
}

// Whatever the solver does, the true deal stays on the grid, and in the end it's alone there.
pub proof fn the_truth_is_left(attempt: Attempt) {
  claim attempt.standing().has(attempt.puzzle.truth())
  claim if attempt.is_solved() { attempt.standing() == [attempt.puzzle.truth()] }
}

// Replaces this round's crosses, leaving out any deal that isn't in play.
pub fn Attempt.set_crosses(edit self, wanted: [Deal]) {
  claim identical(self, Attempt { ..old self, crossed: @crossed })
  claim every deal: Deal {
    @crossed.has(deal) == (wanted.has(deal) and @standing().has(deal) and not @is_solved())
  }

  if @is_solved() { return }
  @crossed = @standing().filter(deal => wanted.has(deal))
}

pub fn Attempt.mark(edit self, deals: [Deal], is_crossed: Bool) {
  claim identical(self, Attempt { ..old self, crossed: @crossed })
  claim every deal in @standing() {
    @crossed.has(deal)
      == (if deals.has(deal) { is_crossed and not @is_solved() } else { (old @crossed).has(deal) })
  }

  @set_crosses(
    if is_crossed { @crossed + deals } else { @crossed.filter(deal => not deals.has(deal)) }
  )
}

pub fn Attempt.invert(edit self) {
  claim identical(self, Attempt { ..old self, crossed: @crossed })
  claim every deal in @standing() {
    @is_solved() or @crossed.has(deal) != (old @crossed).has(deal)
  }

  @set_crosses(@standing().filter(deal => not @crossed.has(deal)))
}

pub fn Attempt.note_hint(edit self) {
  claim identical(self, Attempt { ..old self, has_had_hint: old @has_had_hint or not @is_solved() })

  if not @is_solved() { @has_had_hint = true }
}

// The deals that this round rules out, but that aren't crossed out.
pub fn Attempt.missed(self) -> List<Deal> {
  @round().before.filter(deal => @round().rules_out(deal) and not @crossed.has(deal))
}

// The deals that are crossed out, but that this round leaves possible.
pub fn Attempt.mistaken(self) -> List<Deal> { @crossed.filter(deal => @round().after.has(deal)) }

// Whether a deal would make the ears do what the true one does now.
pub spec fn Attempt.fits_the_ears(self, deal: Deal) -> Bool {
  briefing = @puzzle.setup.briefing
  briefing.ears(deal, @left_so_far()) == briefing.ears(@puzzle.truth(), @left_so_far())
}

// Whether the crosses are on just the deals that would have made the ears do something else.
pub spec fn Attempt.are_crosses_right(self) -> Bool {
  every deal in @left_so_far() { @crossed.has(deal) != @fits_the_ears(deal) }
}

// Finishes the round if its crosses are right. A check with no crosses at all isn't a slip, since
// the second half of a double click would be one.
pub fn Attempt.check(edit self) -> Verdict {
  claim (result == :right) == (not (old @crossed).is_empty() and (old self).are_crosses_right())
  claim @rounds_done == old @rounds_done + (if result == :right { 1 } else { 0 })
  claim if result == :right {
    not (old @crossed).has(@puzzle.truth()) and @crossed.is_empty()
  } else {
    @crossed == old @crossed
  }

  claim identical(@puzzle, old @puzzle) and @has_had_hint == old @has_had_hint
  claim (result == :blank) == (old @crossed).is_empty()
  claim @has_slipped == (old @has_slipped or result is :wrong(_, _))
  claim if result is :wrong(missed, mistaken) {
    missed == @left_so_far().count(deal => not @fits_the_ears(deal) and not @crossed.has(deal))
      and mistaken == @crossed.count(deal => @fits_the_ears(deal))
  }

  // What leaves the grid is what the solver crossed out, and nothing else.
  claim every deal: Deal {
    @standing().has(deal)
      == ((old self).standing().has(deal) and not (result == :right and (old @crossed).has(deal)))
  }

  if @crossed.is_empty() { return :blank }
  wrong = @missed() + @mistaken()
  if wrong.first() is some(deal) {
    prove @round().before.has(deal) and @crossed.has(deal) == @round().after.has(deal)
    @has_slipped = true
    return :wrong(@missed().size, @mistaken().size)
  }

  @crossed = []
  @rounds_done += 1
  :right
}

// There's a star for solving the puzzle, one for passing every check, and one for taking no hint.
pub fn Attempt.stars(self) -> Int {
  claim (result == 0) == (not @is_solved())
  claim (result == 3) == (@is_solved() and not @has_slipped and not @has_had_hint)
  claim (result == 1) == (@is_solved() and @has_slipped and @has_had_hint)
  claim 0 <= result <= 3

  if @is_solved() { 3 - Int(@has_slipped) - Int(@has_had_hint) } else { 0 }
}
