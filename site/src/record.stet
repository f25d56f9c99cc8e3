// What's saved about each puzzle. It may have been edited by hand, so none of it is trusted.
import json { Json }
import ./attempt { Attempt }
import ./deals { Deal }
import ./puzzle { Puzzle }

pub type Stars = Int where 0 <= it <= 3

pub data Record {
  rounds_done: Int = 0,
  crossed: List<Deal> = [],
  has_slipped: Bool = false,
  has_had_hint: Bool = false,
  best_stars: Stars = 0,
}

pub Record is Json

// Notes a move from `seen` to `moved`. If the record has gone on from `seen`, that was another
// tab's work, so the move is dropped.
pub fn Record.note_move(edit self, seen: Attempt, moved: Attempt) {
  claim if (old self).resume(seen.puzzle) == seen {
    @resume(moved.puzzle) == moved and @best_stars == max(old @best_stars, moved.stars())
  } else {
    identical(self, old self)
  }

  if @resume(seen.puzzle) == seen { @update(moved) }
}

// Notes where an attempt stands. Playing again never loses the stars that have been won.
fn Record.update(edit self, attempt: Attempt) {
  claim @best_stars == max(old @best_stars, attempt.stars())

  // A reload neither loses the solver's place nor wipes out a slip or a hint.
  claim @resume(attempt.puzzle) == attempt

  self = Record {
    rounds_done: attempt.rounds_done,
    crossed: attempt.crossed,
    has_slipped: attempt.has_slipped,
    has_had_hint: attempt.has_had_hint,
    best_stars: max(@best_stars, attempt.stars()),
  }
}

pub fn Record.resume(self, puzzle: Puzzle) -> Attempt {
  claim result.puzzle == puzzle

  // A record that doesn't fit its puzzle never gives away a round.
  claim result.rounds_done == @rounds_done or result.rounds_done == 0

  rounds_done = if 0 <= @rounds_done <= puzzle.round_count() { @rounds_done } else { 0 }
  var attempt = Attempt(
    puzzle,
    rounds_done: rounds_done,
    has_slipped: @has_slipped,
    has_had_hint: @has_had_hint,
  )
  attempt.set_crosses(@crossed)
  attempt
}
