stet 56 sha384:658c0ceddce032c2ec93ad0d6c2df790ca35b82e3f3ce2910de0543e517042ed50e513aa28f6096ac7d51be6bb79e9c1

// The sites that the page may load from or send to. It checks each address against this as it runs (stet doc NEEDS, Pages).
limits site
  may connect to self

  // No view can read the answer, a later round or which deals this round rules out. It has to ask
  // an Attempt, which tells only what the solver may know by now.
  only site/src/attempt, site/src/dealer, site/src/hints, site/src/recap may use site/src/puzzle.Puzzle.truth
  only site/src/attempt, site/src/recap may use site/src/puzzle.Puzzle.rounds, site/src/puzzle.Puzzle.round_against
  only site/src/hints may use site/src/attempt.Attempt.round, site/src/attempt.Attempt.missed, site/src/attempt.Attempt.mistaken
  only site/src/game may use site/src/hints.nudge
  only site/src/ending may use site/src/recap.stet

  // Nor can a view make an Attempt that's further on, and ask that.
  only site/src/game, site/src/record may use site/src/attempt.Attempt.new
  only site/src/game may use site/src/attempt.Attempt.check, site/src/progress.save
  only site/src/progress may use site/src/record.Record.resume
  only site/src/game, site/src/tile may use site/src/progress.attempt_at

ui site/
