// The solver's records, which the browser keeps, by each puzzle's name.
import json { Json }
import storage
import ./attempt { Attempt }
import ./cases { Case }
import ./puzzle { Puzzle }
import ./record { Record }

data Progress { records: Map<Text, Record> = Map() }
Progress is Json { is_saved = true }

data RawProgress { records: Map<Text, json.RawJson> = Map() }
RawProgress is Json

live saved = storage.slot("twitching-ear", Progress {}, from_text: read_progress)

fn read_progress(text: Str) -> Progress? {
  if json.try_decode<Progress>(text) is some(whole) { return whole }

  // A record that's damaged mustn't take the rest with it.
  raw = try json.try_decode<RawProgress>(text)
  var records = Map<Text, Record>()
  for name, entry in raw.records {
    if json.try_decode<Record>(entry.text()) is some(record) { records[name] = record }
  }

  Progress { records }
}

pub fn record_of(name: Str) -> Record { @saved.value.records.get(name) else Record {} }

// A puzzle and its tile both get their place from here, so they agree.
pub fn attempt_at(name: Str, puzzle: Puzzle) -> Attempt { record_of(name).resume(puzzle) }

// These are the puzzles that rule 11 calls "begun". A puzzle's first move gives it a record, which
// it keeps. So one of these may still have an `untouched` tile, as it does after Undo, Play again
// or a check with no crosses.
pub fn names_with_records() -> Set<Text> { Set.of(@saved.value.records.keys()) }

pub fn save(name: Str, seen: Attempt, moved: Attempt) {
  @saved.change(it => it.records.get_or_insert(name, Record {}).note_move(seen, moved))
}

pub fn first_unsolved() -> Case? {
  cases.all.first_where(case => record_of(case.name).best_stars == 0)
}
