// The solver's records, which the browser keeps, by each puzzle's name.
import json { Json }
import storage
import ./attempt { Attempt }
import ./cases { Case }
import ./record { Record }

data Progress { records: Map<Text, Record> = Map() }
Progress is Json

live saved = storage.slot("twitching-ear", Progress {})

pub fn record_of(name: Str) -> Record { @saved.value.records.get(name) else Record {} }

pub fn has_begun(name: Str) -> Bool { @saved.value.records.has(name) }

pub fn save(name: Str, seen: Attempt, moved: Attempt) {
  @saved.change(it => it.records.get_or_insert(name, Record {}).note_move(seen, moved))
}

pub fn first_unsolved() -> Case? {
  cases.all.first_where(case => record_of(case.name).best_stars == 0)
}
