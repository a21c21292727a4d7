// All that one run finds out, from the bytes of its files.
import ./archive { Record, Reject }
import ./history { History, Settings }
import ./neighbors { Neighbors }

pub data File { name: Text, contents: List<u8> }

pub data Findings {
  satellite: Int,
  history: History,
  others: List<Record>,  // the records of every other satellite
  rejects: List<Reject>,
}

// Why there's no history to sift.
pub type NoSubject = no_records(first_reject: Text?) | not_found(Int) | no_majority

pub fn NoSubject.message(self) -> Text {
  match self {
    :no_records(none) => "the archive is empty"
    :no_records(some(reject)) => "the archive has no valid record ({reject})"
    :not_found(satellite) => "the archive has no valid record of satellite {satellite}"
    :no_majority => "no satellite has most of the records, so choose one with --satellite"
  }
}

pub fn examine(files: [File], wanted: Int?, settings: Settings) -> Findings {
  var records = List<Record>(), rejects = List<Reject>()
  for file in files {
    found = archive.read(file.name, file.contents)
    records.extend(found.records)
    rejects.extend(found.rejects)
  }

  if records.is_empty() {
    fail NoSubject.no_records(rejects.first().map(reject => {
      "{reject.place.file}, line {reject.place.line}: {reject.damage.message()}"
    }))
  }

  satellite = wanted else majority(records) else fail NoSubject.no_majority
  own = records.filter(record => record.set.satellite == satellite)
  if own.is_empty() { fail NoSubject.not_found(satellite) }
  others = records.filter(record => record.set.satellite != satellite)
  Findings {
    satellite,
    history: history.sift(own, Neighbors.of(others), settings),
    others,
    rejects,
  }
}

fn majority(records: [Record]) -> Int? {
  var counts = Map<Int, Int>()
  for record in records { counts.increment(record.set.satellite) }
  for satellite, count in counts {
    if count > records.size / 2 { return satellite }
  }

  none
}
