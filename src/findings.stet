// All that one run finds out, from the bytes of its files.
import ./archive { Archive, Record, Reject }
import ./cutoff
import ./decay { Decay, Reference }
import ./history { History }
import ./maneuvers { Maneuver }
import ./neighbors { Neighbors }
import ./scope { Scope }
import ./settings { Settings }
import ./sifting
import ./verdicts { Assessed, has_grounds, has_row, is_assessed, own_rows, unseen_in }
import ./weeks

pub data File { name: Text, contents: List<u8> }

// The satellite to sift, if one was asked for, and those to compare its decay with.
pub data Subjects { wanted: Int? = none, references: List<Int> = [] }

pub data Findings {
  satellite: Int,
  persist: Int,
  uncut: History,     // all of the satellite's records, sifted
  reviewed: History,  // the part of that which is under review
  changes: List<Assessed>,
  decays: List<Decay>,     // one for each reference
  unseen: List<Maneuver>,  // the maneuvers under review that explain no change and no shift
  others: List<Record>,    // the records of every other satellite
  rejects: List<Reject>,
}

// Why there's no history to sift.
pub type NoSubject =
  | no_records(first_reject: Text?)
  | not_found(Int)
  | no_majority
  | none_since(satellite: Int)

pub fn NoSubject.message(self) -> Text {
  match self {
    :no_records(none) => "the archive is empty"
    :no_records(some(reject)) => "the archive has no valid record ({reject})"
    :not_found(satellite) => "the archive has no valid record of satellite {satellite}"
    :no_majority => "no satellite has most of the records, so choose one with --satellite"
    :none_since(satellite) => "no record of satellite {satellite} from --since on can be kept"
  }
}

pub fn examine(
  files: [File],
  subjects: Subjects,
  log: List<Maneuver>?,
  settings: Settings,
  since: Moment? = none,
) -> Findings {
  // All that was read is kept or is listed, just once, and nothing else is.
  claim if succeeds {
    if read_all(files) returns all {
      is_permutation(result.records(), all.records) and identical(result.rejects, all.rejects)
    }
  }

  // The cleaned history is all of one satellite's, and it's the one that was asked for.
  claim if succeeds {
    (subjects.wanted is none or subjects.wanted == result.satellite)
      and every record in result.reviewed.kept { record.set.satellite == result.satellite }
      and every record in result.others { record.set.satellite != result.satellite }
  }

  // A satellite that's asked for is sifted if it has any record at all, and each reference does.
  // With `since`, one of its kept records has to be that late.
  claim if read_all(files) returns all {
    if subjects.wanted is some(satellite)
        and has_record(all.records, satellite)
        and (if since is some(start) {
          history_of(satellite, all.records, settings) returns alone
            and any record in alone.kept { start <= record.epoch() }
        })
        and every reference in subjects.references { has_record(all.records, reference) } {
      succeeds
    }
  }

  // What `sift` promises still holds of the history that's reported.
  claim if succeeds { result.reviewed.is_coherent() }

  // The whole history is under review, or else the part of it from `since` on.
  claim if succeeds {
    match since {
      none => identical(result.reviewed, result.uncut)
      some(start) => cutoff.has_records_since(result.reviewed, result.uncut, start)
        and cutoff.has_changes_since(result.reviewed.changes, result.uncut.changes, start)
    }
  }

  // Nothing that was over before `since` is left to be the answer, or to be listed as unseen.
  claim if succeeds and since is some(start) {
    (every each in result.changes { start <= each.change.end })
      and every maneuver in result.unseen { start <= maneuver.end }
  }

  // Each change under review is there, with the verdict that it has in the whole history.
  claim if succeeds {
    past = result.uncut.changes.size - result.changes.size
    result.changes.size == result.reviewed.changes.size and every at, each in result.changes {
      identical(each.change, result.reviewed.changes[at])
        and is_assessed(
          each.assessment,
          result.uncut.changes,
          past + at,
          log,
          result.satellite,
          settings.lag,
        )
    }
  }

  claim if succeeds {
    every each in result.changes { has_grounds(each, log, result.satellite, settings.lag) }
  }

  // A shift is never planned unless one of this satellite's rows plans it, in its window.
  claim if succeeds {
    every each in result.decays {
      every judged in each.shifts { has_row(judged, log, result.satellite) }
    }
  }

  // The history depends on the records and the settings, and not on which are references.
  claim if succeeds and read_all(files) returns all {
    if history_of(result.satellite, all.records, settings) returns alone {
      identical(result.uncut, alone)
    }
  }

  Archive { records, rejects } = read_all(files)
  satellite = subjects.choose(records, rejects)
  scope = Scope.of(history_of(satellite, records, settings), since)
    else fail NoSubject.none_since(satellite)
  references = references_of(subjects.references, records, settings)

  // The changes that were cut off still use up their rows, and count in a campaign's sums.
  uncut_changes = verdicts.assess(log, satellite, settings.lag, scope.uncut.changes)
  decays = scope.decays(references, log, satellite)
  unseen = unseen_in(own_rows(log else [], satellite), uncut_changes, decays)
  Findings {
    satellite,
    persist: settings.persist,
    changes: scope.changes_among(uncut_changes),
    decays,
    unseen: unseen.filter(maneuver => scope.covers(maneuver)),
    others: records.filter(record => record.set.satellite != satellite),
    rejects,
    uncut: scope.uncut,
    reviewed: scope.reviewed,
  }
}

fn Subjects.choose(self, records: [Record], rejects: [Reject]) -> Int {
  if records.is_empty() {
    fail NoSubject.no_records(rejects.first().map(reject => {
      "{reject.place.file}, line {reject.place.line}: {reject.damage.message()}"
    }))
  }

  @wanted else majority(records, @references) else fail NoSubject.no_majority
}

fn majority(records: [Record], references: [Int]) -> Int? {
  votes = records.map(record => record.set.satellite).filter(number => not references.has(number))
  var counts = Map<Int, Int>()
  for satellite in votes { counts.increment(satellite) }
  for satellite, count in counts {
    if count > votes.size / 2 { return satellite }
  }

  none
}

// Every other satellite is a neighbor, whether or not it's a reference.
fn history_of(satellite: Int, records: [Record], settings: Settings) -> History {
  claim succeeds == has_record(records, satellite)
  claim if succeeds { result.is_coherent() }
  claim if succeeds {
    every record in result.kept { record.set.satellite == satellite }
  }

  own = records.filter(record => record.set.satellite == satellite)
  if own.is_empty() { fail NoSubject.not_found(satellite) }
  others = records.filter(record => record.set.satellite != satellite)
  sifting.sift(own, Neighbors.of(others), settings)
}

fn references_of(satellites: [Int], records: [Record], settings: Settings) -> List<Reference> {
  claim if every satellite in satellites { has_record(records, satellite) } { succeeds }

  var references = List<Reference>()
  for satellite in satellites {
    points = weeks.points_of(history_of(satellite, records, settings))
    references.push(Reference { satellite, points })
  }

  references
}

spec fn has_record(records: [Record], satellite: Int) -> Bool {
  any record in records { record.set.satellite == satellite }
}

spec fn Findings.records(self) -> [Record] { @reviewed.records() + @others }

fn read_all(files: [File]) -> Archive {
  claim if every file in files { file.read() returns _ } {
    identical(result.records, files.flat_map(file => file.read().records))
      and identical(result.rejects, files.flat_map(file => file.read().rejects))
  }

  var all = Archive {}
  for file in files {
    found = file.read()
    all.records.extend(found.records)
    all.rejects.extend(found.rejects)
  }

  all
}

fn File.read(self) -> Archive { archive.read(@name, @contents) }
