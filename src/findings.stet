// All that one run finds out, from the bytes of its files.
import ./archive { Archive, Record, Reject }
import ./changes { Change }
import ./cutoff
import ./decay { Decay, Judged, Reference }
import ./history { History }
import ./maneuvers { Assessment, Maneuver, Matching }
import ./neighbors { Neighbors }
import ./settings { Lag, Settings }
import ./sifting
import ./weeks { Point }

pub data File { name: Text, contents: List<u8> }

// The satellite to sift, if one was asked for, and those to compare its decay with.
pub data Subjects { wanted: Int? = none, references: List<Int> = [] }

pub data Assessed { change: Change, assessment: Assessment }

pub data Findings {
  satellite: Int,
  persist: Int,
  whole: History,    // all of the satellite's records, sifted
  history: History,  // the part of that which is under review
  changes: List<Assessed>,
  decays: List<Decay>,     // one for each reference
  unseen: List<Maneuver>,  // the maneuvers under review that explain no change and no shift
  others: List<Record>,    // the records of every other satellite
  rejects: List<Reject>,
}

// Why a change might be a mix-up after all.
pub fn Assessed.caution(self) -> Text? {
  if @change.lookalike is some(neighbor) {
    return "satellite {neighbor} was already on the new orbit"
  }

  if @change.step.is_jump() { "the position jumps further than a burn could move it" } else { none }
}

// Why there's no history to sift.
pub type NoSubject =
  | no_records(first_reject: Text?)
  | not_found(Int)
  | no_majority
  | none_since(satellite: Int)

pub fn NoSubject.message(self) -> Text {
  match self {
    :no_records(none) => "the archive is empty"
    :no_records(some(reject)) => "the archive has no valid record ({reject})"
    :not_found(satellite) => "the archive has no valid record of satellite {satellite}"
    :no_majority => "no satellite has most of the records, so choose one with --satellite"
    :none_since(satellite) => "no record of satellite {satellite} from --since on can be kept"
  }
}

pub fn examine(
  files: [File],
  subjects: Subjects,
  log: List<Maneuver>?,
  settings: Settings,
  since: Moment? = none,
) -> Findings {
  // All that was read is kept or is listed, just once, and nothing else is.
  claim if succeeds {
    if read_all(files) returns all {
      is_permutation(result.records(), all.records) and identical(result.rejects, all.rejects)
    }
  }

  // The cleaned history is all of one satellite's, and it's the one that was asked for.
  claim if succeeds {
    (subjects.wanted is none or subjects.wanted == result.satellite)
      and every record in result.history.kept { record.set.satellite == result.satellite }
      and every record in result.others { record.set.satellite != result.satellite }
  }

  // A satellite that's asked for is sifted if it has any record at all, and each reference does.
  // With `since`, one of its kept records has to be that late.
  claim if read_all(files) returns all {
    if subjects.wanted is some(satellite)
        and has_record(all.records, satellite)
        and (if since is some(start) {
          history_of(satellite, all.records, settings) returns alone
            and any record in alone.kept { start <= record.epoch() }
        })
        and every reference in subjects.references { has_record(all.records, reference) } {
      succeeds
    }
  }

  // What `sift` promises still holds of the history that's reported.
  claim if succeeds { result.history.is_coherent() }

  // The whole history is under review, or else the part of it from `since` on.
  claim if succeeds {
    match since {
      none => identical(result.history, result.whole)
      some(start) => cutoff.has_records_since(result.history, result.whole, start)
        and cutoff.has_changes_since(result.history.changes, result.whole.changes, start)
    }
  }

  // Nothing that was over before `since` is left to be the answer, or to be listed as unseen.
  claim if succeeds and since is some(start) {
    (every each in result.changes { start <= each.change.end })
      and every maneuver in result.unseen { start <= maneuver.end }
  }

  // Each change under review is there, with the verdict that it has in the whole history.
  claim if succeeds {
    past = result.whole.changes.size - result.changes.size
    result.changes.size == result.history.changes.size and every at, each in result.changes {
      identical(each.change, result.history.changes[at])
        and is_assessed(
          each.assessment,
          result.whole.changes,
          past + at,
          log,
          result.satellite,
          settings.lag,
        )
    }
  }

  claim if succeeds {
    every each in result.changes { has_grounds(each, log, result.satellite, settings.lag) }
  }

  // A shift is never planned unless one of this satellite's rows plans it, in its window.
  claim if succeeds {
    every each in result.decays {
      every judged in each.shifts { has_row(judged, log, result.satellite) }
    }
  }

  // The history depends on the records and the settings, and not on which are references.
  claim if succeeds and read_all(files) returns all {
    if history_of(result.satellite, all.records, settings) returns alone {
      identical(result.whole, alone)
    }
  }

  Archive { records, rejects } = read_all(files)
  if records.is_empty() {
    fail NoSubject.no_records(rejects.first().map(reject => {
      "{reject.place.file}, line {reject.place.line}: {reject.damage.message()}"
    }))
  }

  satellite =
    subjects.wanted else majority(records, subjects.references) else fail NoSubject.no_majority
  whole = history_of(satellite, records, settings)
  sifted = match since {
    some(start) => cutoff.start_at(whole, start) else fail NoSubject.none_since(satellite)
    none => whole
  }

  prove every record in sifted.kept { record.set.satellite == satellite }
  prove if since is some(start) {
    every change in sifted.changes { start <= change.end }
  }

  references = references_of(subjects.references, records, settings)

  // The changes that were cut off still use up their rows, and count in a campaign's sums.
  all_changes = compare_with(log, satellite, settings.lag, whole.changes)
  changes = with_last_verdicts(sifted.changes, all_changes)
  spec past = whole.changes.size - changes.size
  prove every at, each in changes {
    each.change.start == all_changes[past + at].change.start
      and each.change.end == all_changes[past + at].change.end
  }

  prove every at in 0..changes.size {
    has_grounds(all_changes[past + at], log, satellite, settings.lag)
  }

  prove every each in changes { has_grounds(each, log, satellite, settings.lag) }
  own_log = log.map(rows => own_rows(rows, satellite))
  uncut: List<Point> = if since is none { [] } else { weeks.points_of(whole) }
  decays = decay.compare(weeks.points_of(sifted), references, own_log, uncut)
  prove every each in decays {
    every judged in each.shifts { has_row(judged, log, satellite) }
  } by {
    prove if own_log is some(rows) {
      log is some(given) and every row in rows {
        (row.satellite is none or row.satellite == satellite)
          and any other in given { identical(other, row) }
      }
    }
  }

  unseen = unseen_in(own_log else [], all_changes, decays)
    .filter(maneuver => not (since is some(start) and maneuver.end < start))
  Findings {
    satellite,
    persist: settings.persist,
    whole,
    history: sifted,
    changes,
    decays,
    unseen,
    others: records.filter(record => record.set.satellite != satellite),
    rejects,
  }
}

// Every other satellite is a neighbor, whether or not it's a reference.
fn history_of(satellite: Int, records: [Record], settings: Settings) -> History {
  claim succeeds == has_record(records, satellite)
  claim if succeeds { result.is_coherent() }
  claim if succeeds {
    every record in result.kept { record.set.satellite == satellite }
  }

  own = records.filter(record => record.set.satellite == satellite)
  if own.is_empty() { fail NoSubject.not_found(satellite) }
  others = records.filter(record => record.set.satellite != satellite)
  sifting.sift(own, Neighbors.of(others), settings)
}

fn references_of(satellites: [Int], records: [Record], settings: Settings) -> List<Reference> {
  claim if every satellite in satellites { has_record(records, satellite) } { succeeds }

  var references = List<Reference>()
  for satellite in satellites {
    sifted = history_of(satellite, records, settings)
    references.push(Reference { satellite, points: weeks.points_of(sifted) })
  }

  references
}

spec fn has_record(records: [Record], satellite: Int) -> Bool {
  any record in records { record.set.satellite == satellite }
}

spec fn Findings.records(self) -> [Record] { @history.records() + @others }

fn read_all(files: [File]) -> Archive {
  claim if every file in files { file.read() returns _ } {
    identical(result.records, files.flat_map(file => file.read().records))
      and identical(result.rejects, files.flat_map(file => file.read().rejects))
  }

  var all = Archive {}
  for file in files {
    found = file.read()
    all.records.extend(found.records)
    all.rejects.extend(found.rejects)
  }

  all
}

fn File.read(self) -> Archive { archive.read(@name, @contents) }

// The rows that aren't marked as another satellite's.
fn own_rows(log: [Maneuver], satellite: Int) -> List<Maneuver> {
  log.filter(maneuver => maneuver.satellite is none or maneuver.satellite == satellite)
}

fn compare_with(
  log: List<Maneuver>?,
  satellite: Int,
  lag: Lag,
  changes: [Change],
) -> List<Assessed> {
  claim result.size == changes.size and every at, each in result {
    identical(each.change, changes[at])
      and is_assessed(each.assessment, changes, at, log, satellite, lag)
  }

  claim every each in result { has_grounds(each, log, satellite, lag) }

  given = log else return changes.map(change => Assessed {
    change,
    assessment: Assessment { verdict: :unchecked },
  })

  burns = own_rows(given, satellite).filter(maneuver => maneuver.is_burn())
  matching = Matching(changes, burns, lag)
  List.filled_by(changes.size, at => {
    Assessed { change: changes[at], assessment: matching.assess(at) }
  })
}

// `changes` are the last of those that were assessed, with their places in a shorter history.
fn with_last_verdicts(changes: [Change], assessed: [Assessed]) -> List<Assessed> {
  claim result.size == changes.size <= assessed.size and every at, each in result {
    identical(each.change, changes[at])
      and identical(each.assessment, assessed[assessed.size - changes.size + at].assessment)
  }

  last = assessed[assessed.size - changes.size..]
  List.filled_by(changes.size, at => {
    Assessed { change: changes[at], assessment: last[at].assessment }
  })
}

fn unseen_in(log: [Maneuver], changes: [Assessed], decays: [Decay]) -> List<Maneuver> {
  causes = changes.flat_map(each => each.assessment.causes)
    + decays.flat_map(each => each.shifts).flat_map(each => each.causes)
  seen = Set.of(causes.map(cause => cause.line))
  log.filter(maneuver => not seen.has(maneuver.line))
}

// Another satellite's maneuver never excuses a change, and nor does one that isn't in the log, or
// one that only plans a shift in decay.
spec fn has_grounds(each: Assessed, log: List<Maneuver>?, satellite: Int, lag: Lag) -> Bool {
  if each.assessment.verdict == :planned {
    log is some(given) and any maneuver in given {
      (maneuver.satellite is none or maneuver.satellite == satellite)
        and (maneuver.decay is none or maneuver.altitude is not none)
        and maneuver.start <= each.change.end
        and each.change.start - lag <= maneuver.end
    }
  }
}

spec fn has_row(judged: Judged, log: List<Maneuver>?, satellite: Int) -> Bool {
  if judged.verdict == :planned {
    log is some(given) and any row in given {
      (row.satellite is none or row.satellite == satellite)
        and decay.is_planned_by(judged.shift, row)
    }
  }
}

// The change at `at` has the verdict that this satellite's rows of the log give it, apart from
// those that plan a shift in decay and no altitude.
spec fn is_assessed(
  assessment: Assessment,
  changes: [Change],
  at: Int,
  log: List<Maneuver>?,
  satellite: Int,
  lag: Lag,
) -> Bool {
  match log {
    none => assessment.verdict == :unchecked
    some(given) => maneuvers.follows_from_log(
      assessment,
      changes,
      at,
      given
        .filter(maneuver => (maneuver.satellite else satellite) == satellite)
        .filter(maneuver => not (maneuver.decay is not none and maneuver.altitude is none)),
      lag,
    )
  }
}

fn majority(records: [Record], references: [Int]) -> Int? {
  votes = records.map(record => record.set.satellite).filter(number => not references.has(number))
  var counts = Map<Int, Int>()
  for satellite in votes { counts.increment(satellite) }
  for satellite, count in counts {
    if count > votes.size / 2 { return satellite }
  }

  none
}
