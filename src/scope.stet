// The part of a satellite's history that's under review. All that --since does to the findings is
// here.
import ./cutoff
import ./decay { Decay, Reference }
import ./history { History }
import ./maneuvers { Maneuver }
import ./verdicts { Assessed, has_row, own_rows }
import ./weeks

pub data Scope {
  uncut: History,
  reviewed: History,  // the part of that from `since` on, or else all of it
  since: Moment?,
}

// Returns none if no record from `since` on was kept.
pub fn Scope.of(take uncut: History, since: Moment?) -> Scope? {
  proved require uncut.is_coherent()

  reviewed = match since {
    some(start) => try cutoff.start_at(uncut, start)
    none => uncut
  }

  Scope { uncut, reviewed, since }
}

// Gives each change under review the verdict that it has among all of the uncut history's.
pub fn Scope.changes_among(self, assessed: [Assessed]) -> List<Assessed> {
  claim result.size == @reviewed.changes.size <= assessed.size and every at, each in result {
    identical(each.change, @reviewed.changes[at])
      and identical(each.assessment, assessed[assessed.size - result.size + at].assessment)
  }

  changes = @reviewed.changes
  last = assessed[assessed.size - changes.size..]
  List.filled_by(changes.size, at => {
    Assessed { change: changes[at], assessment: last[at].assessment }
  })
}

// Compares the decay under review with each reference's, and its shifts with the satellite's rows.
pub fn Scope.decays(
  self,
  references: [Reference],
  log: List<Maneuver>?,
  satellite: Int,
) -> List<Decay> {
  claim every each in result {
    every judged in each.shifts { has_row(judged, log, satellite) }
  }

  own_log = log.map(rows => own_rows(rows, satellite))
  uncut = @since.map(_ => weeks.points_of(@uncut))
  decay.compare(weeks.points_of(@reviewed), references, own_log, uncut)
}

// Whether a row of the log wasn't over before the review starts.
pub fn Scope.covers(self, maneuver: Maneuver) -> Bool {
  not (@since is some(start) and maneuver.end < start)
}
