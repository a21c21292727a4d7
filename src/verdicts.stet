// Compares one satellite's changes with a log that may cover several, and finds the rows left over.
import ./changes { Change }
import ./decay { Decay, Judged }
import ./maneuvers { Assessment, Maneuver, Matching }
import ./settings { Lag }

pub data Assessed { change: Change, assessment: Assessment }

// Why a change might be a mix-up after all.
pub fn Assessed.caution(self) -> Text? {
  if @change.lookalike is some(neighbor) {
    return "satellite {neighbor} was already on the new orbit"
  }

  if @change.step.is_jump() { "the position jumps further than a burn could move it" } else { none }
}

// The rows that aren't marked as another satellite's.
pub fn own_rows(log: [Maneuver], satellite: Int) -> List<Maneuver> {
  log.filter(maneuver => maneuver.satellite is none or maneuver.satellite == satellite)
}

pub fn assess(log: List<Maneuver>?, satellite: Int, lag: Lag, changes: [Change]) -> List<Assessed> {
  claim result.size == changes.size and every at, each in result {
    identical(each.change, changes[at])
      and is_assessed(each.assessment, changes, at, log, satellite, lag)
  }

  claim every each in result { has_grounds(each, log, satellite, lag) }

  given = log else return changes.map(change => Assessed {
    change,
    assessment: Assessment { verdict: :unchecked },
  })

  burns = own_rows(given, satellite).filter(maneuver => maneuver.is_burn())
  matching = Matching(changes, burns, lag)
  List.filled_by(changes.size, at => {
    Assessed { change: changes[at], assessment: matching.assess(at) }
  })
}

// Returns the rows that explain no change and no shift.
pub fn unseen_in(log: [Maneuver], changes: [Assessed], decays: [Decay]) -> List<Maneuver> {
  causes = changes.flat_map(each => each.assessment.causes)
    + decays.flat_map(each => each.shifts).flat_map(each => each.causes)
  seen = Set.of(causes.map(cause => cause.line))
  log.filter(maneuver => not seen.has(maneuver.line))
}

// Another satellite's maneuver never excuses a change, and nor does one that isn't in the log, or
// one that only plans a shift in decay.
pub spec fn has_grounds(each: Assessed, log: List<Maneuver>?, satellite: Int, lag: Lag) -> Bool {
  if each.assessment.verdict == :planned {
    log is some(given) and any maneuver in given {
      (maneuver.satellite is none or maneuver.satellite == satellite)
        and (maneuver.decay is none or maneuver.altitude is not none)
        and maneuver.start <= each.change.end
        and each.change.start - lag <= maneuver.end
    }
  }
}

pub spec fn has_row(judged: Judged, log: List<Maneuver>?, satellite: Int) -> Bool {
  if judged.verdict == :planned {
    log is some(given) and any row in given {
      (row.satellite is none or row.satellite == satellite)
        and decay.is_planned_by(judged.shift, row)
    }
  }
}

// The change at `at` has the verdict that this satellite's rows of the log give it, apart from
// those that plan a shift in decay and no altitude.
pub spec fn is_assessed(
  assessment: Assessment,
  changes: [Change],
  at: Int,
  log: List<Maneuver>?,
  satellite: Int,
  lag: Lag,
) -> Bool {
  match log {
    none => assessment.verdict == :unchecked
    some(given) => maneuvers.follows_from_log(
      assessment,
      changes,
      at,
      given
        .filter(maneuver => (maneuver.satellite else satellite) == satellite)
        .filter(maneuver => not (maneuver.decay is not none and maneuver.altitude is none)),
      lag,
    )
  }
}
