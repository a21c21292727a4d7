// How our satellite's decay compares with that of each reference, and its shifts with the log.
import ./maneuvers { Maneuver }
import ./shifts { Shift }
import ./weeks { Point, Week }

pub data Reference { satellite: Int, points: List<Point> }

pub table Verdict | label: Str {
  planned         | "planned"
  unexpected      | "unexpected"
  unchecked       | "unchecked"  // there's no log
  disputed        | "disputed"   // another reference doesn't show it
}

pub data Judged { shift: Shift, verdict: Verdict, causes: List<Maneuver> = [] }

pub data Decay { reference: Int, weeks: List<Week>, shifts: List<Judged> }

pub fn Decay.has_enough_weeks(self) -> Bool { @weeks.size >= shifts.fewest_weeks }

// `log` has only our satellite's rows. If `ours` was cut from a longer history, `uncut` is that.
// Its earlier shifts aren't returned, but they still use up their rows, or begin a planned spell.
pub fn compare(
  ours: [Point],
  references: [Reference],
  log: List<Maneuver>?,
  uncut: List<Point>? = none,
) -> List<Decay> {
  claim result.size == references.size
  claim every each in result {
    every judged in each.shifts { has_grounds(judged, log) }
  }

  all_weeks = references.map(reference => weeks.compare(ours, reference.points))
  before_cut = uncut.map(points => candidates_against_each(points, references))
  List.filled_by(references.size, own => {
    found = candidates(ours, all_weeks, own)
    earlier: List<Candidate> = match (before_cut, found.first()) {
      (some(each), some(first)) => each[own].filter(other => other.shift.end <= first.shift.start)
      else => []
    }

    all = earlier + found
    judged = List.filled_by(found.size, at => judge(all, earlier.size + at, log))
    Decay { reference: references[own].satellite, weeks: all_weeks[own], shifts: judged }
  })
}

spec fn has_grounds(judged: Judged, log: List<Maneuver>?) -> Bool {
  if judged.verdict == :planned {
    log is some(rows) and any row in rows { is_planned_by(judged.shift, row) }
  }
}

// The row goes the shift's way and overlaps its window, or goes the other way and ends in it.
pub spec fn is_planned_by(shift: Shift, row: Maneuver) -> Bool {
  row.decay is some(trend)
    and if trend == shift.turn.trend {
      row.start <= shift.end and shift.start <= row.end
    } else {
      shift.start <= row.end <= shift.end
    }
}

// A shift that hasn't been compared with the log yet.
data Candidate { shift: Shift, is_disputed: Bool }

fn candidates_against_each(ours: [Point], references: [Reference]) -> List<List<Candidate>> {
  all_weeks = references.map(reference => weeks.compare(ours, reference.points))
  List.filled_by(references.size, own => candidates(ours, all_weeks, own))
}

// `all_weeks` has each reference's weeks, and the shifts are those against the one at `own`.
fn candidates(ours: [Point], all_weeks: [List<Week>], own: Int) -> List<Candidate> {
  shifts.find(all_weeks[own], ours).map(shift => {
    is_disputed = [all_weeks[..own], all_weeks[own + 1..]].any(references => {
      references.any(others => shifts.is_disputed_by(others, shift.turn, all_weeks[own]))
    })

    Candidate { shift, is_disputed }
  })
}

fn judge(found: [Candidate], at: Size, log: List<Maneuver>?) -> Judged {
  require at < found.size
  claim has_grounds(result, log)
  claim identical(result.shift, found[at].shift)
  claim match result.verdict {
    :disputed => found[at].is_disputed
    :unchecked => not found[at].is_disputed and log is none
    :planned => log is some(rows) and any row in rows { is_excused(row, found, at) }
    :unexpected => not found[at].is_disputed
      and log is some(rows)
      and every row in rows { not is_excused(row, found, at) }
  }

  shift = found[at].shift
  if found[at].is_disputed { return Judged { shift, verdict: :disputed } }

  rows = log else return Judged { shift, verdict: :unchecked }
  causes = rows.filter(row => excuses(row, found, at))
  Judged { shift, verdict: if causes.is_empty() { :unexpected } else { :planned }, causes }
}

// Among the undisputed shifts, it's the first that goes the row's way and overlaps it. Or else it's
// the next after that one, goes back, and holds the row's end.
spec fn is_excused(row: Maneuver, found: [Candidate], at: Int) -> Bool {
  0 <= at < found.size
    and not found[at].is_disputed
    and (is_first_match(row, found, at)
      or (found[at].shift.start <= row.end <= found[at].shift.end and any first in 0..at {
        is_first_match(row, found, first)
          and found[first].shift.turn.trend != found[at].shift.turn.trend
          and every between in first + 1..at { found[between].is_disputed }
      }))
}

spec fn is_first_match(row: Maneuver, found: [Candidate], at: Int) -> Bool {
  0 <= at < found.size
    and is_match(row, found[at])
    and every earlier in 0..at { not is_match(row, found[earlier]) }
}

spec fn is_match(row: Maneuver, each: Candidate) -> Bool {
  not each.is_disputed
    and row.decay == each.shift.turn.trend
    and not (row.end < each.shift.start or each.shift.end < row.start)
}

// A row excuses the first shift that it plans, and the next if that goes back as the row ends.
// Disputed shifts are passed over.
fn excuses(row: Maneuver, found: [Candidate], at: Size) -> Bool {
  require at < found.size and not found[at].is_disputed
  claim result == is_excused(row, found, at)

  if is_first_planned(row, found, at) { return true }

  shift = found[at].shift
  if row.decay == shift.turn.trend or not shift.start <= row.end <= shift.end { return false }

  found[..at].find_last_where(each => not each.is_disputed) is some(previous)
    and is_first_planned(row, found, previous)
}

fn is_first_planned(row: Maneuver, found: [Candidate], at: Size) -> Bool {
  require at < found.size

  plans(row, found[at]) and not found[..at].any(earlier => plans(row, earlier))
}

fn plans(row: Maneuver, candidate: Candidate) -> Bool {
  shift = candidate.shift
  not candidate.is_disputed
    and row.decay == shift.turn.trend
    and row.start <= shift.end
    and shift.start <= row.end
}

// The unexpected or unchecked shift that starts first, with its reference. A tie goes to the
// reference that was named first.
pub fn first_suspect(decays: [Decay]) -> (Int, Judged)? {
  decays
    .flat_map(each => each.shifts.map(judged => (each.reference, judged)))
    .filter(((_, judged)) => judged.verdict is :unexpected | :unchecked)
    .min_by(((_, judged)) => judged.shift.start)
}
