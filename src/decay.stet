// How our satellite's decay compares with that of each reference.
import ./shifts { Shift }
import ./weeks { Point, Week }

pub data Reference { satellite: Int, points: List<Point> }

pub table Verdict | label: Str {
  unexpected      | "unexpected"
  unchecked       | "unchecked"  // there's no log
}

pub data Judged { shift: Shift, verdict: Verdict }

pub data Decay { reference: Int, weeks: List<Week>, shifts: List<Judged> }

pub fn Decay.has_enough_weeks(self) -> Bool { @weeks.size >= shifts.fewest_weeks }

pub fn compare(ours: [Point], references: [Reference], has_log: Bool) -> List<Decay> {
  references.map(reference => {
    compared = weeks.compare(ours, reference.points)
    verdict: Verdict = if has_log { :unexpected } else { :unchecked }
    judged = shifts.find(compared, ours).map(shift => Judged { shift, verdict })
    Decay { reference: reference.satellite, weeks: compared, shifts: judged }
  })
}

// The unexpected or unchecked shift that starts first, with its reference. A tie goes to the
// reference that was named first.
pub fn first_suspect(decays: [Decay]) -> (Int, Judged)? {
  decays
    .flat_map(each => each.shifts.map(judged => (each.reference, judged)))
    .filter(((_, judged)) => judged.verdict is :unexpected | :unchecked)
    .min_by(((_, judged)) => judged.shift.start)
}
