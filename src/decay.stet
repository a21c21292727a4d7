// How our satellite's decay compares with that of each reference.
import ./shifts { Shift }
import ./weeks { Point, Week }

pub data Reference { satellite: Int, points: List<Point> }

pub table Verdict | label: Str {
  unexpected      | "unexpected"
  unchecked       | "unchecked"  // there's no log
  disputed        | "disputed"   // another reference doesn't show it
}

pub data Judged { shift: Shift, verdict: Verdict }

pub data Decay { reference: Int, weeks: List<Week>, shifts: List<Judged> }

pub fn Decay.has_enough_weeks(self) -> Bool { @weeks.size >= shifts.fewest_weeks }

pub fn compare(ours: [Point], references: [Reference], has_log: Bool) -> List<Decay> {
  all_weeks = references.map(reference => weeks.compare(ours, reference.points))
  List.filled_by(references.size, at => {
    judged = candidates(ours, all_weeks, at).map(each => {
      verdict: Verdict = if each.is_disputed {
        :disputed
      } else if has_log {
        :unexpected
      } else {
        :unchecked
      }

      Judged { shift: each.shift, verdict }
    })

    Decay { reference: references[at].satellite, weeks: all_weeks[at], shifts: judged }
  })
}

// A shift that hasn't been compared with the log yet.
data Candidate { shift: Shift, is_disputed: Bool }

// `all_weeks` has each reference's weeks, and the shifts are those against the one at `own`.
fn candidates(ours: [Point], all_weeks: [List<Week>], own: Int) -> List<Candidate> {
  shifts.find(all_weeks[own], ours).map(shift => {
    is_disputed = [all_weeks[..own], all_weeks[own + 1..]].any(references => {
      references.any(others => shifts.is_disputed_by(others, shift.turn, all_weeks[own]))
    })

    Candidate { shift, is_disputed }
  })
}

// The unexpected or unchecked shift that starts first, with its reference. A tie goes to the
// reference that was named first.
pub fn first_suspect(decays: [Decay]) -> (Int, Judged)? {
  decays
    .flat_map(each => each.shifts.map(judged => (each.reference, judged)))
    .filter(((_, judged)) => judged.verdict is :unexpected | :unchecked)
    .min_by(((_, judged)) => judged.shift.start)
}
