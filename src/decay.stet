// How our satellite's decay compares with that of each reference.
import ./weeks { Point, Week }

pub data Reference { satellite: Int, points: List<Point> }

pub data Decay { reference: Int, weeks: List<Week> }

pub fn compare(ours: [Point], references: [Reference]) -> List<Decay> {
  references.map(reference => Decay {
    reference: reference.satellite,
    weeks: weeks.compare(ours, reference.points),
  })
}
