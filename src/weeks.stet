// Compares the altitude that our satellite and a reference lost, week by week.
import time
import ./history { History }
import ./orbit { Orbit }

pub const week_length = 7 * 24h

// Time only counts between kept records that are at most this far apart.
const longest_hop = 3 * 24h

// The air thins by a factor of e in this many km.
const scale_height = 60.0

// A week is skipped unless this much of it counts, the satellites are within this many km of
// altitude, and the reference's scaled loss is at least this many km.
const least_counted = 3 * 24h
const most_apart = 50.0
const least_scaled = 0.03

// A kept record's altitude, and whether a change's window ends at it.
pub data Point { epoch: Moment, altitude: F64, ends_change: Bool = false }

pub fn points_of(sifted: History) -> List<Point> {
  var points = sifted.kept.map(record => Point {
    epoch: record.epoch(),
    altitude: Orbit.of(record.set.elements).state.of(:altitude),
  })

  for change in sifted.changes { points[change.at].ends_change = true }
  points
}

// Counted time with no record of either satellite inside it, and no start of a week. `higher` is
// how many km ours is above the reference at its start.
pub data Span { start: Moment, end: Moment, higher: F64, lost: F64, reference_lost: F64 }

// `scaled` is the reference's loss times `scale`, which is what it would have lost at our altitude.
pub data Week { start: Moment, spans: List<Span>, scale: F64, lost: F64, scaled: F64 }

pub fn Week.ratio(self) -> F64 { @lost / @scaled }

pub fn ratio_digits(ratio: F64) -> Text { orbit.rounded(ratio, 2) }

// Returns the weeks that aren't skipped, in order.
pub fn compare(ours: [Point], reference: [Point]) -> List<Week> {
  counted_spans(hops_of(ours), hops_of(reference))
    .chunks_by(span => week_start(span.start))
    .filter_map(spans => week_of(spans))
}

fn week_start(moment: Moment) -> Moment { time.date(moment).monday().start_of_day() }

fn week_of(spans: [Span]) -> Week? {
  first = spans[0]
  var counted = 0s
  for span in spans { counted += span.end - span.start }
  scale = (-first.higher / scale_height).exp()
  scaled = scale * spans.sum(span => span.reference_lost)
  if counted < least_counted or first.higher.abs() > most_apart or scaled < least_scaled {
    return none
  }

  Week { start: week_start(first.start), spans, scale, lost: spans.sum(span => span.lost), scaled }
}

// Two kept records in a row, between which time counts.
data Hop { from: Point, to: Point }

fn hops_of(points: [Point]) -> List<Hop> {
  var hops = List<Hop>()
  for at in 1..points.size {
    (from, to) = (points[at - 1], points[at])
    if to.epoch - from.epoch <= longest_hop and not to.ends_change { hops.push(Hop { from, to }) }
  }

  hops
}

fn Hop.altitude_at(self, moment: Moment) -> F64 {
  share = (moment - @from.epoch).float_seconds() / (@to.epoch - @from.epoch).float_seconds()
  @from.altitude + share * (@to.altitude - @from.altitude)
}

fn counted_spans(ours: [Hop], theirs: [Hop]) -> List<Span> {
  var spans = List<Span>(), our_at = 0, their_at = 0
  while ours.get(our_at) is some(own) and theirs.get(their_at) is some(other) {
    var start = max(own.from.epoch, other.from.epoch)
    overlap_end = min(own.to.epoch, other.to.epoch)
    while start < overlap_end {
      end = min(overlap_end, week_start(start) + week_length)
      spans.push(Span {
        start,
        end,
        higher: own.altitude_at(start) - other.altitude_at(start),
        lost: own.altitude_at(start) - own.altitude_at(end),
        reference_lost: other.altitude_at(start) - other.altitude_at(end),
      })

      start = end
    }

    if own.to.epoch == overlap_end { our_at += 1 } else { their_at += 1 }
  }

  spans
}
