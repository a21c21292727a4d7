// Finds and dates the lasting shifts in how fast our satellite decays beside a reference.
import ./drift
import ./weeks { Point, Week }

// A week turns by this many weeks on each side of it.
const side = 3
pub const fewest_weeks = 2 * side + 1

// A week is above another if it has this many times the ratio, and lost this many km more.
const least_factor = 1.5
const least_excess = 0.03

// Another reference disputes a shift if its own ratio moved by less than this factor.
const least_support = 1.25

// A window reaches this much counted time to each side of the likeliest record.
const margin = 3 * 24h

pub type Trend = faster | slower

// Weeks in a row that turn one way. `first` and `last` are their positions.
pub data Turn { trend: Trend, first: Int, last: Int }

// The decay shifted at some time between `start` and `end`.
pub data Shift { turn: Turn, old_ratio: F64, new_ratio: F64, start: Moment, end: Moment }

// `compared` are the weeks that weren't skipped, and `ours` are the kept records that they're from.
pub fn find(compared: [Week], ours: [Point]) -> List<Shift> {
  totals = running_totals(compared, ours)
  turns(compared).map(turn => dated(turn, compared, totals))
}

fn turns(compared: [Week]) -> List<Turn> {
  var found = List<Turn>()
  for at in side..compared.size - side {
    trend = trend_at(compared, at) else continue
    if edit found.last() is some(turn) and turn.trend == trend and turn.last == at - 1 {
      turn.last = at
    } else {
      found.push(Turn { trend, first: at, last: at })
    }
  }

  found
}

fn trend_at(compared: [Week], at: Int) -> Trend? {
  require side <= at < compared.size - side

  (before, after) = (compared[at - side..at], compared[at + 1..at + 1 + side])
  if are_above(after, before) { :faster } else if are_above(before, after) { :slower } else { none }
}

fn are_above(high: [Week], low: [Week]) -> Bool {
  high.all(week => low.all(other => is_above(week, other)))
}

fn is_above(week: Week, other: Week) -> Bool {
  week.ratio() >= least_factor * other.ratio()
    and week.lost - max(other.ratio(), 0.0) * week.scaled >= least_excess
}

// What has been counted up to one of our kept records.
data Total { epoch: Moment, counted: Duration = 0s, lost: F64 = 0.0, scaled: F64 = 0.0 }

// Time that doesn't count adds nothing, so the records in it tie exactly.
fn running_totals(compared: [Week], ours: [Point]) -> List<Total> {
  var totals = List<Total>(), total = Total { epoch: Moment.epoch() }
  for week in compared {
    for span in week.spans {
      while ours.get(totals.size) is some(point) and point.epoch < span.end {
        totals.push(Total { ..total, epoch: point.epoch })
      }

      total.counted += span.end - span.start
      total.lost += span.lost
      total.scaled += week.scale * span.reference_lost
    }
  }

  rest = ours[totals.size..].map(point => Total { ..total, epoch: point.epoch })
  totals + rest
}

fn dated(turn: Turn, compared: [Week], totals: [Total]) -> Shift {
  old_ratio = median_ratio(compared[..turn.first].last_items(side))
  new_ratio = median_ratio(compared[turn.last + 1..].first_items(side))
  mean = (old_ratio + new_ratio) / 2.0
  (from, until) =
    (compared[turn.first - 1].start, compared[turn.last + 1].start + weeks.week_length)
  nearby = totals[
    totals.partition_point(total => total.epoch < from)..totals.partition_point(
      total => total.epoch < until
    )
  ]
  sign = match turn.trend {
    :faster => 1.0
    :slower => -1.0
  }

  likeliest = nearby.min_by(total => sign * (total.lost - mean * total.scaled))
    else panic("a week with counted time has a kept record")

  // There are two more weeks on each side, so there are always records that far away.
  before = totals.partition_point(total => total.counted <= likeliest.counted - margin) - 1
  after = totals.partition_point(total => total.counted < likeliest.counted + margin)
  Shift { turn, old_ratio, new_ratio, start: totals[before].epoch, end: totals[after].epoch }
}

// Whether another reference's weeks around the turn show too little of it.
pub fn is_disputed_by(others: [Week], turn: Turn, compared: [Week]) -> Bool {
  (first, last) = (compared[turn.first].start, compared[turn.last].start)
  before = others[..others.partition_point(week => week.start < first)].last_items(side)
  after = others[others.partition_point(week => week.start <= last)..].first_items(side)
  if before.size < side or after.size < side { return false }

  (high, low) = match turn.trend {
    :faster => (after, before)
    :slower => (before, after)
  }

  median_ratio(high) < least_support * median_ratio(low)
}

fn median_ratio(compared: [Week]) -> F64 { drift.median(compared.map(week => week.ratio())) }
