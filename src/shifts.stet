// Finds and dates the lasting shifts in how fast our satellite decays beside a reference.
import ./quantiles
import ./weeks { Point, Week }

// A week turns by this many weeks on each side of it.
const side = 3
pub const fewest_weeks = 2 * side + 1

// A week is above another if it has this many times the ratio, and lost this many km more.
const least_factor = 1.5
const least_excess = 0.03

// Another reference disputes a shift if its own ratio moved by less than this factor.
const least_support = 1.25

// A window reaches this much counted time to each side of the likeliest record.
const margin = 3 * 24h

pub type Trend = faster | slower

// Weeks in a row that turn one way. `first` and `last` are their positions.
pub data Turn { trend: Trend, first: Int, last: Int }

// The decay shifted at some time between `start` and `end`.
pub data Shift { turn: Turn, old_ratio: F64, new_ratio: F64, start: Moment, end: Moment }

// `compared` are the weeks that weren't skipped, and `ours` are the kept records that they're from.
pub fn find(compared: [Week], ours: [Point]) -> List<Shift> {
  claim result.map(shift => shift.turn) == turns(compared)

  // One or two odd weeks, which is all that a burn or a bad record can spoil, never give a shift.
  claim every odd: Int {
    every also_odd: Int {
      if is_steady_without(compared, odd, also_odd) { result.is_empty() }
    }
  }

  totals = running_totals(compared, ours)
  found = turns(compared)
  prove every odd: Int {
    every also_odd: Int {
      if found.size > 0 { not is_steady_without(compared, odd, also_odd) }
    }
  } by {
    if found.size > 0 {
      takes_three_weeks(compared, found[0].first, found[0].trend, odd, also_odd)
    }
  }

  found.map(turn => dated(turn, compared, totals))
}

// Whichever two weeks are left out, a turn still has one on each side.
proof fn takes_three_weeks(compared: [Week], at: Int, trend: Trend, odd: Int, also_odd: Int) {
  require does_turn(compared, at, trend)
  claim not is_steady_without(compared, odd, also_odd)

  before = spared(at - 3, odd, also_odd)
  after = spared(at + 1, odd, also_odd)
  prove exceeds(compared[after], compared[before]) or exceeds(compared[before], compared[after])
}

// One of the three positions from `first` that isn't odd.
spec fn spared(first: Int, odd: Int, also_odd: Int) -> Int {
  if first != odd and first != also_odd { return first }
  if first + 1 != odd and first + 1 != also_odd { first + 1 } else { first + 2 }
}

// Apart from two weeks, none has 1.5 times the ratio of another.
spec fn is_steady_without(compared: [Week], odd: Int, also_odd: Int) -> Bool {
  every at, week in compared {
    every other_at, other in compared {
      if at != odd
          and at != also_odd
          and other_at != odd
          and other_at != also_odd
          and at != other_at {
        week.lost / week.scaled < 1.5 * (other.lost / other.scaled)
      }
    }
  }
}

// Each of the three weeks after this one is above each of the three before, or the reverse.
spec fn does_turn(compared: [Week], at: Int, trend: Trend) -> Bool {
  3 <= at < compared.size - 3 and every before in at - 3..at {
    every after in at + 1..at + 4 {
      match trend {
        :faster => exceeds(compared[after], compared[before])
        :slower => exceeds(compared[before], compared[after])
      }
    }
  }
}

spec fn exceeds(week: Week, other: Week) -> Bool {
  ratio = other.lost / other.scaled
  week.lost / week.scaled >= 1.5 * ratio and week.lost - max(ratio, 0.0) * week.scaled >= 0.03
}

fn turns(compared: [Week]) -> List<Turn> {
  claim every turn in result {
    turn.first <= turn.last
      and every at in turn.first..=turn.last { does_turn(compared, at, turn.trend) }
  }

  // No week that turns is missed.
  claim every at in 0..compared.size {
    if does_turn(compared, at, :faster) or does_turn(compared, at, :slower) {
      any turn in result { turn.first <= at <= turn.last }
    }
  }

  var found = List<Turn>()
  for at in side..compared.size - side {
    trend = trend_at(compared, at) else continue
    if edit found.last() is some(turn) and turn.trend == trend and turn.last == at - 1 {
      turn.last = at
    } else {
      found.push(Turn { trend, first: at, last: at })
    }
  }

  found
}

fn trend_at(compared: [Week], at: Int) -> Trend? {
  require side <= at < compared.size - side
  claim match result {
    some(trend) => does_turn(compared, at, trend)
    none => not does_turn(compared, at, :faster) and not does_turn(compared, at, :slower)
  }

  (before, after) = (compared[at - side..at], compared[at + 1..at + 1 + side])
  if are_above(after, before) { :faster } else if are_above(before, after) { :slower } else { none }
}

fn are_above(high: [Week], low: [Week]) -> Bool {
  high.all(week => low.all(other => is_above(week, other)))
}

fn is_above(week: Week, other: Week) -> Bool {
  week.ratio() >= least_factor * other.ratio()
    and week.lost - max(other.ratio(), 0.0) * week.scaled >= least_excess
}

// What has been counted up to one of our kept records.
data Total { epoch: Moment, counted: Duration = 0s, lost: F64 = 0.0, scaled: F64 = 0.0 }

// Time that doesn't count adds nothing, so the records in it tie exactly.
fn running_totals(compared: [Week], ours: [Point]) -> List<Total> {
  var totals = List<Total>(), total = Total { epoch: Moment.epoch() }
  for week in compared {
    for span in week.spans {
      while ours.get(totals.size) is some(point) and point.epoch < span.end {
        totals.push(Total { ..total, epoch: point.epoch })
      }

      total.counted += span.end - span.start
      total.lost += span.lost
      total.scaled += week.scale * span.reference_lost
    }
  }

  rest = ours[totals.size..].map(point => Total { ..total, epoch: point.epoch })
  totals + rest
}

fn dated(turn: Turn, compared: [Week], totals: [Total]) -> Shift {
  old_ratio = median_ratio(compared[..turn.first].last_items(side))
  new_ratio = median_ratio(compared[turn.last + 1..].first_items(side))
  mean = (old_ratio + new_ratio) / 2.0
  (week_before, week_after) = (compared[turn.first - 1], compared[turn.last + 1])
  from = totals.partition_point(total => total.epoch < week_before.start)
  until = totals.partition_point(total => total.epoch < week_after.start + weeks.week_length)
  sign = match turn.trend {
    :faster => 1.0
    :slower => -1.0
  }

  likeliest = totals[from..until].min_by(total => sign * (total.lost - mean * total.scaled))
    else panic("a week with counted time has a kept record")

  // There are two more weeks on each side, so there are always records that far away.
  before = totals.partition_point(total => total.counted <= likeliest.counted - margin) - 1
  after = totals.partition_point(total => total.counted < likeliest.counted + margin)
  Shift { turn, old_ratio, new_ratio, start: totals[before].epoch, end: totals[after].epoch }
}

// Whether another reference's weeks around the turn show too little of it.
pub fn is_disputed_by(others: [Week], turn: Turn, compared: [Week]) -> Bool {
  (first, last) = (compared[turn.first].start, compared[turn.last].start)
  before = others[..others.partition_point(week => week.start < first)].last_items(side)
  after = others[others.partition_point(week => week.start <= last)..].first_items(side)
  if before.size < side or after.size < side { return false }

  (high, low) = match turn.trend {
    :faster => (after, before)
    :slower => (before, after)
  }

  median_ratio(high) < least_support * median_ratio(low)
}

fn median_ratio(compared: [Week]) -> F64 { quantiles.median(compared.map(week => week.ratio())) }
