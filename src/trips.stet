// Tells a real trip away from an orbit and back from a visit by a neighbor's records.
//
// That's asked twice, with the burden of proof on opposite sides, so a trip may pass neither test:
// - Before there's a track, `is_surely_real` makes it step at both ends. Any sign of a neighbor is
//   enough to leave that to the track.
// - Once the track has taken the trip, `Evidence` sets its records aside. That could hide two real
//   changes, so it takes a sign that burns can't account for.
import ./comparisons { Gauge }
import ./moves { Move }
import ./orbit { Amounts, Orbit, Quantity }
import ./strays { Sides }
import ./track { Stretch }

pub data Trip {
  departure: Move,
  on_the_way: List<Move>,
  arrival: Move,
  across: Move,  // skips all that's in between
  // How far from its old schedule the satellite has to be to show that it was really away, if the
  // positions can be trusted.
  telling_lead: F64?,
}

pub fn Trip.of(sides: Sides, away: [Stretch], orbits: [Orbit], gauge: Gauge) -> Trip {
  firsts = away.map(stretch => orbits[stretch[0]])
  lasts = away.map(stretch => orbits[stretch[stretch.size - 1]])
  (left, first, last, back) = (sides.before[0], firsts[0], lasts[away.size - 1], sides.after[0])
  (departure, arrival) = (Move.between(left, first, gauge), Move.between(last, back, gauge))
  least_lead = min(departure.gain.abs(), arrival.gain.abs()) * first.days_until(last)
  telling_lead = max(least_lead / 2.0, gauge.noise(left, back, :position))
  Trip {
    departure,
    on_the_way: List.filled_by(away.size - 1, at => Move.between(lasts[at], firsts[at + 1], gauge)),
    arrival,
    across: sides.move_across(gauge),
    telling_lead: if gauge.drift.trusts_position { telling_lead } else { none },
  }
}

// Whether nothing speaks for a neighbor: burns could have made both ends, and the old orbit doesn't
// even seem to be back on schedule.
pub fn Trip.is_surely_real(self) -> Bool {
  seems_back = @is_undone(beyond: @departure.step.allowance) and not @is_off_schedule()
  not (seems_back or @has_sure_jump())
}

// What shows that the track left the satellite and came back to it.
pub type Evidence =
  | jumps_both_ways   // no burn could have made either end of the trip
  | back_on_schedule  // the old orbit is back as though nothing had happened

pub fn Evidence.is_in(self, trip: Trip) -> Bool {
  match self {
    :jumps_both_ways => trip.departure.is_sure_jump()
      and trip.arrival.is_sure_jump()
      and not trip.across.is_sure_jump()
    // Allowances grow with time, so the return only counts if the departure would still have shown.
    :back_on_schedule =>
      trip.is_undone(beyond: trip.across.step.allowance) and not trip.has_burns_that_cancel()
  }
}

pub fn Trip.has_jump(self) -> Bool { @departure.step.is_jump() or @arrival.step.is_jump() }

fn Trip.has_sure_jump(self) -> Bool { @departure.is_sure_jump() or @arrival.is_sure_jump() }

// Whether the two ends agree, and most of the departure is gone in some quantity where it went
// beyond this allowance.
fn Trip.is_undone(self, beyond: Amounts) -> Bool {
  @across.step.is_ordinary() and Quantity.all.any(quantity => {
    left_by = @departure.step.offset.of(quantity).abs()
    left_by > beyond.of(quantity) and @across.step.offset.of(quantity).abs() < left_by / 2.0
  })
}

// Two burns can nearly cancel, and are believed if the positions bear them out. If either showed
// late, that takes a satellite that's off its old schedule, unless more burns could have put it
// back.
fn Trip.has_burns_that_cancel(self) -> Bool {
  if @telling_lead is none or @has_sure_jump() { return false }
  if @is_off_schedule() { return true }

  // No small satellite tilts its orbit just to tilt it back.
  has_more_burns = not @on_the_way.is_empty() and not @on_the_way.any(each => each.is_sure_jump())
  (has_more_burns or not @has_jump()) and not @departure.step.exceeds(:inclination)
}

// A trip down leaves the satellite ahead, and a trip up leaves it behind.
fn Trip.is_off_schedule(self) -> Bool {
  telling_lead = @telling_lead else return false
  lead = @across.step.offset.of(:position)
  @departure.step.exceeds(:altitude) and lead * @departure.gain > 0.0 and lead.abs() > telling_lead
}
