// Tells a real trip away from an orbit and back from a visit by a neighbor's records.
import ./comparisons { Gauge }
import ./moves { Move }
import ./orbit { Orbit, Quantity }
import ./strays { Sides }
import ./track { Stretch }

pub data Trip {
  departure: Move,
  on_the_way: List<Move>,
  arrival: Move,
  across: Move,  // skips all that's in between
  // How far from its old schedule the satellite has to be to show that it was really away, if the
  // positions can be trusted.
  telling_lead: F64?,
}

pub fn Trip.of(sides: Sides, away: [Stretch], orbits: [Orbit], gauge: Gauge) -> Trip {
  firsts = away.map(stretch => orbits[stretch[0]])
  lasts = away.map(stretch => orbits[stretch[stretch.size - 1]])
  (left, first, last, back) = (sides.before[0], firsts[0], lasts[away.size - 1], sides.after[0])
  (departure, arrival) = (Move.between(left, first, gauge), Move.between(last, back, gauge))
  least_lead = min(departure.gain.abs(), arrival.gain.abs()) * first.days_until(last)
  telling_lead = max(least_lead / 2.0, gauge.noise(left, back, :position))
  Trip {
    departure,
    on_the_way: List.filled_by(away.size - 1, at => Move.between(lasts[at], firsts[at + 1], gauge)),
    arrival,
    across: sides.move_across(gauge),
    telling_lead: if gauge.drift.trusts_position { telling_lead } else { none },
  }
}

pub fn Trip.has_jump(self) -> Bool { @departure.step.is_jump() or @arrival.step.is_jump() }

// Allowances grow with time, so agreeing only counts if the departure would still have shown, and
// most of it is gone.
pub fn Trip.is_undone(self) -> Bool {
  @across.step.is_ordinary() and Quantity.all.any(quantity => {
    @departure.step.offset.of(quantity).abs() > @across.step.allowance.of(quantity)
      and @is_made_good(quantity)
  })
}

fn Trip.is_made_good(self, quantity: Quantity) -> Bool {
  @across.step.offset.of(quantity).abs() < @departure.step.offset.of(quantity).abs() / 2.0
}

// Whether nothing speaks for a neighbor: burns could have made both ends, and the old orbit isn't
// back on schedule.
pub fn Trip.is_real(self) -> Bool {
  is_back = @across.step.is_ordinary()
    and @departure.step.exceeded().any(quantity => @is_made_good(quantity))
    and not @is_off_schedule()
  not (is_back or @departure.is_sure_jump() or @arrival.is_sure_jump())
}

// Two burns can nearly cancel, and are believed if the positions bear them out. If either showed
// late, that takes a satellite that's off its old schedule, unless more burns could have put it
// back.
pub fn Trip.can_be_flown(self) -> Bool {
  if @telling_lead is none or @departure.is_sure_jump() or @arrival.is_sure_jump() { return false }
  if @is_off_schedule() { return true }

  // No small satellite tilts its orbit just to tilt it back.
  has_more_burns = not @on_the_way.is_empty() and not @on_the_way.any(each => each.is_sure_jump())
  (has_more_burns or not @has_jump()) and not @departure.step.exceeds(:inclination)
}

// A trip down leaves the satellite ahead, and a trip up leaves it behind.
fn Trip.is_off_schedule(self) -> Bool {
  telling_lead = @telling_lead else return false
  lead = @across.step.offset.of(:position)
  @departure.step.exceeds(:altitude) and lead * @departure.gain > 0.0 and lead.abs() > telling_lead
}
