// Says whether two records differ by more than the ordinary drift and scatter.
import ./drift { Drift, Habit }
import ./hops { scatters_allowed }
import ./orbit { Amounts, Orbit, Quantity }
import ./settings { Settings }

// Fewer hops than this can look smooth by luck, so their scatter is given the benefit of the doubt,
// up to this many times the least step. Without that limit, large burns would pass for noise.
const enough_hops = 15.0
const doubted_steps = 3.0

// A magnetic storm can add this many times the usual drag, for this long.
const storm_strength = 4.0
const storm_days = 2.0

// What records are measured against: the drift of the orbit, and how strict the user wants to be.
pub data Gauge { drift: Drift, settings: Settings }

// How far a later record is from where drift would have taken an earlier one, and how far it may
// be.
pub data Comparison { offset: Amounts, allowance: Amounts }

// The two orbits may be given in either order.
pub fn Gauge.compare(self, one: Orbit, other: Orbit) -> Comparison {
  (from, to) = if one.epoch <= other.epoch { (one, other) } else { (other, one) }
  days = from.days_until(to)
  Habit { rate, scatter, wander } = @drift.habit_between(from, to)
  offset = Amounts.by(quantity => from.offset(to, quantity, rate.of(quantity)))
  tilt = from.state.of(:inclination).to_radians()

  // Height that a burn gave and drag took back shows in neither record, but it did move the
  // satellite.
  undone = max(min(offset.of(:altitude), -rate.of(:altitude) * days), 0.0)

  allowance = Amounts.by(quantity => {
    ordinary = @scatter_allowance(scatter.of(quantity), quantity)
      + days * max(quantity.least_wander, max(wander.of(quantity), rate.of(quantity).abs() / 2.0))
    widened = match quantity {
      :altitude if offset.of(:altitude) < 0.0 =>
        ordinary + max(-rate.of(:altitude), 0.0) * extra_days_of_drag(days)
      :altitude | :inclination | :eccentricity => ordinary
      // The flatter the orbit, the less its node means.
      :node => ordinary / tilt.sin().abs()
      // The position is counted from the node, so turning the plane moves it too.
      :position if @drift.trusts_position => ordinary
        + offset.of(:node).abs() * (1.0 - tilt.cos().abs())
        + undone * from.pace_lost_per_km() * days
      :position => F64.infinity()
    }

    widened * @settings.tolerance + from.timing_leeway(to, quantity)
  })

  Comparison { offset, allowance }
}

fn Gauge.scatter_allowance(self, scatter: F64, quantity: Quantity) -> F64 {
  measured = scatters_allowed * scatter

  // The power was chosen by trials like test/short_histories.stet.
  doubt = (enough_hops / F64(@drift.hop_count)).powi(4)
  doubted = min(measured * doubt, doubted_steps * quantity.least_step)
  max(quantity.least_step, max(measured, doubted))
}

// Drag can exceed its usual rate by more than it can fall short: a storm may strike, and while
// nobody is tracking, the Sun may double it for weeks.
fn extra_days_of_drag(days: F64) -> F64 { storm_strength * min(days, storm_days) + days / 2.0 }

pub fn Gauge.agree(self, one: Orbit, other: Orbit) -> Bool { @compare(one, other).is_ordinary() }

// The part of an allowance that's for errors in the two records. It doesn't grow with the time
// between them, or with the tolerance.
pub fn Gauge.noise(self, one: Orbit, other: Orbit, quantity: Quantity) -> F64 {
  (early, late) = (@drift.habit_at(one.epoch), @drift.habit_at(other.epoch))
  @scatter_allowance(max(early.scatter.of(quantity), late.scatter.of(quantity)), quantity)
}

// Returns the gauge for the drift of just these records.
pub fn Gauge.estimated_again(self, orbits: [Orbit]) -> Gauge {
  Gauge { drift: drift.estimate(orbits, :cleaned), settings: @settings }
}

pub fn Comparison.exceeds(self, quantity: Quantity) -> Bool {
  @offset.of(quantity).abs() > @allowance.of(quantity)
}

pub fn Comparison.exceeded(self) -> List<Quantity> {
  Quantity.all.filter(quantity => @exceeds(quantity))
}

pub fn Comparison.is_ordinary(self) -> Bool {
  claim result == not is_step(self)

  not Quantity.all.any(quantity => @exceeds(quantity))
}

// Some quantity is off, up or down, by more than it may be.
pub spec fn is_step(comparison: Comparison) -> Bool {
  any at in 0..5 {
    comparison.offset.values[at].abs() > comparison.allowance.values[at]
  }
}

// Whether no burn between the two records could have put the satellite where the later one has it.
// A burn before them still could, which moves.stet asks.
pub fn Comparison.is_jump(self) -> Bool { @exceeds(:position) }
