// Measures how far one element set is from where another would have coasted to.
import math { tau }
import ./tle { Elements }

// The constants that element sets are fitted with (WGS 72), in kilometers and seconds.
const earth_radius = 6378.135
const earth_gravity = 398_600.8
const earth_bulge = 0.001082616  // J2

// An element set is fitted to this many days of tracking before its epoch, so any record can trail
// a burn by that long. That's in the nature of the records, and --lag doesn't change it.
const fitted_days = 1.0

// What is compared. `position` is the satellite's place along its orbit. No burn can make that
// jump, which is what tells a neighbor's record from a maneuver.
//
// Element sets are never better than `least_step`, however smooth an archive looks. The Sun and the
// Moon can change a day's drift by `least_wander`.
pub table Quantity | unit: Str | places: Int | least_step: F64 | least_wander: F64 {
  altitude         | " km"     | 3           | 0.02            | 0.002
  inclination      | " deg"    | 4           | 0.003           | 0.0003
  eccentricity     | ""        | 7           | 0.00003         | 0.000005
  node             | " deg"    | 4           | 0.005           | 0.001
  position         | " deg"    | 3           | 0.05            | 0.03
}

// Rounds an amount to the places that mean something.
pub fn Quantity.digits(self, amount: F64) -> Text { rounded(amount, @places) }

// A zero gets no sign.
pub fn rounded(amount: F64, places: Int) -> Text {
  digits = amount.to_fixed(places)
  if digits.trim_chars(zero_characters).is_empty() { 0.0.to_fixed(places) } else { digits }
}

const zero_characters = ascii_set("-0.")

// A number for each Quantity.
pub data Amounts { values: [F64; 5] }

// Comparing two records is mostly calls of this, and it's quicker written out than as a loop.
pub fn Amounts.by(amount: fn(Quantity) -> F64) -> Amounts {
  Amounts {
    values: [
      amount(:altitude),
      amount(:inclination),
      amount(:eccentricity),
      amount(:node),
      amount(:position),
    ],
  }
}

pub fn Amounts.of(self, quantity: Quantity) -> F64 { @values[Int(quantity)] }

pub data Orbit {
  epoch: Moment,
  state: Amounts,  // with the position counted from the node
  // The daily change of an undisturbed orbit around a bulging Earth.
  rates: Amounts,
}

pub fn Orbit.of(elements: Elements) -> Orbit {
  radians_a_second = elements.mean_motion * tau / 86_400.0
  axis = (earth_gravity / radians_a_second.powi(2)).cbrt()
  cosine = elements.inclination.to_radians().cos()
  turn = elements.mean_motion * 360.0
  bulge =
    turn * earth_bulge * (earth_radius / (axis * (1.0 - elements.eccentricity.powi(2)))).powi(2)
  node_rate = -1.5 * bulge * cosine
  perigee_rate = 0.75 * bulge * (5.0 * cosine * cosine - 1.0)

  Orbit {
    epoch: elements.epoch,
    state: Amounts.by(quantity => match quantity {
      :altitude => axis - earth_radius
      :inclination => elements.inclination
      :eccentricity => elements.eccentricity
      :node => elements.node
      :position => elements.mean_anomaly + elements.perigee
    }),
    rates: Amounts.by(quantity => match quantity {
      :altitude | :inclination | :eccentricity => 0.0
      :node => node_rate
      :position => turn + perigee_rate
    }),
  }
}

pub fn in_days(time: Duration) -> F64 { time.float_seconds() / 86_400.0 }

pub fn Orbit.days_until(self, later: Orbit) -> F64 { in_days(later.epoch - @epoch) }

// Picks a quantity out of a state or its rates, to compare with this orbit's.
//
// The perigee of a round orbit and the node of an equatorial one are ill defined, but the sum of
// the three angles isn't. The node counts backward in a retrograde orbit. One orbit decides that
// for both, since two records of a polar satellite can lie on either side of 90 degrees.
fn Orbit.pick(self, amounts: Amounts, quantity: Quantity) -> F64 {
  if quantity != :position { return amounts.of(quantity) }

  direction = if @state.of(:inclination) > 90.0 { -1.0 } else { 1.0 }
  amounts.of(:position) + direction * amounts.of(:node)
}

// How far `later` is from where this orbit would be, if it also drifted by `drift` a day.
pub fn Orbit.offset(self, later: Orbit, quantity: Quantity, drift: F64 = 0.0) -> F64 {
  rate = (@pick(@rates, quantity) + @pick(later.rates, quantity)) / 2.0 + drift
  offset = @pick(later.state, quantity) - @pick(@state, quantity) - rate * @days_until(later)
  match quantity {
    :altitude | :inclination | :eccentricity => offset
    :node | :position => offset - 360.0 * (offset / 360.0).round()
  }
}

// `offset` supposes that a rate changed halfway between the two epochs. This is how much it would
// be off if the rate changed at another time.
pub fn Orbit.timing_leeway(self, later: Orbit, quantity: Quantity) -> F64 {
  change = @pick(later.rates, quantity) - @pick(@rates, quantity)
  change.abs() * (@days_until(later) / 2.0 + fitted_days)
}

// How many degrees a day faster `later` goes along its orbit.
pub fn Orbit.pace_change(self, later: Orbit) -> F64 {
  @pick(later.rates, :position) - @pick(@rates, :position)
}

// How many degrees a day a satellite falls behind for each kilometer that it's higher.
pub fn Orbit.pace_lost_per_km(self) -> F64 {
  1.5 * @pick(@rates, :position).abs() / (earth_radius + @state.of(:altitude))
}
