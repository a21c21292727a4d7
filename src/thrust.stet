// Keeps thrust out of the rates of drift, so that it shows as a change.
import ./hops { Hop }
import ./orbit { Amounts, Quantity }
import ./quantiles { quantile }

// Below this altitude, in km, drag rules and an orbit doesn't climb by itself. Noise can make it
// seem to, by this many km a day.
pub const low_orbit = 2000.0
pub const steepest_climb = 0.02

// A rate is thrust if it's this many times what it was both before and after, and at least this
// many least steps a day.
const thrust_factor = 10.0
const least_thrust = 5.0

// The Sun's cycle can double the drag in this many days.
const doubling_days = 90.0

// A brief lull is no guide to the months around it. So the calm rate has a floor, which is worked
// out for a block of hops at a time, from this many on each side.
const floor_block = 10
const floor_reach = 100

// A running median follows thrust that lasts for a week as readily as it follows drag. This puts
// the calm rate back wherever the rate is far above it. A rate that lasts to an end of the history
// is left alone, since drag does that too, after a low launch or before reentry.
pub fn without_thrust(hops: [Hop], rates: [Amounts]) -> List<Amounts> {
  calm = Quantity.all.map(quantity => {
    calm_rates(hops, rates.map(rate => max(rate.of(quantity).abs(), quantity.least_wander)))
  })

  List.filled_by(rates.size, at => Amounts.by(quantity => {
    (rate, most) = (rates[at].of(quantity), calm[Int(quantity)][at])
    is_thrust = rate.abs() > max(thrust_factor * most, least_thrust * quantity.least_step)
    if is_thrust { rate.clamp(-most, most) } else { rate }
  }))
}

// Returns how fast each hop could drift, going by the hops before it or else by those after it.
fn calm_rates(hops: [Hop], speeds: [F64]) -> List<F64> {
  var floored = List<F64>()
  for first in 0..speeds.size by floor_block {
    end = min(first + floor_block, speeds.size)
    around = speeds[max(first - floor_reach, 0)..min(end + floor_reach, speeds.size)]
    floor = quantile(around, 0.25)
    floored += speeds[first..end].map(speed => max(speed, floor))
  }

  days = hops.map(hop => hop.days)
  forward = slow_to_rise(floored, days)
  backward = slow_to_rise(floored.reversed(), days.reversed()).reversed()
  List.filled_by(speeds.size, at => max(forward[at], backward[at]))
}

// Follows the speeds down at once, but up only as fast as the Sun's cycle could take them.
fn slow_to_rise(speeds: [F64], days: [F64]) -> List<F64> {
  var levels = List<F64>(), level = F64.infinity()
  for at, speed in speeds {
    level = min(speed, level * 2.0.pow(days[at] / doubling_days))
    levels.push(level)
  }

  levels
}

// Even a slow climb is thrust, in a low orbit.
pub fn without_climb(rate: Amounts, most: F64) -> Amounts {
  Amounts.by(quantity => {
    if quantity == :altitude { min(rate.of(quantity), max(most, 0.0)) } else { rate.of(quantity) }
  })
}
