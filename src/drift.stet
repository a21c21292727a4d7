// Learns how an orbit ordinarily drifts and scatters, and says whether two records differ by more.
// Rates and scatter are medians or other quantiles, so that steps and strays don't pull them. The
// one mean is only a check on a rate that's carried across a gap.
import ./orbit { Amounts, Orbit, Quantity }
import ./quantiles { median, quantile }
import ./settings { Settings }

// Drift is measured over hops between records at least this far apart, since noise swamps it over
// shorter ones.
const shortest_hop = 6h

// The rate of drift is taken from this many hops on each side, and from fewer near either end.
pub const rate_reach = 15
const least_rate_reach = 5

// The scatter, and how much the rate wanders, are taken from this many hops on each side.
const scatter_reach = 100

// That's slow, and changes little, so it's done once for a block of hops.
const block_size = 10

// A few burns can't pull a quantile. They're left out where they're in over this share of the hops
// within a block's length.
const crowded_share = 0.2
const least_crowd = 3  // Noise can make two steps in a short history.

// With no drift to go by, a step is plain if it's this many least steps, and this many times as
// steep as the hops on both sides.
const plain_step = 3.0

// A rate from single hops is only good for this many of them. A longer wait is a gap.
const gap_hops = 4.0

// Errors don't cancel at the ends of a run of hops. This many of the worst are allowed for.
const loose_ends = 2.0

// A block may scatter this many times more than the months around it, as it does before reentry.
// Beyond that, it's more likely that two satellites' records are mingled.
const noisiest_spell = 5.0

// A record may be off by this many standard deviations.
const scatters_allowed = 6.0

// Fewer hops than this can look smooth by luck, so their scatter is given the benefit of the doubt,
// up to this many times the least step. Without that limit, large burns would pass for noise.
const enough_hops = 15.0
const doubted_steps = 3.0

// A magnetic storm can add this many times the usual drag, for this long.
const storm_strength = 4.0
const storm_days = 2.0

// Below this altitude, in km, drag rules and an orbit doesn't climb by itself. Noise can make it
// seem to, by this many km a day.
pub const low_orbit = 2000.0
const steepest_climb = 0.02

// A rate is thrust if it's this many times what it was both before and after, and at least this
// many least steps a day.
const thrust_factor = 10.0
const least_thrust = 5.0

// The Sun's cycle can double the drag in this many days.
const doubling_days = 90.0

// Positions that drift by more degrees a day than this don't follow from the mean motions.
const wildest_position_drift = 10.0

// Element sets are never better than this, however smooth an archive looks.
table least_step(quantity: Quantity) -> F64 {
  :altitude     => 0.02
  :inclination  => 0.003
  :eccentricity => 0.00003
  :node         => 0.005
  :position     => 0.05
}

// The Sun and the Moon can change a day's drift by this much.
table least_wander(quantity: Quantity) -> F64 {
  :altitude     => 0.002
  :inclination  => 0.0003
  :eccentricity => 0.000005
  :node         => 0.001
  :position     => 0.03
}

// The share of the hops that are taken to be ordinary, and how many standard deviations that
// share of normal noise stays within. In a raw archive, most hops may touch a bad record.
pub table Source | share: F64 | deviations: F64 {
  raw            | 0.25       | 0.319
  cleaned        | 0.75       | 1.15
}

// How the orbit behaves around one time.
pub data Habit {
  rate: Amounts,     // the drift in a day
  scatter: Amounts,  // the standard deviation of a hop
  wander: Amounts,   // how far the rate strays over the months around
}

// The mean drift over all of the steady hops near some time. Each record's error cancels between
// the hop to it and the hop from it, so this is a check on a rate that has to be carried across a
// gap.
data MeanDrift {
  hop_days: F64,  // how long those hops usually are
  rate: Amounts,
  doubt: Amounts,  // how far off noise could have put that rate
  blur: Amounts,   // how far off it could have put the rate of one hop
}

pub type Drift {
  starts: List<Moment>,  // when each of the habits but the first takes over
  habits: List<Habit>,
  means: List<MeanDrift?>,  // one for each block of habits
  settings: Settings,
  pub readonly trusts_position: Bool,
} where habits.size == starts.size + 1

data Hop { start: Moment, days: F64, offset: Amounts, has_step: Bool }

fn Hop.miss(self, rate: Amounts, quantity: Quantity) -> F64 {
  (@offset.of(quantity) - rate.of(quantity) * @days).abs()
}

// `orbits` are in order of time. `steps` has the positions of those that are known to follow a
// step.
pub fn estimate(
  orbits: [Orbit],
  source: Source,
  settings: Settings,
  steps: Set<Int> = Set(),
) -> Drift {
  hops = without_campaigns(hops_of(orbits, steps))
  if hops.is_empty() {
    nothing = Amounts.by(_ => 0.0)
    unknown = Habit { rate: nothing, scatter: nothing, wander: nothing }
    return Drift { starts: [], habits: [unknown], means: [none], settings, trusts_position: true }
  }

  rates = List.filled_by(hops.size, at => local_rate(hops, at))
  is_low = median(orbits.map(each => each.state.of(:altitude))) < low_orbit
  coasting = without_thrust(hops, rates).map(rate => {
    if is_low { without_climb(rate, steepest_climb) } else { rate }
  })

  var habits = List<Habit>(), means = List<MeanDrift?>()
  for first in 0..hops.size by block_size {
    end = min(first + block_size, hops.size)
    (from, to) = (max(first - scatter_reach, 0), min(end + scatter_reach, hops.size))
    usual = usual_habit(coasting[from..to], scatter_of(hops[from..to], rates[from..to], source))
    (near_from, near_to) = (max(first - block_size, 0), min(end + block_size, hops.size))
    lately = scatter_of(hops[near_from..near_to], rates[near_from..near_to], source)
    scatter = Amounts.by(quantity => {
      lately.of(quantity)
        .clamp(usual.scatter.of(quantity), noisiest_spell * usual.scatter.of(quantity))
    })

    (run_from, run_to) = (max(first - rate_reach, 0), min(end + rate_reach, hops.size))
    means.push(mean_drift_of(hops[run_from..run_to], coasting[run_from..run_to], scatter))
    for rate in coasting[first..end] {
      natural = if is_low { without_climb(rate, usual.rate.of(:altitude)) } else { rate }
      habits.push(Habit { rate: natural, scatter, wander: usual.wander })
    }
  }

  position_drifts = hops.map(hop => hop.offset.of(:position).abs() / hop.days)
  Drift {
    starts: hops[1..].map(hop => hop.start),
    habits,
    means,
    settings,
    trusts_position: quantile(position_drifts, source.share) <= wildest_position_drift,
  }
}

// Returns the positions of the records that follow a plain step. A stray makes none, since the hop
// back from it is as steep as the hop to it.
pub fn plain_steps(orbits: [Orbit]) -> Set<Int> {
  var steps = Set<Int>()
  for at in 2..orbits.size - 1 {
    (from, to) = (orbits[at - 1], orbits[at])
    is_plain = Quantity.all.any(quantity => {
      size = from.offset(to, quantity).abs()
      size > plain_step * least_step(quantity) and [at - 1, at + 1].all(other => {
        (start, end) = (orbits[other - 1], orbits[other])
        size * start.days_until(end)
          > plain_step * start.offset(end, quantity).abs() * from.days_until(to)
      })
    })

    if is_plain { steps.add(at) }
  }

  steps
}

// Returns the drift of just these records, with the same settings.
pub fn Drift.estimated_again(self, orbits: [Orbit]) -> Drift {
  estimate(orbits, :cleaned, @settings)
}

fn hops_of(orbits: [Orbit], steps: Set<Int>) -> List<Hop> {
  var hops = List<Hop>(), from = 0, has_step = false
  for at, to in orbits {
    if steps.has(at) { has_step = true }
    start = orbits[from]
    if to.epoch - start.epoch < shortest_hop { continue }
    offset = Amounts.by(quantity => start.offset(to, quantity))
    hops.push(Hop { start: start.epoch, days: start.days_until(to), offset, has_step })
    from = at
    has_step = false
  }

  hops
}

// Leaves out the burns wherever they're frequent enough to pass for scatter or drift.
fn without_campaigns(hops: [Hop]) -> List<Hop> {
  var rest = List<Hop>()
  for at, hop in hops {
    around = hops[max(at - block_size, 0)..min(at + block_size + 1, hops.size)]
    steps = if hop.has_step { around.count(each => each.has_step) } else { 0 }
    if steps < least_crowd or F64(steps) <= crowded_share * F64(around.size) { rest.push(hop) }
  }

  if rest.is_empty() { hops } else { rest }
}

// The window stays centered as long as it can, so that it keeps up with a decay that speeds up.
fn local_rate(hops: [Hop], at: Int) -> Amounts {
  reach = min(at, hops.size - 1 - at).clamp(least_rate_reach, rate_reach)
  nearby = hops[max(at - reach, 0)..min(at + reach + 1, hops.size)]
  Amounts.by(quantity => median(nearby.map(hop => hop.offset.of(quantity) / hop.days)))
}

fn usual_habit(rates: [Amounts], scatter: Amounts) -> Habit {
  usual = Amounts.by(quantity => median(rates.map(rate => rate.of(quantity))))
  Habit {
    rate: usual,
    scatter,
    wander: Amounts.by(quantity => {
      3.0 * median(rates.map(rate => (rate.of(quantity) - usual.of(quantity)).abs()))
    }),
  }
}

fn scatter_of(hops: [Hop], rates: [Amounts], source: Source) -> Amounts {
  Amounts.by(quantity => {
    misses = List.filled_by(hops.size, at => hops[at].miss(rates[at], quantity))
    quantile(misses, source.share) / source.deviations
  })
}

// Returns none if some quantity has no steady hop.
fn mean_drift_of(hops: [Hop], rates: [Amounts], scatter: Amounts) -> MeanDrift? {
  hop_days = quantile(hops.map(hop => hop.days), 0.5)
  nothing = Amounts.by(_ => 0.0)
  var mean = MeanDrift { hop_days, rate: nothing, doubt: nothing, blur: nothing }
  for quantity in Quantity.all {
    most = max(least_step(quantity), scatters_allowed * scatter.of(quantity))
    var moved = 0.0, days = 0.0, noise = 0.0
    for at, hop in hops {
      miss = hop.miss(rates[at], quantity)
      if miss > most or hop.days > gap_hops * hop_days { continue }

      moved += hop.offset.of(quantity)
      days += hop.days
      noise = max(noise, miss)
    }

    if days == 0.0 { return none }

    mean.rate.values[Int(quantity)] = moved / days
    mean.doubt.values[Int(quantity)] = loose_ends * noise / days
    mean.blur.values[Int(quantity)] = noise / hop_days
  }

  mean
}

// A running median follows thrust that lasts for a week as readily as it follows drag. This puts
// the calm rate back wherever the rate is far above it. A rate that lasts to an end of the history
// is left alone, since drag does that too, after a low launch or before reentry.
fn without_thrust(hops: [Hop], rates: [Amounts]) -> List<Amounts> {
  calm = Quantity.all.map(quantity => {
    calm_rates(hops, rates.map(rate => max(rate.of(quantity).abs(), least_wander(quantity))))
  })

  List.filled_by(rates.size, at => Amounts.by(quantity => {
    (rate, most) = (rates[at].of(quantity), calm[Int(quantity)][at])
    is_thrust = rate.abs() > max(thrust_factor * most, least_thrust * least_step(quantity))
    if is_thrust { rate.clamp(-most, most) } else { rate }
  }))
}

// Returns how fast each hop could drift, going by the hops before it or else by those after it.
fn calm_rates(hops: [Hop], speeds: [F64]) -> List<F64> {
  // A brief lull is no guide to the months around it.
  var floored = List<F64>()
  for first in 0..speeds.size by block_size {
    end = min(first + block_size, speeds.size)
    around = speeds[max(first - scatter_reach, 0)..min(end + scatter_reach, speeds.size)]
    floor = quantile(around, 0.25)
    floored += speeds[first..end].map(speed => max(speed, floor))
  }

  days = hops.map(hop => hop.days)
  forward = slow_to_rise(floored, days)
  backward = slow_to_rise(floored.reversed(), days.reversed()).reversed()
  List.filled_by(speeds.size, at => max(forward[at], backward[at]))
}

// Follows the speeds down at once, but up only as fast as the Sun's cycle could take them.
fn slow_to_rise(speeds: [F64], days: [F64]) -> List<F64> {
  var levels = List<F64>(), level = F64.infinity()
  for at, speed in speeds {
    level = min(speed, level * 2.0.pow(days[at] / doubling_days))
    levels.push(level)
  }

  levels
}

// Even a slow climb is thrust, in a low orbit.
fn without_climb(rate: Amounts, most: F64) -> Amounts {
  Amounts.by(quantity => {
    if quantity == :altitude { min(rate.of(quantity), max(most, 0.0)) } else { rate.of(quantity) }
  })
}

// Whether the other hops are at least a match for the two that a bad record can spoil.
pub fn Drift.is_sturdy(self) -> Bool { @habits.size >= 4 }

pub fn Drift.habit_at(self, epoch: Moment) -> Habit { @habits[@hop_at(epoch)] }

fn Drift.hop_at(self, epoch: Moment) -> Int { @starts.partition_point(start => start <= epoch) }

// Returns the habit as it can be relied on for so many days. Across a gap, the noise in its rate
// would add up to a step, so it may wander as far as the mean leaves open.
fn Drift.habit_over(self, epoch: Moment, days: F64) -> Habit {
  at = @hop_at(epoch)
  habit = @habits[at]
  mean = @means[at / block_size] else return habit
  if days <= gap_hops * mean.hop_days { return habit }

  rate = Amounts.by(quantity => mean.checked(habit.rate.of(quantity), quantity, days))
  wander = Amounts.by(quantity => {
    // Beyond the blur, the two rates differ because the drift has really changed.
    apart = min((rate.of(quantity) - mean.rate.of(quantity)).abs(), mean.blur.of(quantity))
    max(habit.wander.of(quantity), least_wander(quantity) + apart + mean.doubt.of(quantity))
  })

  Habit { ..habit, rate, wander }
}

// Overrules a rate that the mean doesn't bear out, so far as noise could be to blame.
fn MeanDrift.checked(self, rate: F64, quantity: Quantity, days: F64) -> F64 {
  (lasting, doubt, blur) = (@rate.of(quantity), @doubt.of(quantity), @blur.of(quantity))
  harmless = max(least_step(quantity) / days, lasting.abs() / 2.0)
  if (rate - lasting).abs() <= harmless { return rate }

  // There's always some drag, but the rest may well stand still.
  is_still = quantity != :altitude and lasting.abs() <= doubt
  (if is_still { 0.0 } else { lasting }).clamp(rate - blur, rate + blur)
}

// How far a later record is from where drift would have taken an earlier one, and how far it may
// be.
pub data Comparison {
  offset: Amounts,
  allowance: Amounts,
  gain: F64 = 0.0,             // the degrees a day that a burn between them added to the pace
  is_late_burn: Bool = false,  // whether the position is just where one within the lag could put it
}

// The two orbits may be given in either order.
pub fn Drift.compare(self, one: Orbit, other: Orbit) -> Comparison {
  (from, to) = if one.epoch <= other.epoch { (one, other) } else { (other, one) }
  days = from.days_until(to)
  early = @habit_over(from.epoch, days)
  late = @habit_over(to.epoch, days)
  rate = Amounts.by(quantity => (early.rate.of(quantity) + late.rate.of(quantity)) / 2.0)
  offset = Amounts.by(quantity => from.offset(to, quantity, rate.of(quantity)))
  tilt = from.state.of(:inclination).to_radians()

  // Height that a burn gave and drag took back shows in neither record, but it did move the
  // satellite.
  undone = max(min(offset.of(:altitude), -rate.of(:altitude) * days), 0.0)

  allowance = Amounts.by(quantity => {
    wander = max(early.wander.of(quantity), late.wander.of(quantity))
    ordinary = @scatter_allowance(early, late, quantity)
      + days * max(least_wander(quantity), max(wander, rate.of(quantity).abs() / 2.0))
    widened = match quantity {
      :altitude if offset.of(:altitude) < 0.0 =>
        ordinary + max(-rate.of(:altitude), 0.0) * extra_days_of_drag(days)
      :altitude | :inclination | :eccentricity => ordinary
      // The flatter the orbit, the less its node means.
      :node => ordinary / tilt.sin().abs()
      // The position is counted from the node, so turning the plane moves it too.
      :position if @trusts_position => ordinary
        + offset.of(:node).abs() * (1.0 - tilt.cos().abs())
        + undone * from.pace_lost_per_km() * days
      :position => F64.infinity()
    }

    widened * @settings.tolerance + from.timing_leeway(to, quantity)
  })

  // The offset counts a burn's gain from halfway between the records, and drops whole laps.
  gain = from.pace_change(to) + rate.of(:altitude) * days * from.pace_lost_per_km()
  slack = allowance.of(:position) - from.timing_leeway(to, :position)
  lead = if gain < 0.0 { -offset.of(:position) } else { offset.of(:position) }
  gained = if lead < 0.0 { lead + 360.0 } else { lead }
  is_late_burn = gained <= gain.abs() * (days / 2.0 + orbit.in_days(@settings.lag)) + slack
  Comparison { offset, allowance, gain, is_late_burn }
}

fn Drift.scatter_allowance(self, early: Habit, late: Habit, quantity: Quantity) -> F64 {
  measured = scatters_allowed * max(early.scatter.of(quantity), late.scatter.of(quantity))

  // There's a habit for each hop. The power was chosen by trials like test/short_histories.stet.
  doubt = (enough_hops / F64(@habits.size)).powi(4)
  doubted = min(measured * doubt, doubted_steps * least_step(quantity))
  max(least_step(quantity), max(measured, doubted))
}

// Drag can exceed its usual rate by more than it can fall short: a storm may strike, and while
// nobody is tracking, the Sun may double it for weeks.
fn extra_days_of_drag(days: F64) -> F64 { storm_strength * min(days, storm_days) + days / 2.0 }

pub fn Drift.agree(self, one: Orbit, other: Orbit) -> Bool { @compare(one, other).is_ordinary() }

// The part of an allowance that's for errors in the two records. It doesn't grow with the time
// between them, or with the tolerance.
pub fn Drift.noise(self, one: Orbit, other: Orbit, quantity: Quantity) -> F64 {
  @scatter_allowance(@habit_at(one.epoch), @habit_at(other.epoch), quantity)
}

pub fn Comparison.exceeds(self, quantity: Quantity) -> Bool {
  @offset.of(quantity).abs() > @allowance.of(quantity)
}

pub fn Comparison.exceeded(self) -> List<Quantity> {
  Quantity.all.filter(quantity => @exceeds(quantity))
}

pub fn Comparison.is_ordinary(self) -> Bool {
  claim result == not is_step(self)

  not Quantity.all.any(quantity => @exceeds(quantity))
}

// Some quantity is off, up or down, by more than it may be.
pub spec fn is_step(comparison: Comparison) -> Bool {
  any at in 0..5 {
    comparison.offset.values[at].abs() > comparison.allowance.values[at]
  }
}

// Whether no burn between the two records could have put the satellite where the later one has it.
pub fn Comparison.is_jump(self) -> Bool { @exceeds(:position) }

// Whether not even a burn that showed late could have.
pub fn Comparison.is_sure_jump(self) -> Bool { @is_jump() and not @is_late_burn }
