// Learns how an orbit ordinarily drifts and scatters.
// Rates and scatter are medians or other quantiles, so that steps and strays don't pull them. The
// one mean is only a check on a rate that's carried across a gap.
import ./hops { Hop, hops_of, scatters_allowed }
import ./orbit { Amounts, Orbit, Quantity }
import ./quantiles { median, quantile }
import ./thrust { low_orbit, steepest_climb, without_climb, without_thrust }

// The rate of drift is taken from this many hops on each side, and from fewer near either end.
pub const rate_reach = 15
const least_rate_reach = 5

// The scatter, and how much the rate wanders, are taken from this many hops on each side.
const scatter_reach = 100

// That's slow, and changes little, so it's done once for a block of hops.
const block_size = 10

// A rate from single hops is only good for this many of them. A longer wait is a gap.
const gap_hops = 4.0

// Errors don't cancel at the ends of a run of hops. This many of the worst are allowed for.
const loose_ends = 2.0

// A block may scatter this many times more than the months around it, as it does before reentry.
// Beyond that, it's more likely that two satellites' records are mingled.
const noisiest_spell = 5.0

// Positions that drift by more degrees a day than this don't follow from the mean motions.
const wildest_position_drift = 10.0

// The share of the hops that are taken to be ordinary, and how many standard deviations that
// share of normal noise stays within. In a raw archive, most hops may touch a bad record.
pub table Source | share: F64 | deviations: F64 {
  raw            | 0.25       | 0.319
  cleaned        | 0.75       | 1.15
}

// How the orbit behaves around one time.
pub data Habit {
  rate: Amounts,     // the drift in a day
  scatter: Amounts,  // the standard deviation of a hop
  wander: Amounts,   // how far the rate strays over the months around
}

// The mean drift over all of the steady hops near some time. Each record's error cancels between
// the hop to it and the hop from it, so this is a check on a rate that has to be carried across a
// gap.
data MeanDrift {
  hop_days: F64,  // how long those hops usually are
  rate: Amounts,
  doubt: Amounts,  // how far off noise could have put that rate
  blur: Amounts,   // how far off it could have put the rate of one hop
}

pub type Drift {
  starts: List<Moment>,  // when each of the habits but the first takes over
  habits: List<Habit>,
  means: List<MeanDrift?>,  // one for each block of habits
  pub readonly trusts_position: Bool,
} where habits.size == starts.size + 1

// `orbits` are in order of time. `steps` has the positions of those that are known to follow a
// step.
pub fn estimate(orbits: [Orbit], source: Source, steps: Set<Int> = Set()) -> Drift {
  hops = hops_of(orbits, steps)
  if hops.is_empty() {
    nothing = Amounts.by(_ => 0.0)
    unknown = Habit { rate: nothing, scatter: nothing, wander: nothing }
    return Drift { starts: [], habits: [unknown], means: [none], trusts_position: true }
  }

  rates = List.filled_by(hops.size, at => local_rate(hops, at))
  is_low = median(orbits.map(each => each.state.of(:altitude))) < low_orbit
  coasting = without_thrust(hops, rates).map(rate => {
    if is_low { without_climb(rate, steepest_climb) } else { rate }
  })

  var habits = List<Habit>(), means = List<MeanDrift?>()
  for first in 0..hops.size by block_size {
    end = min(first + block_size, hops.size)
    (from, to) = (max(first - scatter_reach, 0), min(end + scatter_reach, hops.size))
    usual = usual_habit(coasting[from..to], scatter_of(hops[from..to], rates[from..to], source))
    (near_from, near_to) = (max(first - block_size, 0), min(end + block_size, hops.size))
    lately = scatter_of(hops[near_from..near_to], rates[near_from..near_to], source)
    scatter = Amounts.by(quantity => {
      lately.of(quantity)
        .clamp(usual.scatter.of(quantity), noisiest_spell * usual.scatter.of(quantity))
    })

    (run_from, run_to) = (max(first - rate_reach, 0), min(end + rate_reach, hops.size))
    means.push(mean_drift_of(hops[run_from..run_to], coasting[run_from..run_to], scatter))
    for rate in coasting[first..end] {
      natural = if is_low { without_climb(rate, usual.rate.of(:altitude)) } else { rate }
      habits.push(Habit { rate: natural, scatter, wander: usual.wander })
    }
  }

  position_drifts = hops.map(hop => hop.offset.of(:position).abs() / hop.days)
  Drift {
    starts: hops[1..].map(hop => hop.start),
    habits,
    means,
    trusts_position: quantile(position_drifts, source.share) <= wildest_position_drift,
  }
}

// The window stays centered as long as it can, so that it keeps up with a decay that speeds up.
fn local_rate(hops: [Hop], at: Int) -> Amounts {
  reach = min(at, hops.size - 1 - at).clamp(least_rate_reach, rate_reach)
  nearby = hops[max(at - reach, 0)..min(at + reach + 1, hops.size)]
  Amounts.by(quantity => median(nearby.map(hop => hop.offset.of(quantity) / hop.days)))
}

fn usual_habit(rates: [Amounts], scatter: Amounts) -> Habit {
  usual = Amounts.by(quantity => median(rates.map(rate => rate.of(quantity))))
  Habit {
    rate: usual,
    scatter,
    wander: Amounts.by(quantity => {
      3.0 * median(rates.map(rate => (rate.of(quantity) - usual.of(quantity)).abs()))
    }),
  }
}

fn scatter_of(hops: [Hop], rates: [Amounts], source: Source) -> Amounts {
  Amounts.by(quantity => {
    misses = List.filled_by(hops.size, at => hops[at].miss(rates[at], quantity))
    quantile(misses, source.share) / source.deviations
  })
}

// Returns none if some quantity has no steady hop.
fn mean_drift_of(hops: [Hop], rates: [Amounts], scatter: Amounts) -> MeanDrift? {
  hop_days = quantile(hops.map(hop => hop.days), 0.5)
  nothing = Amounts.by(_ => 0.0)
  var mean = MeanDrift { hop_days, rate: nothing, doubt: nothing, blur: nothing }
  for quantity in Quantity.all {
    most = max(quantity.least_step, scatters_allowed * scatter.of(quantity))
    var moved = 0.0, days = 0.0, noise = 0.0
    for at, hop in hops {
      miss = hop.miss(rates[at], quantity)
      if miss > most or hop.days > gap_hops * hop_days { continue }

      moved += hop.offset.of(quantity)
      days += hop.days
      noise = max(noise, miss)
    }

    if days == 0.0 { return none }

    mean.rate.values[Int(quantity)] = moved / days
    mean.doubt.values[Int(quantity)] = loose_ends * noise / days
    mean.blur.values[Int(quantity)] = noise / hop_days
  }

  mean
}

pub fn Drift.hop_count(self) -> Int { @habits.size }

// Whether the other hops are at least a match for the two that a bad record can spoil.
pub fn Drift.is_sturdy(self) -> Bool { @hop_count() >= 4 }

pub fn Drift.habit_at(self, epoch: Moment) -> Habit { @habits[@hop_at(epoch)] }

fn Drift.hop_at(self, epoch: Moment) -> Int { @starts.partition_point(start => start <= epoch) }

// Returns the habit for the whole wait between two records: the mean of the rates at its two ends,
// and the worse of their scatters and wanders.
pub fn Drift.habit_between(self, earlier: Orbit, later: Orbit) -> Habit {
  days = earlier.days_until(later)
  (early, late) = (@habit_over(earlier.epoch, days), @habit_over(later.epoch, days))
  Habit {
    rate: Amounts.by(quantity => (early.rate.of(quantity) + late.rate.of(quantity)) / 2.0),
    scatter: Amounts.by(quantity => max(early.scatter.of(quantity), late.scatter.of(quantity))),
    wander: Amounts.by(quantity => max(early.wander.of(quantity), late.wander.of(quantity))),
  }
}

// Returns the habit as it can be relied on for so many days. Across a gap, the noise in its rate
// would add up to a step, so it may wander as far as the mean leaves open.
fn Drift.habit_over(self, epoch: Moment, days: F64) -> Habit {
  at = @hop_at(epoch)
  habit = @habits[at]
  mean = @means[at / block_size] else return habit
  if days <= gap_hops * mean.hop_days { return habit }

  rate = Amounts.by(quantity => mean.checked(habit.rate.of(quantity), quantity, days))
  wander = Amounts.by(quantity => {
    // Beyond the blur, the two rates differ because the drift has really changed.
    apart = min((rate.of(quantity) - mean.rate.of(quantity)).abs(), mean.blur.of(quantity))
    max(habit.wander.of(quantity), quantity.least_wander + apart + mean.doubt.of(quantity))
  })

  Habit { ..habit, rate, wander }
}

// Overrules a rate that the mean doesn't bear out, so far as noise could be to blame.
fn MeanDrift.checked(self, rate: F64, quantity: Quantity, days: F64) -> F64 {
  (lasting, doubt, blur) = (@rate.of(quantity), @doubt.of(quantity), @blur.of(quantity))
  harmless = max(quantity.least_step / days, lasting.abs() / 2.0)
  if (rate - lasting).abs() <= harmless { return rate }

  // There's always some drag, but the rest may well stand still.
  is_still = quantity != :altitude and lasting.abs() <= doubt
  (if is_still { 0.0 } else { lasting }).clamp(rate - blur, rate + blur)
}
