// Learns how an orbit ordinarily drifts and scatters.
// Rates and scatter are medians or other quantiles, so that steps and strays don't pull them. The
// one mean, in mean_drift.stet, is only a check on a rate that's carried across a gap.
import ./hops { Hop, hops_of }
import ./mean_drift { MeanDrift }
import ./orbit { Amounts, Orbit }
import ./quantiles { median, quantile }
import ./thrust

// The rate of drift is taken from this many hops on each side, and from fewer near either end.
pub const rate_reach = 15
const least_rate_reach = 5

// The scatter, and how much the rate wanders, are taken from this many hops on each side.
const scatter_reach = 100

// That's slow, and changes little, so it's done once for a block of hops.
const block_size = 10

// A block may scatter this many times more than the months around it, as it does before reentry.
// Beyond that, it's more likely that two satellites' records are mingled.
const noisiest_spell = 5.0

// Positions that drift by more degrees a day than this don't follow from the mean motions.
const wildest_position_drift = 10.0

// The share of the hops that are taken to be ordinary, and how many standard deviations that
// share of normal noise stays within. In a raw archive, most hops may touch a bad record.
pub table Source | share: F64 | deviations: F64 {
  raw            | 0.25       | 0.319
  cleaned        | 0.75       | 1.15
}

// How the orbit behaves around one time.
pub data Habit {
  rate: Amounts,     // the drift in a day
  scatter: Amounts,  // the standard deviation of a hop
  wander: Amounts,   // how far the rate strays over the months around
}

// The rate of drift from the start of one hop to the start of the next.
data Rate { start: Moment, daily: Amounts }

// A few hops in a row, which share all but their rates. The first rate also holds for any earlier
// time.
data Block { rates: List<Rate>, scatter: Amounts, wander: Amounts, mean: MeanDrift? }

pub type Drift {
  starts: List<Moment>,  // when each of the blocks but the first takes over
  blocks: List<Block>,
  pub readonly hop_count: Int,
  pub readonly trusts_position: Bool,
} where blocks.size == starts.size + 1, hop_count >= 1

// `orbits` are in order of time. `steps` has the positions of those that are known to follow a
// step.
pub fn estimate(orbits: [Orbit], source: Source, steps: Set<Int> = Set()) -> Drift {
  hops = hops_of(orbits, steps)
  if hops.is_empty() { return standstill() }

  survey = Survey.of(hops, orbits, source)
  var blocks = List<Block>()
  for first in 0..hops.size by block_size {
    blocks.push(survey.block(first, min(first + block_size, hops.size)))
  }

  starts = blocks[1..].map(block => block.rates[0].start)
  Drift { starts, blocks, hop_count: hops.size, trusts_position: follows_mean_motion(hops, source) }
}

// A history that's too short for a hop is taken to have one, in which nothing moved.
fn standstill() -> Drift {
  (start, nothing) = (Moment.epoch(), Amounts.by(_ => 0.0))
  rates: List<Rate> = [Rate { start, daily: nothing }]
  block = Block { rates, scatter: nothing, wander: nothing, mean: none }
  Drift { starts: [], blocks: [block], hop_count: 1, trusts_position: true }
}

fn follows_mean_motion(hops: [Hop], source: Source) -> Bool {
  position_drifts = hops.map(hop => hop.offset.of(:position).abs() / hop.days)
  quantile(position_drifts, source.share) <= wildest_position_drift
}

// The hops of a history, with the rates at each one.
data Survey {
  hops: [Hop],
  measured: List<Amounts>,  // the running medians
  coasting: List<Amounts>,  // the same, without any thrust
  source: Source,
  is_low: Bool,
}

fn Survey.of(hops: [Hop], orbits: [Orbit], source: Source) -> Survey {
  measured = List.filled_by(hops.size, at => local_rate(hops, at))
  is_low = median(orbits.map(each => each.state.of(:altitude))) < thrust.low_orbit
  coasting = thrust.without_thrust(hops, measured).map(rate => {
    if is_low { thrust.without_climb(rate, thrust.steepest_climb) } else { rate }
  })

  Survey { hops, measured, coasting, source, is_low }
}

// The window stays centered as long as it can, so that it keeps up with a decay that speeds up.
fn local_rate(hops: [Hop], at: Int) -> Amounts {
  reach = min(at, hops.size - 1 - at).clamp(least_rate_reach, rate_reach)
  nearby = hops[max(at - reach, 0)..min(at + reach + 1, hops.size)]
  Amounts.by(quantity => median(nearby.map(hop => hop.offset.of(quantity) / hop.days)))
}

// Works out the habits of the hops from `first` up to `end`.
fn Survey.block(self, first: Int, end: Int) -> Block {
  (from, to) = @around(first, end, scatter_reach)
  (usual, wander) = median_and_wander(@coasting[from..to])
  rates = List.filled_by(end - first, n => {
    rate = @coasting[first + n]
    daily = if @is_low { thrust.without_climb(rate, usual.of(:altitude)) } else { rate }
    Rate { start: @hops[first + n].start, daily }
  })

  scatter = @block_scatter(first, end)
  (near_from, near_to) = @around(first, end, rate_reach)
  mean = MeanDrift.of(@hops[near_from..near_to], @coasting[near_from..near_to], scatter)
  Block { rates, scatter, wander, mean }
}

// Widens a range of hops by `reach` on each side, so far as there are any.
fn Survey.around(self, first: Int, end: Int, reach: Int) -> (Int, Int) {
  (max(first - reach, 0), min(end + reach, @hops.size))
}

fn median_and_wander(rates: [Amounts]) -> (Amounts, Amounts) {
  usual = Amounts.by(quantity => median(rates.map(rate => rate.of(quantity))))
  wander = Amounts.by(quantity => {
    3.0 * median(rates.map(rate => (rate.of(quantity) - usual.of(quantity)).abs()))
  })

  (usual, wander)
}

// A block scatters as the hops beside it do, but never less than the months around it.
fn Survey.block_scatter(self, first: Int, end: Int) -> Amounts {
  usual = @scatter_within(first, end, scatter_reach)
  lately = @scatter_within(first, end, block_size)
  Amounts.by(quantity => {
    lately.of(quantity).clamp(usual.of(quantity), noisiest_spell * usual.of(quantity))
  })
}

fn Survey.scatter_within(self, first: Int, end: Int, reach: Int) -> Amounts {
  (from, to) = @around(first, end, reach)
  (hops, rates) = (@hops[from..to], @measured[from..to])
  Amounts.by(quantity => {
    misses = List.filled_by(hops.size, at => hops[at].miss(rates[at], quantity))
    quantile(misses, @source.share) / @source.deviations
  })
}

// Whether the other hops are at least a match for the two that a bad record can spoil.
pub fn Drift.is_sturdy(self) -> Bool { @hop_count >= 4 }

pub fn Drift.habit_at(self, epoch: Moment) -> Habit { @block_at(epoch).habit_at(epoch) }

// Returns the habit for the whole wait between two records: the mean of the rates at its two ends,
// and the worse of their scatters and wanders.
pub fn Drift.habit_between(self, earlier: Orbit, later: Orbit) -> Habit {
  days = earlier.days_until(later)
  (early, late) = (@habit_over(earlier.epoch, days), @habit_over(later.epoch, days))
  Habit {
    rate: Amounts.by(quantity => (early.rate.of(quantity) + late.rate.of(quantity)) / 2.0),
    scatter: Amounts.by(quantity => max(early.scatter.of(quantity), late.scatter.of(quantity))),
    wander: Amounts.by(quantity => max(early.wander.of(quantity), late.wander.of(quantity))),
  }
}

// Returns the habit as it can be relied on for so many days.
fn Drift.habit_over(self, epoch: Moment, days: F64) -> Habit {
  block = @block_at(epoch)
  habit = block.habit_at(epoch)
  mean = block.mean else return habit
  if not mean.is_gap(days) { return habit }

  rate = Amounts.by(quantity => mean.checked_rate(habit.rate.of(quantity), quantity, days))
  wander = Amounts.by(quantity => {
    max(habit.wander.of(quantity), mean.open_wander(rate.of(quantity), quantity))
  })

  Habit { ..habit, rate, wander }
}

fn Drift.block_at(self, epoch: Moment) -> read Block {
  @blocks[@starts.partition_point(start => start <= epoch)]
}

fn Block.habit_at(self, epoch: Moment) -> Habit {
  rate = @rates[@rates[1..].partition_point(each => each.start <= epoch)]
  Habit { rate: rate.daily, scatter: @scatter, wander: @wander }
}
