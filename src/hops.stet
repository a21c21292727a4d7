// Cuts a history into the hops that its drift is measured over.
import ./orbit { Amounts, Orbit, Quantity }

// Drift is measured over hops between records at least this far apart, since noise swamps it over
// shorter ones.
const shortest_hop = 6h

// A few burns can't pull a quantile. They're left out where they're in over this share of the hops
// within this many on each side.
const crowded_share = 0.2
const crowd_reach = 10
const least_crowd = 3  // Noise can make two steps in a short history.

// With no drift to go by, a step is plain if it's this many least steps, and this many times as
// steep as the hops on both sides.
const plain_step = 3.0

// A record may be off by this many standard deviations.
pub const scatters_allowed = 6.0

// `has_step` says that the hop is known to hold a burn.
pub data Hop { start: Moment, days: F64, offset: Amounts, has_step: Bool }

// How far the hop is from where drift at this rate would have taken it.
pub fn Hop.miss(self, rate: Amounts, quantity: Quantity) -> F64 {
  (@offset.of(quantity) - rate.of(quantity) * @days).abs()
}

// `orbits` are in order of time, and `steps` has the positions of those that are known to follow a
// step.
pub fn hops_of(orbits: [Orbit], steps: Set<Int>) -> List<Hop> {
  without_campaigns(all_hops(orbits, steps))
}

fn all_hops(orbits: [Orbit], steps: Set<Int>) -> List<Hop> {
  var hops = List<Hop>(), from = 0, has_step = false
  for at, to in orbits {
    if steps.has(at) { has_step = true }
    start = orbits[from]
    if to.epoch - start.epoch < shortest_hop { continue }
    offset = Amounts.by(quantity => start.offset(to, quantity))
    hops.push(Hop { start: start.epoch, days: start.days_until(to), offset, has_step })
    from = at
    has_step = false
  }

  hops
}

// Leaves out the burns wherever they're frequent enough to pass for scatter or drift.
fn without_campaigns(hops: [Hop]) -> List<Hop> {
  var rest = List<Hop>()
  for at, hop in hops {
    around = hops[max(at - crowd_reach, 0)..min(at + crowd_reach + 1, hops.size)]
    steps = if hop.has_step { around.count(each => each.has_step) } else { 0 }
    if steps < least_crowd or F64(steps) <= crowded_share * F64(around.size) { rest.push(hop) }
  }

  if rest.is_empty() { hops } else { rest }
}

// Returns the positions of the records that follow a plain step. A stray makes none, since the hop
// back from it is as steep as the hop to it.
pub fn plain_steps(orbits: [Orbit]) -> Set<Int> {
  var steps = Set<Int>()
  for at in 2..orbits.size - 1 {
    (from, to) = (orbits[at - 1], orbits[at])
    is_plain = Quantity.all.any(quantity => {
      size = from.offset(to, quantity).abs()
      size > plain_step * quantity.least_step and [at - 1, at + 1].all(other => {
        (start, end) = (orbits[other - 1], orbits[other])
        size * start.days_until(end)
          > plain_step * start.offset(end, quantity).abs() * from.days_until(to)
      })
    })

    if is_plain { steps.add(at) }
  }

  steps
}
