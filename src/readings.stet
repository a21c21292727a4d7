// Reads a history once through: estimates its drift, and picks the records to keep by that.
import ./comparisons { Gauge }
import ./drift
import ./hops
import ./neighbors { Neighbors }
import ./orbit { Orbit, Quantity }
import ./settings { Settings }
import ./tracing
import ./track { Stretch }

// Suspecting each record in turn is slow. A history with too few hops seldom has more than this.
const most_suspects = 50

// The positions of the records to keep, and the gauge that they were chosen by.
pub data Reading { path: List<Int>, gauge: Gauge }

pub fn Reading.of(orbits: [Orbit], neighbors: Neighbors, settings: Settings) -> Reading {
  // Bad records blur the first estimate, so it only serves to find the records for a second.
  rough = Gauge { drift: drift.estimate(orbits, :raw, hops.plain_steps(orbits)), settings }
  reading = Reading.trusting(tracing.follow(orbits, rough), orbits, neighbors, settings)
  reading.without_culprit(orbits, neighbors) else reading
}

// Judges all of the records by the drift of the `trusted` ones.
fn Reading.trusting(
  trusted: [Stretch],
  orbits: [Orbit],
  neighbors: Neighbors,
  settings: Settings,
) -> Reading {
  var sample = List<Orbit>(), steps = Set<Int>()
  for stretch in trusted {
    if not sample.is_empty() { steps.add(sample.size) }
    sample += stretch.map(at => orbits[at])
  }

  gauge = Gauge { drift: drift.estimate(sample, :cleaned, steps), settings }
  Reading { path: tracing.own_path(orbits, gauge, neighbors), gauge }
}

// In a history with very few hops, one bad record may have set the drift, and so have made a step
// out of the good ones. Returns the reading without that record, if there's one to blame.
fn Reading.without_culprit(self, orbits: [Orbit], neighbors: Neighbors) -> Reading? {
  if @gauge.drift.is_sturdy() or orbits.size > most_suspects or @stepped(orbits).is_empty() {
    return none
  }

  everyone = List.filled_by(orbits.size, at => at)
  for suspect in everyone {
    others = everyone.filter(at => at != suspect)
    second = Reading.trusting([others], orbits, neighbors, @gauge.settings)
    if second.path == others and second.explains_away(self, orbits) { return second }
  }

  none
}

// Returns the quantities that step somewhere along the path.
fn Reading.stepped(self, orbits: [Orbit]) -> List<Quantity> {
  var found = List<Quantity>()
  for index in 1..@path.size {
    found += @gauge.compare(orbits[@path[index - 1]], orbits[@path[index]]).exceeded()
  }

  found
}

// Whether this reading has no step, and hasn't just taken the other's steps for scatter.
fn Reading.explains_away(self, other: Reading, orbits: [Orbit]) -> Bool {
  (first, last) = (orbits[0], orbits[orbits.size - 1])
  @stepped(orbits).is_empty() and other.stepped(orbits).all(quantity => {
    @gauge.noise(first, last, quantity) <= other.gauge.noise(first, last, quantity)
  })
}

// Whether the other reading has the same records and steps. Their sizes have to be the same to the
// last digit that's reported, and in the quantities that don't step, to within the noise.
pub fn Reading.bears_out(self, other: Reading, orbits: [Orbit]) -> Bool {
  if @path != other.path { return false }

  for index in 1..@path.size {
    (from, to) = (orbits[@path[index - 1]], orbits[@path[index]])
    (step, rival) = (@gauge.compare(from, to), other.gauge.compare(from, to))
    if step.is_ordinary() and rival.is_ordinary() { continue }

    is_same = step.exceeded() == rival.exceeded() and Quantity.all.all(quantity => {
      (size, rival_size) = (step.offset.of(quantity), rival.offset.of(quantity))
      if step.exceeds(quantity) {
        quantity.digits(size) == quantity.digits(rival_size)
      } else {
        (size - rival_size).abs() <= @gauge.noise(from, to, quantity)
      }
    })

    if not is_same { return false }
  }

  true
}
