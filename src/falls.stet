// Notices a history that ends in a steep fall. That's no change, since the records can't tell a
// deorbit burn from a reentry, but it's no all-clear either.
import ./history { History }
import ./orbit { Orbit }
import ./quantiles
import ./thrust

// The last days are compared with the year before them.
const last_days = 3 * 24h
const year = 365 * 24h

// A steep fall is at least this many km a day, and over this many times what it was before.
const least_fall = 0.1
const steepening = 10.0

// The median losses of altitude, in km a day.
pub data Fall { lately: F64, before: F64 }

// What was lost between two kept records in a row. `age` is how long before the last kept record
// the pair ends.
data Loss { age: Duration, km_a_day: F64 }

pub fn at_end(sifted: History) -> Fall? {
  orbits = sifted.kept.map(record => Orbit.of(record.set.elements))
  last = try orbits.last()
  windows = Set.of(sifted.changes.map(change => change.at))
  var losses = List<Loss>()
  for at in 1..orbits.size {
    if windows.has(at) { continue }

    (from, to) = (orbits[at - 1], orbits[at])
    km = from.state.of(:altitude) - to.state.of(:altitude)
    losses.push(Loss { age: last.epoch - to.epoch, km_a_day: km / from.days_until(to) })
  }

  steep_fall(losses, last.state.of(:altitude))
}

fn steep_fall(losses: [Loss], last_altitude: F64) -> Fall? {
  lately = try median(losses.filter(loss => loss.age <= last_days))
  before = try median(losses.filter(loss => last_days < loss.age <= last_days + year))
  is_steep = lately >= least_fall and lately > steepening * before
  if is_steep and last_altitude < thrust.low_orbit { Fall { lately, before } } else { none }
}

fn median(losses: [Loss]) -> F64? {
  if losses.is_empty() { none } else { quantiles.median(losses.map(loss => loss.km_a_day)) }
}
