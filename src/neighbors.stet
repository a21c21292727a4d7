// The other satellites in the archive, which can show whose orbit a misfiled record has.
import ./archive { Record }
import ./comparisons { Gauge }
import ./orbit { Orbit }

// How far from the time in question a neighbor's records are consulted.
const reach = 3 * 24h

// Over longer than this, the allowances are so wide that agreeing means little.
const longest_match = 14 * 24h

data Sighting { satellite: Int, orbit: Orbit }

pub type Neighbors { sightings: List<Sighting> }  // in order of time

pub fn Neighbors.of(records: [Record]) -> Neighbors {
  sightings = archive.in_order(records).map(record => {
    Sighting { satellite: record.set.satellite, orbit: Orbit.of(record.set.elements) }
  })

  Neighbors { sightings }
}

// Returns the neighbor that was on this orbit at about its epoch.
pub fn Neighbors.owner(self, orbit: Orbit, gauge: Gauge) -> Int? {
  closest(@between(orbit.epoch - reach, orbit.epoch + reach), orbit, gauge)
}

// Returns the neighbor that was on this orbit while our satellite was known to be at `home`.
// Records from the far side of `home` are the only fair witnesses: after a real burn, it's often
// our own new orbit that's filed under a neighbor's number. A record that fits `home` too, as a
// docked payload's does, can't tell the two orbits apart.
pub fn Neighbors.owner_while_at(self, home: Orbit, orbit: Orbit, gauge: Gauge) -> Int? {
  nearest_last = if home.epoch < orbit.epoch {
    copy @between(max(home.epoch - reach, orbit.epoch - longest_match), home.epoch)
  } else {
    @between(home.epoch, min(home.epoch + reach, orbit.epoch + longest_match)).reversed()
  }

  witnesses = nearest_last.filter(sighting => not gauge.agree(sighting.orbit, home))

  // The orbit may have been under two numbers within reach, and the one that has it now comes
  // first.
  current = Map.of(witnesses, sighting => (sighting.satellite, sighting)).values()
  closest(current, orbit, gauge) else closest(witnesses, orbit, gauge)
}

fn Neighbors.between(self, from: Moment, through: Moment) -> [Sighting] {
  later = @sightings[@sightings.partition_point(each => each.orbit.epoch < from)..]
  later[..later.partition_point(each => each.orbit.epoch <= through)]
}

fn closest(sightings: [Sighting], orbit: Orbit, gauge: Gauge) -> Int? {
  var matches = List<(Int, F64)>()
  for sighting in sightings {
    comparison = gauge.compare(sighting.orbit, orbit)
    if comparison.is_ordinary() {
      matches.push((sighting.satellite, comparison.offset.of(:position).abs()))
    }
  }

  (try matches.min_by(((_, distance)) => distance)).0
}
