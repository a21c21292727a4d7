// The other satellites in the archive, which can show whose orbit a misfiled record has.
import ./archive { Record }
import ./drift { Drift }
import ./orbit { Orbit }

// How far from the time in question a neighbor's records are consulted.
const reach = 3 * 24h

// Over longer than this, the allowances are so wide that agreeing means little.
const longest_match = 14 * 24h

data Sighting { satellite: Int, orbit: Orbit }

pub type Neighbors { sightings: List<Sighting> }  // in order of time

pub fn Neighbors.of(records: [Record]) -> Neighbors {
  sightings = archive.in_order(records).map(record => {
    Sighting { satellite: record.set.satellite, orbit: Orbit.of(record.set.elements) }
  })

  Neighbors { sightings }
}

// Returns the neighbor that was on this orbit at about its epoch.
pub fn Neighbors.owner(self, orbit: Orbit, ordinary: Drift) -> Int? {
  @closest(orbit, orbit.epoch - reach, orbit.epoch + reach, ordinary)
}

// Returns the neighbor that was on this orbit while our satellite was known to be at `home`.
// Records from the far side of `home` are the only fair witnesses: after a real burn, it's often
// our own new orbit that's filed under a neighbor's number.
pub fn Neighbors.owner_while_at(self, home: Orbit, orbit: Orbit, ordinary: Drift) -> Int? {
  if home.epoch < orbit.epoch {
    @closest(orbit, home.epoch - reach, home.epoch, ordinary)
  } else {
    @closest(orbit, home.epoch, home.epoch + reach, ordinary)
  }
}

fn Neighbors.closest(self, orbit: Orbit, from: Moment, through: Moment, ordinary: Drift) -> Int? {
  first =
    @sightings.partition_point(each => each.orbit.epoch < max(from, orbit.epoch - longest_match))
  var matches = List<(Int, F64)>()
  for sighting in @sightings[first..] {
    if sighting.orbit.epoch > min(through, orbit.epoch + longest_match) { break }
    comparison = ordinary.compare(sighting.orbit, orbit)
    if comparison.is_ordinary() {
      matches.push((sighting.satellite, comparison.offset.of(:position).abs()))
    }
  }

  (try matches.min_by(((_, distance)) => distance)).0
}
