// Cuts a track wherever its number may have passed to another satellite, and works out which of
// the legs are one satellite's.
import ./drift { Drift }
import ./neighbors { Neighbors }
import ./orbit { Orbit }
import ./track { Stretch }

// After longer than this, drift is too uncertain to tell that an old orbit has come back.
pub const longest_absence = 30 * 24h

// What the archive shows between two records in a row.
pub data Seam {
  is_jump: Bool = false,
  heir: Int? = none,    // a neighbor that goes on with the earlier orbit
  lender: Int? = none,  // a neighbor that already had the later one
}

fn Seam.between(earlier: Orbit, later: Orbit, ordinary: Drift, neighbors: Neighbors) -> Seam {
  step = ordinary.compare(earlier, later)
  if step.is_ordinary() { return Seam {} }

  Seam {
    is_jump: step.is_jump(),
    heir: neighbors.owner_while_at(later, earlier, ordinary),
    lender: neighbors.owner_while_at(earlier, later, ordinary),
  }
}

// Records in a row with no sign that the number passed to another satellite.
pub data Leg { records: List<Int>, start: Seam, end: Seam = Seam {} }

// Whether one neighbor had this leg's orbit both before and after it.
fn Leg.is_on_loan(self) -> Bool { @start.lender is not none and @start.lender == @end.heir }

// Whether the satellite that was left for this leg is the one that comes back after it.
fn Leg.is_interlude(self) -> Bool { @is_on_loan() and @start.heir == @end.lender }

// Whether it's on loan with nothing given in exchange, so that it can only be the neighbor's.
pub fn Leg.is_borrowed(self) -> Bool { @is_interlude() and @start.heir is none }

// A leg ends at a jump, and also at a step that a neighbor has a part in, since a neighbor that's
// just passing can take the number over with no jump.
fn cut(path: [Int], orbits: [Orbit], ordinary: Drift, neighbors: Neighbors) -> List<Leg> {
  var legs = List<Leg>()
  for index, at in path {
    var seam = Seam {}
    if edit legs.last() is some(leg) {
      seam = Seam.between(orbits[path[index - 1]], orbits[at], ordinary, neighbors)
      if seam == Seam {} {
        leg.records.push(at)
        continue
      }

      leg.end = seam
    }

    legs.push(Leg { records: [at], start: seam })
  }

  legs
}

// A satellite is known by the position of its first leg.
pub type Legs {
  pub readonly all: List<Leg>,
  satellites: List<Int>,  // for each leg
  totals: List<Int>,      // how many records each satellite has
}

pub fn Legs.of(
  stretches: [Stretch],
  orbits: [Orbit],
  ordinary: Drift,
  neighbors: Neighbors,
) -> Legs {
  all = cut(stretches.flat_map(stretch => stretch), orbits, ordinary, neighbors)
  var satellites = List<Int>(), totals = List.filled(all.size, 0)
  for at, leg in all {
    is_back = at >= 2 and (all[at - 1].is_interlude() or leg.resumes(all[at - 2], orbits, ordinary))
    satellites.push(if is_back { satellites[at - 2] } else { at })
    totals[satellites[at]] += leg.records.size
  }

  Legs { all, satellites, totals }
}

// Whether this leg takes up where an earlier one left off.
fn Leg.resumes(self, earlier: Leg, orbits: [Orbit], ordinary: Drift) -> Bool {
  (left, back) = (orbits[earlier.records[earlier.records.size - 1]], orbits[@records[0]])
  back.epoch - left.epoch <= longest_absence and not ordinary.compare(left, back).is_jump()
}

// Returns the satellites that these records of the track are of.
pub fn Legs.satellites_of(self, records: [Int]) -> Set<Int> {
  Set.of(records.map(at => @satellites[@all.partition_point(leg => leg.records[0] <= at) - 1]))
}

// Returns how many records of the track these satellites have in all.
pub fn Legs.standing(self, satellites: Set<Int>) -> Int {
  satellites.keys().sum(satellite => @totals[satellite])
}
