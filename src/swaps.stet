// Finds the parts of a track that the neighbors' own records show to be theirs.
import ./drift { Drift }
import ./neighbors { Neighbors }
import ./orbit { Orbit }
import ./track { Stretch }

// What the archive shows between two records in a row.
data Seam {
  is_jump: Bool = false,
  heir: Int? = none,    // a neighbor that goes on with the earlier orbit
  lender: Int? = none,  // a neighbor that already had the later one
}

fn Seam.between(earlier: Orbit, later: Orbit, ordinary: Drift, neighbors: Neighbors) -> Seam {
  step = ordinary.compare(earlier, later)
  if step.is_ordinary() { return Seam {} }

  Seam {
    is_jump: step.is_jump(),
    heir: neighbors.owner_while_at(later, earlier, ordinary),
    lender: neighbors.owner_while_at(earlier, later, ordinary),
  }
}

// Records in a row with no sign that the number passed to another satellite.
data Leg { records: List<Int>, start: Seam, end: Seam = Seam {} }

// Whether one neighbor had this leg's orbit both before and after it.
fn Leg.is_on_loan(self) -> Bool { @start.lender is not none and @start.lender == @end.heir }

// Whether the satellite that was left for this leg is the one that comes back after it.
fn Leg.is_interlude(self) -> Bool { @is_on_loan() and @start.heir == @end.lender }

// Whether it's on loan with nothing given in exchange, so that it can only be the neighbor's.
fn Leg.is_borrowed(self) -> Bool { @is_interlude() and @start.heir is none }

// A leg ends at a jump, and also at a step that a neighbor has a part in, since a neighbor that's
// just passing can take the number over with no jump.
fn legs_of(path: [Int], orbits: [Orbit], ordinary: Drift, neighbors: Neighbors) -> List<Leg> {
  var legs = List<Leg>()
  for index, at in path {
    var seam = Seam {}
    if edit legs.last() is some(leg) {
      seam = Seam.between(orbits[path[index - 1]], orbits[at], ordinary, neighbors)
      if seam == Seam {} {
        leg.records.push(at)
        continue
      }

      leg.end = seam
    }

    legs.push(Leg { records: [at], start: seam })
  }

  legs
}

// Returns, for each leg, how many records its satellite has in all of its legs.
fn standings(legs: [Leg]) -> List<Int> {
  var satellites = List<Int>(), totals = List.filled(legs.size, 0)
  for at, leg in legs {
    satellites.push(if at >= 2 and legs[at - 1].is_interlude() { satellites[at - 2] } else { at })
    totals[satellites[at]] += leg.records.size
  }

  satellites.map(satellite => totals[satellite])
}

// Drops each leg that a neighbor was flying, however long it lasts, and returns the path that's
// left. When two satellites trade numbers, each side of the jump looks like the neighbor's from the
// other, so the one with more records is taken to be ours.
pub fn without_swaps(
  stretches: [Stretch],
  orbits: [Orbit],
  ordinary: Drift,
  neighbors: Neighbors,
) -> List<Int> {
  legs = legs_of(stretches.flat_map(stretch => stretch), orbits, ordinary, neighbors)
  var is_ours = List<Bool?>.filled(legs.size, none)
  standing = standings(legs)
  surest_first =
    List.filled_by(legs.size, at => at).sorted_by(at => (legs[at].is_borrowed(), -standing[at]))
  for at in surest_first {
    if is_ours[at] is not none { continue }

    is_ours[at] = true
    Leg { start, end, .. } = legs[at]
    if start.is_jump and start.heir is not none { is_ours[at - 1] = is_ours[at - 1] else false }
    if end.is_jump and end.lender is not none { is_ours[at + 1] = is_ours[at + 1] else false }
  }

  var path = List<Int>()
  for at, leg in legs {
    if is_ours[at] == true { path.extend(leg.records) }
  }

  path
}
