// Cuts a track wherever its number may have passed to another satellite, and works out which of
// the legs are one satellite's.
import ./comparisons { Gauge }
import ./moves { Jump, Move }
import ./neighbors { Neighbors }
import ./orbit { Orbit }
import ./track { Stretch }

// After longer than this, drift is too uncertain to tell that an old orbit has come back.
pub const longest_absence = 30 * 24h

// What the archive shows between two records in a row.
pub data Seam {
  jump: Jump = :no_jump,
  heir: Int? = none,    // a neighbor that goes on with the earlier orbit
  lender: Int? = none,  // a neighbor that already had the later one
}

fn Seam.between(earlier: Orbit, later: Orbit, gauge: Gauge, neighbors: Neighbors) -> Seam {
  if gauge.agree(earlier, later) { return Seam {} }

  Seam {
    jump: Move.between(earlier, later, gauge).jump,
    heir: neighbors.owner_while_at(later, earlier, gauge),
    lender: neighbors.owner_while_at(earlier, later, gauge),
  }
}

pub fn Seam.is_jump(self) -> Bool { @jump != :no_jump }

fn Seam.is_trade(self) -> Bool { @heir is not none and @heir == @lender }

fn Seam.is_own_burn(self) -> Bool { @jump == :late_burn and @heir is none and @lender is none }

// Whether the number passes from one neighbor's orbit to another's.
fn Seam.is_handover(self) -> Bool {
  @heir is not none and @lender is not none and @heir != @lender
}

// Records in a row with no sign that the number passed to another satellite.
pub data Leg { records: List<Int>, start: Seam, end: Seam = Seam {} }

// Whether one neighbor had this leg's orbit both before and after it.
fn Leg.is_on_loan(self) -> Bool { @start.lender is not none and @start.lender == @end.heir }

// Whether it's on loan with nothing given in exchange, so that it can only be the neighbor's.
pub fn Leg.is_borrowed(self) -> Bool {
  @is_on_loan() and @start.heir is none and @end.lender is none
}

// A leg ends at a jump, and also at a step that a neighbor has a part in, since a neighbor that's
// just passing can take the number over with no jump.
fn cut(path: [Int], orbits: [Orbit], gauge: Gauge, neighbors: Neighbors) -> List<Leg> {
  var legs = List<Leg>()
  for index, at in path {
    var seam = Seam {}
    if edit legs.last() is some(leg) {
      seam = Seam.between(orbits[path[index - 1]], orbits[at], gauge, neighbors)
      if seam == Seam {} {
        leg.records.push(at)
        continue
      }

      leg.end = seam
    }

    legs.push(Leg { records: [at], start: seam })
  }

  legs
}

// A satellite is known by the position of its first leg.
pub type Legs {
  pub readonly all: List<Leg>,
  satellites: List<Int>,  // for each leg
  totals: List<Int>,      // how many records each satellite has
}

pub fn Legs.of(stretches: [Stretch], orbits: [Orbit], gauge: Gauge, neighbors: Neighbors) -> Legs {
  all = cut(stretches.flat_map(stretch => stretch), orbits, gauge, neighbors)
  var satellites = List<Int>(), totals = List.filled(all.size, 0)
  for at, leg in all {
    earlier = leg.resumed(all[..at], orbits, gauge)
      else leg_before_loans(all[..at])
      else if leg.start.is_own_burn() { at - 1 } else { none }
    satellites.push(earlier.map(each => satellites[each]) else at)
    totals[satellites[at]] += leg.records.size
  }

  Legs { all, satellites, totals }
}

// If these legs end with loans, after which the satellite that was left for them comes back,
// returns the leg at which it was left.
fn leg_before_loans(legs: [Leg]) -> Int? {
  back = (try legs.last()).end
  for at in reverse 1..legs.size {
    if not legs[at].is_on_loan() { return none }

    left = legs[at].start
    if left.heir == back.lender or (left.is_trade() and back.is_trade()) { return at - 1 }
    if not left.is_handover() { return none }
  }

  none
}

// Returns the earlier leg whose orbit this one carries on.
fn Leg.resumed(self, earlier: [Leg], orbits: [Orbit], gauge: Gauge) -> Int? {
  back = orbits[@records[0]]
  for at, leg in reverse earlier {
    left = orbits[leg.records[leg.records.size - 1]]
    if back.epoch - left.epoch > longest_absence { break }
    if gauge.agree(left, back) { return at }
  }

  none
}

fn Legs.leg_of(self, record: Int) -> Int {
  @all.partition_point(leg => leg.records[0] <= record) - 1
}

// Whether two records of the track may be one satellite's. Two satellites can only turn out to be
// one if the first is never seen again, and the second was never seen before.
pub fn Legs.may_be_one(self, earlier: Int, later: Int) -> Bool {
  (left, back) = (@leg_of(earlier), @leg_of(later))
  @satellites[left] == @satellites[back]
    or (@satellites[back] == back and not @satellites[left + 1..].has(@satellites[left]))
}

// Returns the satellites that these records of the track are of.
pub fn Legs.satellites_of(self, records: [Int]) -> Set<Int> {
  Set.of(records.map(at => @satellites[@leg_of(at)]))
}

// Returns how many records of the track these satellites have in all.
pub fn Legs.standing(self, satellites: Set<Int>) -> Int {
  satellites.keys().sum(satellite => @totals[satellite])
}
