// Finds the stretches of a track that persist, but that this satellite never flew.
import ./comparisons { Gauge }
import ./drift
import ./legs { Legs, longest_absence }
import ./neighbors { Neighbors }
import ./orbit { Orbit }
import ./strays { Sides }
import ./track { Stretch }
import ./trips { Evidence, Trip }

fn first_of(stretch: Stretch) -> Int { stretch[0] }
fn last_of(stretch: Stretch) -> Int { stretch[stretch.size - 1] }

// Drops the stretches between a departure and a return. A real trip up and down again isn't one,
// since it leaves the satellite early or late along its orbit.
pub fn without_excursions(
  stretches: [Stretch],
  orbits: [Orbit],
  gauge: Gauge,
  neighbors: Neighbors,
) -> List<Stretch> {
  flown = Legs.of(stretches, orbits, gauge, neighbors)

  // The surer evidence goes first. Otherwise a neighbor that's near an orbit which the satellite
  // has really left could pass for its return.
  plausible = drop_excursions(stretches, :jumps_both_ways, flown, orbits, gauge)
  drop_excursions(plausible, :back_on_schedule, flown, orbits, gauge)
}

fn drop_excursions(
  stretches: [Stretch],
  evidence: Evidence,
  flown: Legs,
  orbits: [Orbit],
  gauge: Gauge,
) -> List<Stretch> {
  var kept = List<Stretch>(), at = 0
  while at < stretches.size {
    if edit kept.last() is some(home)
        and find_return(home, stretches[at..], evidence, flown, orbits, gauge) is some(away) {
      back = stretches[at + away]
      if gauge.agree(orbits[last_of(home)], orbits[first_of(back)]) {
        home.append(
          records_at_home(last_of(home), first_of(back), stretches[at..at + away], orbits, gauge)
        )
        home.extend(back)
        at += away + 1
        continue
      }

      at += away
    }

    kept.push(stretches[at])
    at += 1
  }

  kept
}

// Returns how many of the `later` stretches come before one that takes up where `home` left off.
fn find_return(
  home: Stretch,
  later: [Stretch],
  evidence: Evidence,
  flown: Legs,
  orbits: [Orbit],
  gauge: Gauge,
) -> Int? {
  left = orbits[last_of(home)]
  for at in 1..later.size {
    back = orbits[first_of(later[at])]
    if back.epoch - left.epoch > longest_absence { break }
    if not flown.may_be_one(last_of(home), first_of(later[at])) { continue }
    if is_outnumbered(home, later[..at], later[at], flown) { continue }

    sides = Sides.between(home, later[at], orbits)
    trip = Trip.of(sides, later[..at], orbits, gauge)

    // What left by a burn may be back from a later excursion, which is then judged by itself.
    is_resumed = later[..at - 1].any(stretch => gauge.agree(orbits[last_of(stretch)], back))
    if is_resumed and not trip.departure.is_sure_jump() { continue }
    if evidence.is_in(trip) { return at }
    if not trip.has_jump() { continue }

    // If the records in between are a neighbor's, so is some of the drift.
    ends = home.last_items(drift.rate_reach) + later[at].first_items(drift.rate_reach)
    own = gauge.estimated_again(ends.map(each => orbits[each]))
    if own.drift.is_sturdy() and evidence.is_in(Trip { ..trip, across: sides.move_across(own) }) {
      return at
    }
  }

  none
}

// If most of the records are "away", the two ends are the likelier mix-ups. Where it's clear that
// other satellites are away, each side counts all of its records, and not just these.
fn is_outnumbered(home: Stretch, away: [Stretch], back: Stretch, flown: Legs) -> Bool {
  ends = flown.satellites_of([last_of(home), first_of(back)])
  others = flown.satellites_of(away.map(stretch => first_of(stretch))).difference(ends)
  if others.is_empty() {
    return away.sum(stretch => stretch.size) >= home.size + back.size
  }

  flown.standing(others) >= flown.standing(ends)
}

// Returns the satellite's own records among those of an excursion, which the track had passed over.
fn records_at_home(
  left: Int,
  back: Int,
  away: [Stretch],
  orbits: [Orbit],
  gauge: Gauge,
) -> List<Int> {
  taken = Set.of(away.flat_map(stretch => stretch))

  // These go straight into a stretch that ends with `back`, so they have to fit that too.
  candidates = track.between(left, back)
    .filter(at => not taken.has(at) and strays.follows_on(orbits[back], orbits[at], gauge))
  strays.chain_from(left, candidates, orbits, gauge)
}

// Joins stretches into flights, each of which one satellite could have flown, burns and all.
pub fn flights(stretches: [Stretch], orbits: [Orbit], gauge: Gauge) -> List<List<Int>> {
  path = stretches.flat_map(stretch => stretch)
  track.split(path, (a, b) => not gauge.compare(orbits[a], orbits[b]).is_jump())
}

// The records of a track, in order, by whose they are.
pub data Shares { ours: List<Int> = [], theirs: List<Int> = [] }

// Gives up each leg beside ours that a neighbor was flying, however long it lasts. When two
// satellites trade numbers, each side of the jump looks like the neighbor's from the other, so the
// one with more records is taken to be ours.
pub fn share_out(
  stretches: [Stretch],
  orbits: [Orbit],
  gauge: Gauge,
  neighbors: Neighbors,
) -> Shares {
  flown = Legs.of(stretches, orbits, gauge, neighbors)
  surest_first = List.filled_by(flown.all.size, at => at).sorted_by(at => {
    leg = flown.all[at]
    (leg.is_borrowed(), -flown.standing(flown.satellites_of(leg.records[..1])))
  })

  var is_ours = List<Bool?>.filled(flown.all.size, none)
  for at in surest_first {
    if is_ours[at] is not none { continue }

    is_ours[at] = true
    (start, end) = (flown.all[at].start, flown.all[at].end)
    if start.is_jump() and start.heir is not none { is_ours[at - 1] = is_ours[at - 1] else false }
    if end.is_jump() and end.lender is not none { is_ours[at + 1] = is_ours[at + 1] else false }
  }

  var shares = Shares {}
  for at, leg in flown.all {
    if is_ours[at] == true { shares.ours += leg.records } else { shares.theirs += leg.records }
  }

  shares
}

// Returns all of the records that may still be ours, on the track or off it.
pub fn Shares.remainder(self, orbits: [Orbit], gauge: Gauge) -> List<Int> {
  var remainder = List<Int>()
  for index in 0..=@ours.size {
    (before, after) = (@ours.get(index - 1), @ours.get(index))
    (from, to) = ((before else -1) + 1, after else orbits.size)
    between = List.filled_by(to - from, n => from + n)
    if @theirs.partition_point(at => at < from) == @theirs.partition_point(at => at < to) {
      remainder += between
    } else {
      // The track passed over our records while it followed the neighbor's.
      spare = between.filter(at => not @is_like_theirs(at, orbits, gauge))
      found = trail(before, spare, orbits, gauge) + trail(after, spare.reversed(), orbits, gauge)
      remainder += Set.of(found).keys().sorted()
    }

    if after is some(at) { remainder.push(at) }
  }

  remainder
}

fn Shares.is_like_theirs(self, at: Int, orbits: [Orbit], gauge: Gauge) -> Bool {
  next = @theirs.partition_point(each => each < at)
  [@theirs.get(next - 1), @theirs.get(next)].any(
    side => side is some(each) and gauge.agree(orbits[each], orbits[at])
  )
}

// Returns the candidates that may carry on from a record of ours. Unlike a stretch, they include
// reissues, since the track is followed again and chooses among those. And with no record of ours
// at the far end to confirm them, they stop where agreeing would mean too little.
fn trail(start: Int?, candidates: [Int], orbits: [Orbit], gauge: Gauge) -> List<Int> {
  track.chain(start else return [], candidates, (last, at) => {
    strays.time_between(orbits[last], orbits[at]) <= longest_absence
      and gauge.agree(orbits[last], orbits[at])
  })
}
