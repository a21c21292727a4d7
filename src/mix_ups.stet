// Finds the stretches of a track that persist, but that this satellite never flew.
import ./drift { Comparison, Drift }
import ./orbit { Orbit, Quantity }
import ./strays { Sides }
import ./track { Stretch }

// After longer than this, drift is too uncertain to tell that an old orbit has come back.
const longest_excursion = 30 * 24h

fn first_of(stretch: Stretch) -> Int { stretch[0] }
fn last_of(stretch: Stretch) -> Int { stretch[stretch.size - 1] }

// What shows that the track left the satellite and came back to it.
type Evidence =
  | jumps_both_ways   // no burn could have made either end of the trip
  | back_on_schedule  // the old orbit is back as though nothing had happened

// Drops the stretches between a departure and a return. A real trip up and down again isn't one,
// since it leaves the satellite early or late along its orbit.
pub fn without_excursions(stretches: [Stretch], orbits: [Orbit], ordinary: Drift) -> List<Stretch> {
  // The surer evidence goes first. Otherwise a neighbor that's near an orbit which the satellite
  // has really left could pass for its return.
  plausible = drop_excursions(stretches, :jumps_both_ways, orbits, ordinary)
  drop_excursions(plausible, :back_on_schedule, orbits, ordinary)
}

fn drop_excursions(
  stretches: [Stretch],
  evidence: Evidence,
  orbits: [Orbit],
  ordinary: Drift,
) -> List<Stretch> {
  var kept = List<Stretch>(), at = 0
  while at < stretches.size {
    if edit kept.last() is some(home)
        and find_return(home, stretches[at..], evidence, orbits, ordinary) is some(away) {
      back = stretches[at + away]
      if ordinary.agree(orbits[last_of(home)], orbits[first_of(back)]) {
        home.append(
          records_at_home(last_of(home), first_of(back), stretches[at..at + away], orbits, ordinary)
        )
        home.extend(back)
        at += away + 1
        continue
      }

      at += away
    }

    kept.push(stretches[at])
    at += 1
  }

  kept
}

// Returns how many of the `later` stretches come before one that takes up where `home` left off.
fn find_return(
  home: Stretch,
  later: [Stretch],
  evidence: Evidence,
  orbits: [Orbit],
  ordinary: Drift,
) -> Int? {
  left = orbits[last_of(home)]
  departure = ordinary.compare(left, orbits[first_of(later[0])])
  var records_away = 0
  for at in 1..later.size {
    back = orbits[first_of(later[at])]
    if back.epoch - left.epoch > longest_excursion { break }

    // If most of the records are "away", the two ends are the likelier mix-ups.
    records_away += later[at - 1].size
    if records_away >= home.size + later[at].size { continue }

    trip = Trip {
      departure,
      arrival: ordinary.compare(orbits[last_of(later[at - 1])], back),
      across: Sides.between(home, later[at], orbits).compare(ordinary),
    }

    is_return = match evidence {
      :jumps_both_ways =>
        departure.is_jump() and trip.arrival.is_jump() and not trip.across.is_jump()
      :back_on_schedule =>
        trip.is_undone() and not (ordinary.trusts_position and trip.can_be_flown())
    }

    if is_return { return at }
  }

  none
}

// The step away from an orbit, the step back, and the comparison that skips all that's in between.
data Trip { departure: Comparison, arrival: Comparison, across: Comparison }

// Allowances grow with time, so agreeing only counts if the departure would still have shown, and
// most of it is gone.
fn Trip.is_undone(self) -> Bool {
  @across.is_ordinary() and Quantity.all.any(quantity => {
    departed = @departure.offset.of(quantity).abs()
    departed > @across.allowance.of(quantity) and @across.offset.of(quantity).abs() < departed / 2.0
  })
}

// Two burns can nearly cancel, and are believed if the positions bear them out. But no small
// satellite tilts its orbit just to tilt it back.
fn Trip.can_be_flown(self) -> Bool {
  not @departure.is_jump() and not @arrival.is_jump() and not @departure.exceeds(:inclination)
}

// Returns the satellite's own records among those of an excursion, which the track had passed over.
fn records_at_home(
  left: Int,
  back: Int,
  away: [Stretch],
  orbits: [Orbit],
  ordinary: Drift,
) -> List<Int> {
  taken = Set.of(away.flat_map(stretch => stretch))
  var found = List<Int>()
  for at in left + 1..back {
    fits = [found.last() else left, back].all(side => {
      not track.is_same_epoch(orbits[side].epoch, orbits[at].epoch)
        and ordinary.agree(orbits[side], orbits[at])
    })

    if fits and not taken.has(at) { found.push(at) }
  }

  found
}

// Joins stretches into flights, each of which one satellite could have flown, burns and all.
pub fn flights(stretches: [Stretch], orbits: [Orbit], ordinary: Drift) -> List<List<Int>> {
  path = stretches.flat_map(stretch => stretch)
  track.split(path, (a, b) => not ordinary.compare(orbits[a], orbits[b]).is_jump())
}
