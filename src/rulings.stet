// Rules on each of a satellite's records, by reading them with the mix-ups and then without.
import ./neighbors { Neighbors }
import ./orbit { Orbit }
import ./readings { Reading }
import ./reasons { Reason, reasons_off }
import ./settings { Settings }

// `reasons` has the reason to set each record aside, or none if it's kept.
pub data Ruling { reading: Reading, reasons: List<Reason?> }

pub fn Ruling.on(orbits: [Orbit], neighbors: Neighbors, settings: Settings) -> Ruling {
  reading = Reading.of(orbits, neighbors, settings)
  reasons = reasons_off(reading.path, orbits, reading.gauge, neighbors)
  Ruling { reading, reasons }
}

pub fn Ruling.has_mix_ups(self) -> Bool { @reasons.any(reason => is_mix_up(reason)) }

// Takes the mix-ups out and rules on the rest again, until no mix-up is left among them. A record
// that's been taken out keeps the reason that it had then.
pub fn Ruling.without_mix_ups(self, orbits: [Orbit], neighbors: Neighbors) -> Ruling {
  var latest = copy self, own = List.filled_by(orbits.size, at => at)

  // Runs go first, which need no neighbor to show. By a run's drift, a record of ours beside it may
  // not fit, and after a trade of numbers it would then pass for the neighbor's.
  unaided = reasons_off(@reading.path, orbits, @reading.gauge, Neighbors.of([]))
  var theirs = mix_ups_among(own, unaided)
  if theirs.is_empty() { theirs = mix_ups_among(own, @reasons) }

  while not theirs.is_empty() {
    own.retain(at => not theirs.has(at))
    latest.revise(own, orbits, neighbors)
    theirs = mix_ups_among(own, latest.reasons)
  }

  latest
}

// Reads the records at `own` as if they were the whole archive.
fn Ruling.revise(edit self, own: [Int], orbits: [Orbit], neighbors: Neighbors) {
  alone = Ruling.on(own.map(at => orbits[at]), neighbors, @reading.gauge.settings)
  @reading = Reading {
    path: alone.reading.path.map(index => own[index]),
    gauge: alone.reading.gauge,
  }

  // A record's reason depends on those around it, so it's worked out with all of them in place. But
  // some mix-ups only show once the others are gone.
  in_place = reasons_off(@reading.path, orbits, @reading.gauge, neighbors)
  for index, at in own {
    @reasons[at] = if is_mix_up(alone.reasons[index]) { alone.reasons[index] } else { in_place[at] }
  }
}

fn mix_ups_among(positions: [Int], reasons: [Reason?]) -> Set<Int> {
  Set.of(positions.filter(at => is_mix_up(reasons[at])))
}

fn is_mix_up(reason: Reason?) -> Bool { reason is some(:mix_up(_)) }
