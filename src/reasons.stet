// Says why each record that isn't kept was set aside.
import ./comparisons { Gauge }
import ./mix_ups
import ./neighbors { Neighbors }
import ./orbit { Orbit }
import ./tracing
import ./track

pub type Reason =
  | too_early
  | duplicate
  | superseded
  | stray
  | mix_up(neighbor: Int?)
  | unsettled
  | unconfirmed

pub fn Reason.label(self) -> Str {
  match self {
    :too_early => "too-early"
    :duplicate => "duplicate"
    :superseded => "superseded"
    :stray => "stray"
    :mix_up(_) => "mix-up"
    :unsettled => "unsettled"
    :unconfirmed => "unconfirmed"
  }
}

pub fn Reason.explanation(self) -> Text {
  match self {
    :too_early => "it's from before the time that --since gives"
    :duplicate => "it has the same lines as another record"
    :superseded => "another record of the same epoch was kept"
    :stray => "it doesn't fit the records around it"
    :mix_up(some(neighbor)) => "it follows the orbit of satellite {neighbor}"
    :mix_up(none) => "it's one of a run of records that follow another orbit"
    :unsettled => "it's inside the window of a change and fits neither side"
    :unconfirmed => "it's at an end of the history with too few records like it"
  }
}

// Returns the reason to set each record aside, or none if it's on the path.
pub fn reasons_off(
  path: [Int],
  orbits: [Orbit],
  gauge: Gauge,
  neighbors: Neighbors,
) -> List<Reason?> {
  var reasons = List<Reason?>.filled(orbits.size, none)
  for index in 0..=path.size {
    (before, after) = (path.get(index - 1), path.get(index))
    from = (before else -1) + 1
    skipped = Skipped {
      before: before.map(at => orbits[at]),
      orbits: orbits[from..after else orbits.size],
      after: after.map(at => orbits[at]),
    }

    for at, reason in skipped.reasons(gauge, neighbors) { reasons[from + at] = reason }
  }

  reasons
}

// Records in a row that weren't kept, and the kept ones on their two sides.
data Skipped { before: Orbit?, orbits: [Orbit], after: Orbit? }

fn Skipped.reasons(self, gauge: Gauge, neighbors: Neighbors) -> List<Reason> {
  runs = tracing.follow(@orbits, gauge).filter(stretch => stretch.size >= gauge.settings.persist)
  misfit: Reason = match (@before, @after) {
    _ if not runs.is_empty() => :stray
    (some(before), some(after)) => if gauge.agree(before, after) { :stray } else { :unsettled }
    else => :unconfirmed
  }

  var reasons = List<Reason?>.filled(@orbits.size, none)
  for flight in mix_ups.flights(runs, @orbits, gauge) {
    owner = @owner_of(flight, gauge, neighbors)
    for at in flight { reasons[at] = :mix_up(owner) }
  }

  List.filled_by(@orbits.size, at => {
    if reasons[at] is some(reason) { return reason }
    if @is_reissue(@orbits[at]) { return :superseded }
    if neighbors.owner(@orbits[at], gauge) is some(owner) { :mix_up(owner) } else { misfit }
  })
}

// A whole flight is named by its ends, since in between the neighbor's number may have our orbit.
fn Skipped.owner_of(self, flight: [Int], gauge: Gauge, neighbors: Neighbors) -> Int? {
  (first, last) = (@orbits[flight[0]], @orbits[flight[flight.size - 1]])
  if @before is some(home) and neighbors.owner_while_at(home, first, gauge) is some(owner) {
    return owner
  }

  if @after is some(home) and neighbors.owner_while_at(home, last, gauge) is some(owner) {
    return owner
  }

  neighbors.owner(first, gauge) else neighbors.owner(last, gauge)
}

fn Skipped.is_reissue(self, record: Orbit) -> Bool {
  [@before, @after].any(
    side => side is some(kept) and track.is_same_epoch(kept.epoch, record.epoch)
  )
}
