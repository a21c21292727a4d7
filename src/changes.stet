// The changes of orbit, which are the steps that remain between the kept records.
import ./archive { Record }
import ./comparisons { Comparison, Gauge }
import ./neighbors { Neighbors }
import ./orbit { Orbit }

// The orbit changed at some time between `start` and `end`.
pub data Change {
  at: Size,  // the position, among the kept records, of the first on the new orbit
  start: Moment,
  end: Moment,
  step: Comparison,
  lookalike: Int?,  // a neighbor that was already on the new orbit
}

pub fn find_changes(kept: [Record], gauge: Gauge, neighbors: Neighbors) -> List<Change> {
  claim every change in result { is_window_in(kept, change) }
  claim are_the_steps_of(kept, result, gauge)

  orbits = kept.map(record => Orbit.of(record.set.elements))
  var changes = List<Change>()
  for at in 1..kept.size {
    // Each step so far has been listed.
    invariant every done in 1..at {
      if comparisons.is_step(hop_to(kept, done, gauge)) {
        any change in changes { change.at == done }
      }
    }

    // The converse: all that's been listed so far is a step.
    invariant every change in changes { change.at < at and is_step_of(kept, change, gauge) }

    step = gauge.compare(orbits[at - 1], orbits[at])
    if step.is_ordinary() { continue }
    lookalike = neighbors.owner_while_at(orbits[at - 1], orbits[at], gauge)
    changes.push(Change { at, start: kept[at - 1].epoch(), end: kept[at].epoch(), step, lookalike })
  }

  changes
}

pub spec fn is_window_in(kept: [Record], change: Change) -> Bool {
  1 <= change.at < kept.size
    and change.start == kept[change.at - 1].epoch()
    and change.end == kept[change.at].epoch()
}

pub spec fn are_in_order(changes: [Change]) -> Bool {
  every late in 0..changes.size {
    every early in 0..late { changes[early].end <= changes[late].start }
  }
}

// There's one change for each two kept records in a row that differ by more than the ordinary
// drift, with the size of that difference, and there's no other.
pub spec fn are_the_steps_of(kept: [Record], changes: [Change], gauge: Gauge) -> Bool {
  (every at in 1..kept.size {
    if comparisons.is_step(hop_to(kept, at, gauge)) {
      any change in changes { change.at == at }
    }
  })
    and (every change in changes { is_step_of(kept, change, gauge) })
    and (every late in 0..changes.size {
      every early in 0..late { changes[early].at < changes[late].at }
    })
}

spec fn is_step_of(kept: [Record], change: Change, gauge: Gauge) -> Bool {
  1 <= change.at < kept.size
    and identical(change.step, hop_to(kept, change.at, gauge))
    and comparisons.is_step(change.step)
}

spec fn hop_to(kept: [Record], at: Int, gauge: Gauge) -> Comparison {
  require 1 <= at < kept.size

  gauge.compare(Orbit.of(kept[at - 1].set.elements), Orbit.of(kept[at].set.elements))
}
