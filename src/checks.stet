// The rules that every sift is checked against before anything is written. The search for the
// records to keep isn't proved, so this is what makes them certain.
import ./archive { Record }
import ./changes { Change }
import ./comparisons { Gauge }
import ./orbit { Orbit }
import ./settings { Persist }
import ./strays { Sides }

// Whether the orbit holds for `persist` records on both sides of every change.
pub fn steps_persist(changes: [Change], record_count: Size, persist: Persist) -> Bool {
  claim result == every at, change in changes {
    change.at - (if at == 0 { 0 } else { changes[at - 1].at }) >= persist
      and record_count - change.at >= persist
  }

  var previous: Size = 0
  for change in changes {
    if change.at - previous < persist or record_count - change.at < persist { return false }
    previous = change.at
  }

  true
}

// Whether more than one record shows every change, on both of its sides.
pub fn steps_are_seconded(kept: [Record], changes: [Change], gauge: Gauge) -> Bool {
  claim if result {
    every change in changes { sides_of(kept, change).show_step_twice(gauge) }
  }

  for change in changes {
    sides = sides_of(kept, change)
    if min(sides.before.size, sides.after.size) < 2 or sides.lone_witness(gauge) is not none {
      return false
    }
  }

  true
}

pub fn sides_of(kept: [Record], change: Change) -> Sides {
  claim every n, side in result.before {
    n < change.at and identical(side, Orbit.of(kept[change.at - 1 - n].set.elements))
  }

  claim every n, side in result.after {
    change.at + n < kept.size and identical(side, Orbit.of(kept[change.at + n].set.elements))
  }

  Sides {
    before: kept[..change.at].last_items(strays.reach)
      .reversed()
      .map(record => Orbit.of(record.set.elements)),
    after: kept[change.at..].first_items(strays.reach).map(record => Orbit.of(record.set.elements)),
  }
}
