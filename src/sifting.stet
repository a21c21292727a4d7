// Sifts one satellite's records. `sift` has the stages in order.
import ./archive { Record }
import ./changes { are_in_order, find_changes }
import ./checks
import ./history { History, SetAside, is_shared_out }
import ./neighbors { Neighbors }
import ./orbit { Orbit }
import ./reasons { Reason }
import ./rulings { Ruling }
import ./settings { Settings }

pub fn sift(records: [Record], neighbors: Neighbors, settings: Settings) -> History {
  claim is_shared_out(records, result.kept, result.set_aside)
  claim result.is_coherent()
  claim are_in_order(result.changes)
  claim checks.steps_persist(result.changes, result.kept.size, settings.persist)
  claim every change in result.changes {
    checks.sides_of(result.kept, change).show_step_twice(result.gauge)
  }

  // 1. Put the records in order, and look at just one copy of each.
  ordered = archive.in_order(records)
  distinct = first_copies(ordered)
  orbits = distinct.map(at => Orbit.of(ordered[at].set.elements))

  // 2. Estimate the drift, pick the records to keep, and give each of the rest a reason.
  var ruling = Ruling.on(orbits, neighbors, settings)

  // 3. A neighbor's records went into that drift, so do it again without the mix-ups.
  if ruling.has_mix_ups() {
    second = ruling.without_mix_ups(orbits, neighbors)

    // If that keeps the same records and reports the same changes, the first ruling stands. The
    // neighbor did no harm then, and the summary's table of drift is meant to stay as the owner
    // accepted it, with the neighbor's records counted.
    if not second.reading.bears_out(ruling.reading, orbits) { ruling = second }
  }

  // 4. The steps between the kept records are the changes.
  gauge = ruling.reading.gauge
  (kept, set_aside) = separate(ordered, with_duplicates(ruling.reasons, distinct, ordered.size))
  changes = find_changes(kept, gauge, neighbors)

  // 5. Stop if a change rests on too little.
  if not checks.steps_persist(changes, kept.size, settings.persist) {
    panic("a change rests on too few records")
  }

  if not checks.steps_are_seconded(kept, changes, gauge) {
    panic("one record is all that shows a change")
  }

  History { kept, set_aside, changes, gauge }
}

// Returns the positions of the records that don't repeat the one before.
fn first_copies(ordered: [Record]) -> List<Int> {
  var distinct = List<Int>()
  for at, record in ordered {
    if at == 0 or not record.repeats(ordered[at - 1]) { distinct.push(at) }
  }

  distinct
}

// `reasons` are those of the records at `distinct`. The rest of the `count` records are duplicates.
fn with_duplicates(reasons: [Reason?], distinct: [Int], count: Size) -> List<Reason?> {
  var all = List<Reason?>.filled(count, :duplicate)
  for index, reason in reasons { all[distinct[index]] = reason }
  all
}

fn separate(records: [Record], reasons: [Reason?]) -> (List<Record>, List<SetAside>) {
  claim is_shared_out(records, result.0, result.1)
  claim if archive.is_in_order(records) { archive.is_in_order(result.0) }

  var kept = List<Record>(), set_aside = List<SetAside>()
  for at, record in records {
    match reasons[at] {
      some(reason) => set_aside.push(SetAside { record, reason })
      none => kept.push(record)
    }
  }

  (kept, set_aside)
}
