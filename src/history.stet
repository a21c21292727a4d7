// Sifts one satellite's records into a cleaned history, the changes in it, and what was set aside.
import ./archive { Record }
import ./changes { Change, are_in_order, are_the_steps_of, find_changes, is_window_in }
import ./checks
import ./comparisons { Gauge }
import ./neighbors { Neighbors }
import ./orbit { Orbit }
import ./readings { Reading }
import ./reasons { Reason, reasons_off }
import ./settings { Settings }

pub data SetAside { record: Record, reason: Reason }

pub data History {
  kept: List<Record>,
  set_aside: List<SetAside>,
  changes: List<Change>,
  gauge: Gauge,  // what the records were judged by
}

pub spec fn History.records(self) -> [Record] { @kept + @set_aside.map(each => each.record) }

// The kept records are in order, and the changes are just the steps between them.
pub spec fn History.is_coherent(self) -> Bool {
  archive.is_in_order(@kept)
    and are_the_steps_of(@kept, @changes, @gauge)
    and every change in @changes { is_window_in(@kept, change) }
}

pub fn sift(records: [Record], neighbors: Neighbors, settings: Settings) -> History {
  claim result.kept.size + result.set_aside.size == records.size
  claim is_shared_out(records, result.kept, result.set_aside)
  claim archive.is_in_order(result.kept)
  claim every change in result.changes { is_window_in(result.kept, change) }
  claim are_in_order(result.changes)
  claim are_the_steps_of(result.kept, result.changes, result.gauge)
  claim checks.steps_persist(result.changes, result.kept.size, settings.persist)
  claim every change in result.changes {
    checks.sides_of(result.kept, change).show_step_twice(result.gauge)
  }

  ordered = archive.in_order(records)
  (reasons, gauge) = judge(ordered, neighbors, settings)
  (kept, set_aside) = separate(ordered, reasons)
  changes = find_changes(kept, gauge, neighbors)
  if not checks.steps_persist(changes, kept.size, settings.persist) {
    panic("a change rests on too few records")
  }

  if not checks.steps_are_seconded(kept, changes, gauge) {
    panic("one record is all that shows a change")
  }

  History { kept, set_aside, changes, gauge }
}

// Returns the reason to set each record aside, if there's one, and the drift that it was judged by.
fn judge(records: [Record], neighbors: Neighbors, settings: Settings) -> (List<Reason?>, Gauge) {
  var distinct = List<Int>()
  for at, record in records {
    if at == 0 or not record.repeats(records[at - 1]) { distinct.push(at) }
  }

  orbits = distinct.map(at => Orbit.of(records[at].set.elements))

  (judged, gauge) = judge_without_mix_ups(orbits, neighbors, settings)
  var reasons = List<Reason?>.filled(records.size, :duplicate)
  for at, reason in judged { reasons[distinct[at]] = reason }
  (reasons, gauge)
}

// A neighbor's records go into the drift until they're known for what they are. So the rest are
// read again as if they were the whole archive, until no mix-up is left among them.
fn judge_without_mix_ups(
  orbits: [Orbit],
  neighbors: Neighbors,
  settings: Settings,
) -> (List<Reason?>, Gauge) {
  first = Reading.of(orbits, neighbors, settings)
  first_reasons = reasons_off(first.path, orbits, first.gauge, neighbors)

  // Runs go first, which need no neighbor to show. By a run's drift, a record of ours beside it may
  // not fit, and after a trade of numbers it would then pass for the neighbor's.
  var grounds = reasons_off(first.path, orbits, first.gauge, Neighbors.of([]))
  if not grounds.any(reason => is_mix_up(reason)) { grounds = copy first_reasons }

  var own = List.filled_by(orbits.size, at => at), reading = first, reasons = first_reasons
  while own.any(at => is_mix_up(grounds[at])) {
    own.retain(at => not is_mix_up(grounds[at]))
    rest = own.map(at => orbits[at])
    alone = Reading.of(rest, neighbors, settings)
    reading = Reading { path: alone.path.map(at => own[at]), gauge: alone.gauge }
    grounds = reasons_off(reading.path, orbits, reading.gauge, neighbors)
    for index, reason in reasons_off(alone.path, rest, alone.gauge, neighbors) {
      at = own[index]
      if is_mix_up(reason) { grounds[at] = reason }
      reasons[at] = grounds[at]
    }
  }

  if reading.bears_out(first, orbits) { return (first_reasons, first.gauge) }

  (reasons, reading.gauge)
}

fn is_mix_up(reason: Reason?) -> Bool { reason is some(:mix_up(_)) }

fn separate(records: [Record], reasons: [Reason?]) -> (List<Record>, List<SetAside>) {
  claim result.0.size + result.1.size == records.size
  claim is_shared_out(records, result.0, result.1)
  claim if archive.is_in_order(records) { archive.is_in_order(result.0) }

  var kept = List<Record>(), set_aside = List<SetAside>()
  for at, record in records {
    match reasons[at] {
      some(reason) => set_aside.push(SetAside { record, reason })
      none => kept.push(record)
    }
  }

  (kept, set_aside)
}

// Each record is either kept or set aside, just as it was read, and nothing else is.
pub spec fn is_shared_out(records: [Record], kept: [Record], set_aside: [SetAside]) -> Bool {
  is_permutation(kept + set_aside.map(each => each.record), records)
}
