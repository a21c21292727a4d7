// Sifts one satellite's records into a cleaned history, the changes in it, and what was set aside.
import ./archive { Record }
import ./checks
import ./comparisons { Comparison, Gauge }
import ./drift
import ./hops
import ./neighbors { Neighbors }
import ./orbit { Orbit, Quantity }
import ./reasons { Reason, reasons_off }
import ./settings { Settings }
import ./tracing
import ./track { Stretch }

// Suspecting each record in turn is slow. A history with too few hops seldom has more than this.
const most_suspects = 50

pub data SetAside { record: Record, reason: Reason }

// The orbit changed at some time between `start` and `end`.
pub data Change {
  at: Size,  // the position, among the kept records, of the first on the new orbit
  start: Moment,
  end: Moment,
  step: Comparison,
  lookalike: Int?,  // a neighbor that was already on the new orbit
}

pub data History {
  kept: List<Record>,
  set_aside: List<SetAside>,
  changes: List<Change>,
  gauge: Gauge,  // what the records were judged by
}

pub spec fn History.records(self) -> [Record] { @kept + @set_aside.map(each => each.record) }

// The kept records are in order, and the changes are just the steps between them.
pub spec fn History.is_coherent(self) -> Bool {
  archive.is_in_order(@kept)
    and are_the_steps_of(@kept, @changes, @gauge)
    and every change in @changes { is_window_in(@kept, change) }
}

pub fn sift(records: [Record], neighbors: Neighbors, settings: Settings) -> History {
  claim result.kept.size + result.set_aside.size == records.size
  claim is_shared_out(records, result.kept, result.set_aside)
  claim archive.is_in_order(result.kept)
  claim every change in result.changes { is_window_in(result.kept, change) }
  claim are_in_order(result.changes)
  claim are_the_steps_of(result.kept, result.changes, result.gauge)
  claim checks.steps_persist(result.changes, result.kept.size, settings.persist)
  claim every change in result.changes {
    checks.sides_of(result.kept, change).show_step_twice(result.gauge)
  }

  ordered = archive.in_order(records)
  (reasons, gauge) = judge(ordered, neighbors, settings)
  (kept, set_aside) = separate(ordered, reasons)
  changes = find_changes(kept, gauge, neighbors)
  if not checks.steps_persist(changes, kept.size, settings.persist) {
    panic("a change rests on too few records")
  }

  if not checks.steps_are_seconded(kept, changes, gauge) {
    panic("one record is all that shows a change")
  }

  History { kept, set_aside, changes, gauge }
}

// Returns the reason to set each record aside, if there's one, and the drift that it was judged by.
fn judge(records: [Record], neighbors: Neighbors, settings: Settings) -> (List<Reason?>, Gauge) {
  var distinct = List<Int>()
  for at, record in records {
    if at == 0 or not record.repeats(records[at - 1]) { distinct.push(at) }
  }

  orbits = distinct.map(at => Orbit.of(records[at].set.elements))

  (judged, gauge) = judge_without_mix_ups(orbits, neighbors, settings)
  var reasons = List<Reason?>.filled(records.size, :duplicate)
  for at, reason in judged { reasons[distinct[at]] = reason }
  (reasons, gauge)
}

// A neighbor's records go into the drift until they're known for what they are. So the rest are
// read again as if they were the whole archive, until no mix-up is left among them.
fn judge_without_mix_ups(
  orbits: [Orbit],
  neighbors: Neighbors,
  settings: Settings,
) -> (List<Reason?>, Gauge) {
  first = best_reading(orbits, neighbors, settings)
  first_reasons = reasons_off(first.path, orbits, first.gauge, neighbors)

  // Runs go first, which need no neighbor to show. By a run's drift, a record of ours beside it may
  // not fit, and after a trade of numbers it would then pass for the neighbor's.
  var grounds = reasons_off(first.path, orbits, first.gauge, Neighbors.of([]))
  if not grounds.any(reason => is_mix_up(reason)) { grounds = copy first_reasons }

  var own = List.filled_by(orbits.size, at => at), reading = first, reasons = first_reasons
  while own.any(at => is_mix_up(grounds[at])) {
    own.retain(at => not is_mix_up(grounds[at]))
    rest = own.map(at => orbits[at])
    alone = best_reading(rest, neighbors, settings)
    reading = Reading { path: alone.path.map(at => own[at]), gauge: alone.gauge }
    grounds = reasons_off(reading.path, orbits, reading.gauge, neighbors)
    for index, reason in reasons_off(alone.path, rest, alone.gauge, neighbors) {
      at = own[index]
      if is_mix_up(reason) { grounds[at] = reason }
      reasons[at] = grounds[at]
    }
  }

  if reading.bears_out(first, orbits) { return (first_reasons, first.gauge) }

  (reasons, reading.gauge)
}

fn is_mix_up(reason: Reason?) -> Bool { reason is some(:mix_up(_)) }

// The positions of the records to keep, and the drift that they were chosen by.
data Reading { path: List<Int>, gauge: Gauge }

// Whether the other reading has the same records and steps. Their sizes have to be the same to the
// last digit that's reported, and in the quantities that don't step, to within the noise.
fn Reading.bears_out(self, other: Reading, orbits: [Orbit]) -> Bool {
  if @path != other.path { return false }

  for index in 1..@path.size {
    (from, to) = (orbits[@path[index - 1]], orbits[@path[index]])
    (step, rival) = (@gauge.compare(from, to), other.gauge.compare(from, to))
    if step.is_ordinary() and rival.is_ordinary() { continue }

    is_same = step.exceeded() == rival.exceeded() and Quantity.all.all(quantity => {
      (size, rival_size) = (step.offset.of(quantity), rival.offset.of(quantity))
      if step.exceeds(quantity) {
        quantity.digits(size) == quantity.digits(rival_size)
      } else {
        (size - rival_size).abs() <= @gauge.noise(from, to, quantity)
      }
    })

    if not is_same { return false }
  }

  true
}

fn best_reading(orbits: [Orbit], neighbors: Neighbors, settings: Settings) -> Reading {
  // Bad records blur the first estimate, so it only serves to find the records for a second.
  rough = Gauge { drift: drift.estimate(orbits, :raw, hops.plain_steps(orbits)), settings }
  likely = tracing.follow(orbits, rough)
  reading = Reading.trusting(likely, orbits, neighbors, settings)
  if reading.gauge.drift.is_sturdy()
      or orbits.size > most_suspects
      or reading.stepped(orbits).is_empty() {
    return reading
  }

  // One bad record may have set the drift, and so have made a step out of the good ones.
  everyone = List.filled_by(orbits.size, at => at)
  for suspect in everyone {
    others = everyone.filter(at => at != suspect)
    second = Reading.trusting([others], orbits, neighbors, settings)
    if second.path == others and second.explains_away(reading, orbits) { return second }
  }

  reading
}

// Judges all of the records by the drift of the `trusted` ones.
fn Reading.trusting(
  trusted: [Stretch],
  orbits: [Orbit],
  neighbors: Neighbors,
  settings: Settings,
) -> Reading {
  var sample = List<Orbit>(), steps = Set<Int>()
  for stretch in trusted {
    if not sample.is_empty() { steps.add(sample.size) }
    sample += stretch.map(at => orbits[at])
  }

  gauge = Gauge { drift: drift.estimate(sample, :cleaned, steps), settings }
  Reading { path: tracing.own_path(orbits, gauge, neighbors), gauge }
}

// Returns the quantities that step somewhere along the path.
fn Reading.stepped(self, orbits: [Orbit]) -> List<Quantity> {
  var found = List<Quantity>()
  for index in 1..@path.size {
    found += @gauge.compare(orbits[@path[index - 1]], orbits[@path[index]]).exceeded()
  }

  found
}

// Whether this reading has no step, and hasn't just taken the other's steps for scatter.
fn Reading.explains_away(self, other: Reading, orbits: [Orbit]) -> Bool {
  (first, last) = (orbits[0], orbits[orbits.size - 1])
  @stepped(orbits).is_empty() and other.stepped(orbits).all(quantity => {
    @gauge.noise(first, last, quantity) <= other.gauge.noise(first, last, quantity)
  })
}

fn separate(records: [Record], reasons: [Reason?]) -> (List<Record>, List<SetAside>) {
  claim result.0.size + result.1.size == records.size
  claim is_shared_out(records, result.0, result.1)
  claim if archive.is_in_order(records) { archive.is_in_order(result.0) }

  var kept = List<Record>(), set_aside = List<SetAside>()
  for at, record in records {
    match reasons[at] {
      some(reason) => set_aside.push(SetAside { record, reason })
      none => kept.push(record)
    }
  }

  (kept, set_aside)
}

// Each record is either kept or set aside, just as it was read, and nothing else is.
pub spec fn is_shared_out(records: [Record], kept: [Record], set_aside: [SetAside]) -> Bool {
  is_permutation(kept + set_aside.map(each => each.record), records)
}

pub fn find_changes(kept: [Record], gauge: Gauge, neighbors: Neighbors) -> List<Change> {
  claim every change in result { is_window_in(kept, change) }
  claim are_the_steps_of(kept, result, gauge)

  orbits = kept.map(record => Orbit.of(record.set.elements))
  var changes = List<Change>()
  for at in 1..kept.size {
    // Each step so far has been listed.
    invariant every done in 1..at {
      if comparisons.is_step(hop_to(kept, done, gauge)) {
        any change in changes { change.at == done }
      }
    }

    // The converse: all that's been listed so far is a step.
    invariant every change in changes { change.at < at and is_step_of(kept, change, gauge) }

    step = gauge.compare(orbits[at - 1], orbits[at])
    if step.is_ordinary() { continue }
    lookalike = neighbors.owner_while_at(orbits[at - 1], orbits[at], gauge)
    changes.push(Change { at, start: kept[at - 1].epoch(), end: kept[at].epoch(), step, lookalike })
  }

  changes
}

pub spec fn is_window_in(kept: [Record], change: Change) -> Bool {
  1 <= change.at < kept.size
    and change.start == kept[change.at - 1].epoch()
    and change.end == kept[change.at].epoch()
}

pub spec fn are_in_order(changes: [Change]) -> Bool {
  every late in 0..changes.size {
    every early in 0..late { changes[early].end <= changes[late].start }
  }
}

// There's one change for each two kept records in a row that differ by more than the ordinary
// drift, with the size of that difference, and there's no other.
pub spec fn are_the_steps_of(kept: [Record], changes: [Change], gauge: Gauge) -> Bool {
  (every at in 1..kept.size {
    if comparisons.is_step(hop_to(kept, at, gauge)) {
      any change in changes { change.at == at }
    }
  })
    and (every change in changes { is_step_of(kept, change, gauge) })
    and (every late in 0..changes.size {
      every early in 0..late { changes[early].at < changes[late].at }
    })
}

spec fn is_step_of(kept: [Record], change: Change, gauge: Gauge) -> Bool {
  1 <= change.at < kept.size
    and identical(change.step, hop_to(kept, change.at, gauge))
    and comparisons.is_step(change.step)
}

spec fn hop_to(kept: [Record], at: Int, gauge: Gauge) -> Comparison {
  require 1 <= at < kept.size

  gauge.compare(Orbit.of(kept[at - 1].set.elements), Orbit.of(kept[at].set.elements))
}
