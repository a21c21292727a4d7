// Finds the steps that the track has slipped past.
//
// Allowances grow with time, so by skipping a record or two the track can pass a small step off as
// drift. The skipped records give it away, because they agree with one side and so show that the
// change took less time.
import ./drift { Drift }
import ./orbit { Orbit }
import ./strays { Sides, follows_on }
import ./track { Persist, Stretch }

// Cuts a stretch at each such step, and puts back the records around it.
pub fn reveal_in(
  stretch: Stretch,
  orbits: [Orbit],
  ordinary: Drift,
  persist: Persist,
) -> List<Stretch> {
  var stretches = List<Stretch>(), current = List<Int>()
  for index, at in stretch {
    if current.last() is some(previous)
        and previous + 1 < at
        and current.size >= persist
        and stretch.size - index >= persist {
      early =
        chain(previous, List.filled_by(at - previous - 1, n => previous + 1 + n), orbits, ordinary)
      last_early = early.last() else previous
      late = chain(at, List.filled_by(at - last_early - 1, n => at - 1 - n), orbits, ordinary)
      first_late = late.last() else at

      before = current.last_items(persist).map(each => orbits[each])
      after = stretch[index..].first_items(persist).map(each => orbits[each])
      sides = Sides {
        before: (before + early.map(each => orbits[each])).reversed(),
        after: late.reversed().map(each => orbits[each]) + after,
      }

      if is_borne_out(orbits[last_early], orbits[first_late], before, after, ordinary)
          and sides.lone_witness(ordinary) is none {
        stretches.push(current + early)
        current = late.reversed()
      }
    }

    current.push(at)
  }

  stretches.push(current)
  stretches
}

// Returns the candidates that follow on from `start`, each from the one before.
fn chain(start: Int, candidates: [Int], orbits: [Orbit], ordinary: Drift) -> List<Int> {
  var links = List<Int>()
  for at in candidates {
    if follows_on(orbits[links.last() else start], orbits[at], ordinary) { links.push(at) }
  }

  links
}

// Whether there's a step between `from` and `to` that every record before and after them shows too.
fn is_borne_out(from: Orbit, to: Orbit, before: [Orbit], after: [Orbit], ordinary: Drift) -> Bool {
  if track.is_same_epoch(from.epoch, to.epoch) { return false }

  step = ordinary.compare(from, to)
  step.exceeded().any(quantity => {
    direction = if step.offset.of(quantity) < 0.0 { -1.0 } else { 1.0 }
    before.all(early => after.all(late => {
      direction * ordinary.compare(early, late).offset.of(quantity) > step.allowance.of(quantity)
    }))
  })
}
