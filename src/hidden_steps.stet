// Finds the steps that the track has slipped past.
//
// Allowances grow with time, so by skipping a record or two the track can pass a small step off as
// drift. The skipped records give it away, because they agree with one side and so show that the
// change took less time. It can also skip a whole orbit between two burns, if they nearly cancel.
import ./comparisons { Comparison, Gauge }
import ./orbit { Orbit, Quantity }
import ./strays { Sides, holds_level }
import ./track { Stretch }
import ./trips { Trip }

// Records hold their level if no hop between them is more than this share of the step.
const level_share = 1.0 / 3.0

// Numbers the records so that the number goes up at each end of a real trip, where the track has to
// step. Those are found before there's a track, from the records that follow on from each other.
pub fn eras(orbits: [Orbit], gauge: Gauge) -> List<Int> {
  runs = runs_of(orbits, gauge).filter(run => run.size >= gauge.settings.persist)
  var starts = Set<Int>()
  for at in 1..runs.size - 1 {
    (home, away, back) = (runs[at - 1], runs[at], runs[at + 1])
    if is_step_between(home, away, orbits, gauge)
        and is_step_between(away, back, orbits, gauge)
        and Trip.of(Sides.between(home, back, orbits), [away], orbits, gauge).is_surely_real() {
      starts.extend([away[0], back[0]])
    }
  }

  var numbers = List<Int>(), era = 0
  for at in 0..orbits.size {
    if starts.has(at) { era += 1 }
    numbers.push(era)
  }

  numbers
}

// Cuts the records wherever two in a row disagree, leaving out reissues and lone strays.
fn runs_of(orbits: [Orbit], gauge: Gauge) -> List<Stretch> {
  var runs = List<Stretch>()
  for at, record in orbits {
    if edit runs.last() is some(run) {
      last = orbits[run[run.size - 1]]
      if track.is_same_epoch(last.epoch, record.epoch) { continue }
      if gauge.agree(last, record) {
        run.push(at)
        continue
      }

      is_stray = orbits.get(at + 1) is some(next)
        and gauge.agree(last, next)
        and not gauge.agree(record, next)
      if is_stray { continue }
    }

    runs.push([at])
  }

  runs
}

// Whether two runs hold their levels, with a step between them that more than one record shows.
fn is_step_between(earlier: Stretch, later: Stretch, orbits: [Orbit], gauge: Gauge) -> Bool {
  persist = gauge.settings.persist
  sides = Sides.between(earlier, later, orbits)
  step = gauge.compare(sides.before[0], sides.after[0])
  sides.lone_witness(gauge) is none and step.exceeded().any(quantity => {
    slack = step.offset.of(quantity).abs() * level_share
    [earlier.last_items(persist), later.first_items(persist)].all(run => {
      holds_level(run.map(at => orbits[at]), quantity, slack, gauge)
    })
  })
}

// Cuts a stretch at each step that it has slipped past, and puts back the records around it.
pub fn reveal_in(stretch: Stretch, orbits: [Orbit], gauge: Gauge) -> List<Stretch> {
  persist = gauge.settings.persist
  var stretches = List<Stretch>(), current = List<Int>()
  for index, at in stretch {
    if current.last() is some(previous)
        and previous + 1 < at
        and min(current.size, stretch.size - index) + (at - previous - 1) >= persist {
      early = strays.chain_from(previous, track.between(previous, at), orbits, gauge)
      rest = track.between(early.last() else previous, at).reversed()
      late = strays.chain_from(at, rest, orbits, gauge)

      sides = Sides {
        before: (current.last_items(persist) + early).reversed().map(each => orbits[each]),
        after: (late.reversed() + stretch[index..].first_items(persist)).map(each => orbits[each]),
      }

      if is_borne_out(sides, gauge) and sides.lone_witness(gauge) is none {
        stretches.push(current + early)
        current = late.reversed()
      }
    }

    current.push(at)
  }

  stretches.push(current)
  stretches
}

// Whether there's a step between the two sides that `persist` records on each of them show.
fn is_borne_out(sides: Sides, gauge: Gauge) -> Bool {
  persist = gauge.settings.persist
  Sides { before, after } = sides
  if track.is_same_epoch(before[0].epoch, after[0].epoch) { return false }
  if min(before.size, after.size) < persist { return false }

  step = gauge.compare(before[0], after[0])
  step.exceeded().any(quantity => {
    if all_show(step, quantity, before.last_items(persist), after.last_items(persist), gauge) {
      return true
    }

    // Drift can mask the step in the further records, most of all across a gap. So it's enough that
    // the nearest two show it, and the rest hold their level, unless the step is itself in a gap.
    slack = step.offset.of(quantity).abs() * level_share
    not sides.are_parted_by_gap()
      and all_show(step, quantity, before[..2], after[..1], gauge)
      and all_show(step, quantity, before[..1], after[..2], gauge)
      and holds_level(before[..persist], quantity, slack, gauge)
      and holds_level(after[..persist], quantity, slack, gauge)
  })
}

// Whether every record before a step differs from every one after it, as the step does.
fn all_show(
  step: Comparison,
  quantity: Quantity,
  before: [Orbit],
  after: [Orbit],
  gauge: Gauge,
) -> Bool {
  direction = if step.offset.of(quantity) < 0.0 { -1.0 } else { 1.0 }
  before.all(early => after.all(late => {
    direction * gauge.compare(early, late).offset.of(quantity) > step.allowance.of(quantity)
  }))
}
